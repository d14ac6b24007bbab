import test_tabs { css }
import server/scenarios
import ./main { play }
import ./workers
import ./testing/factories { february, january, two_cutters }
import ./testing/scenes { lock_with, new_auditor, new_clerk, rows, start_with }

test "pay is read as people write it, unless it's ambiguous" {
  expect read_pay("13550.75") == 13_550.75
  expect read_pay("12,500") == 12_500
  expect read_pay("1,25,000.5") == 125_000.50
  expect read_pay(each("12,50", "12.500", "12.500,00", "0", "-5", "", "lots")) is none
}

// That's how a spreadsheet shows 12,500 in a narrow column, and what's copied is what's shown.
test "pay that a spreadsheet has rounded to 1E+04 is refused" { expect read_pay("1E+04") is none }

// The ways to write an amount that leave no doubt: with no commas, in thousands or in lakhs.
fn ways_to_write(pay: Pay) -> List<Text> {
  (taka, paisa) = (pay.units / 100, pay.units % 100)
  var fractions: List<Text> = [".{paisa.zero_pad(2)}"]
  if paisa % 10 == 0 { fractions.push(".{paisa / 10}") }
  if paisa == 0 { fractions.extend(["", "."]) }
  wholes: List<Text> = ["{taka}", taka.with_commas(), in_lakhs(taka)]
  wholes.flat_map(whole => fractions.map(fraction => whole + fraction))
}

fn in_lakhs(taka: Int) -> Text {
  if taka < 1_000 { return "{taka}" }
  var rest = taka / 1_000, text: Text = ",{(taka % 1_000).zero_pad(3)}"
  while rest >= 100 {
    text = ",{(rest % 100).zero_pad(2)}{text}"
    rest /= 100
  }

  "{rest}{text}"
}

expect in_lakhs(10_000_000) == "1,00,00,000"

test "any pay is read back from each way to write it" (pay: Pay) {
  for text in ways_to_write(pay) { expect read_pay(text) == pay }
}

// This tries every cell of up to seven of these characters.
test "nothing else is read as pay, apart from zeros in front" {
  var cells: List<Text> = [""]
  for _ in 0..7 {
    cells = cells.flat_map(cell => ["0", "1", ",", ".", "e", "+"].map(it => cell + it))
    for cell in cells {
      pay = read_pay(cell) else continue
      expect ways_to_write(pay).any(way => way.pad_start(cell.size, '0') == cell)
    }
  }
}

test "one bad row keeps the whole sheet out, and is named" with scenarios {
  play(() => {
    rina = new_clerk()
    start_with(rina, january, two_cutters())
    for (last_row, reason) in [
      ("k7,Mina,Sewing,4,12500", "card K7 is already on the list, or on an earlier row"),
      ("2,Mina,Sewing,4,12500", "card 2 is already on the list"),
      ("K 8,Mina,Sewing,4,12500", "the card needs"),
      ("K8, ,Sewing,4,12500", "the name needs"),
      ("K8,Mina,,4,12500", "the line needs"),
      ("K8,Mina,Sewing,8,12500", "the grade has to be"),
      ("K8,Mina,Sewing,4,", "the pay has to be"),
      ("K8,Mina,Sewing,4,12,500", "a comma may have split a cell"),
      ("K8,Mina,Sewing,4,12500,day", "it has a different number of cells"),
    ] {
      sheet = "Card,Name,Line,Grade,Pay\nK7,Shirin,Sewing,4,12500\n{last_row}\n"
      expect rina.send(Server.wage_sheet.add(january, sheet)) fails e
        and e.message.starts_with("Nobody was added, because of row 3: {reason}")
    }

    expect rina.send(Server.workers.list(january)) == two_cutters()
  })
}

const sheet_with_gaps = """
  Pay|Grade|Line|Name|Card
  12,500|4|Cutting|Akter, Shirin|k1

  ||||
  1,25,000.5|3|cutting|Mina|K2
  """

test "with bars or semicolons, commas are text, and empty rows are only counted" with scenarios {
  sheet = sheet_with_gaps.replace("|", each("|", ";"))
  play(() => {
    rina = new_clerk()
    start_with(rina, january, [])
    expect rina.send(Server.wage_sheet.add(january, sheet.replace("3", "8"))) fails e
      and e.message == "Nobody was added, because of row 5: the grade has to be 1 to 7."
    expect rina.send(Server.workers.list(january)).is_empty()

    expect rina.send(Server.wage_sheet.add(january, sheet)) == 2
    expect rina.send(Server.workers.list(january)) == [
      Worker { card: "K1", name: "Akter, Shirin", line: "Cutting", grade: 4, pay: 12_500 },
      Worker { card: "K2", name: "Mina", line: "Cutting", grade: 3, pay: 125_000.50 },
    ]
  })
}

test "pay that's out of range is told both limits" {
  sheet = "card,name,line,grade,pay\nK1,Mina,Cutting,4,{each("10000000.01", "0", "9".repeat(30))}"
  expect read(sheet) fails e
    and "{e}".contains("row 2: the pay has to be more than 0 and at most 10,000,000")
}

test "pay that a comma has split is refused, and isn't saved as 12" with scenarios {
  play(() => {
    rina = new_clerk()
    start_with(rina, january, [])
    sheet = "card,name,line,grade,pay,note\nK1,Rina,Cutting,4,12,500\nK2,Mina,Cutting,4,12500,"
    expect rina.send(Server.wage_sheet.add(january, sheet)) fails e
      and e.message.starts_with("Nobody was added, because of row 2: ")
      and e.message.contains("12500")
      and e.message.contains("12.00")
    expect rina.send(Server.workers.list(january)).is_empty()
  })
}

type PayColumn = Int where 0 <= it <= 4
type Spares = Int where 0 <= it <= 3

// A row may leave off its empty last cells, and so have room for the pieces of its pay. A first
// piece of three digits is left out, since 125,000 can't be told from 125 and then a note.
test "however pay is written without quotes, a row is refused or has all of it" (
  most: Pay,
  column: PayColumn,
  spares: Spares,
) {
  pay = Pay(Taka.units(max(1, most.units / each(1, 100, 10_000))))
  for written in ways_to_write(pay) {
    if written.find(',') == 3 { continue }
    var names: List<Text> = ["card", "name", "line", "grade"]
    var cells: List<Text> = ["7", "8", "9", "4"]
    names.insert(column, "pay")
    cells.insert(column, written)
    for padding in 0..=spares {
      sheet = "{names.join(",")}{",note".repeat(spares)}\n{cells.join(",")}{",".repeat(padding)}"
      found = read(sheet) catch _ {
        expect written.has(',') or padding < spares or written.size <= 2
        continue
      }

      expect found.map(row => row.worker)
        == [Worker { card: "7", name: "8", line: "9", grade: 4, pay }]
    }
  }
}

test "small pay is read if it can't have been split" {
  (row, pay): (Str, Pay) = each(
    ("K1,Rina,Cutting,4,12.00,500", 12),
    ("K1,Rina,Cutting,4,800,26", 800),
    ("K1,Rina,Cutting,4,\"12,500\",26", 12_500),
    ("K1,Rina,Cutting,4,12,left early", 12),
    ("K1,Rina,Cutting,4,12,", 12),
  )
  expect read("card,name,line,grade,pay,note\n{row}").map(it => it.worker.pay) == [pay]

  other = "card,name,line,grade,pay,note\nK1,Rina,Cutting,4,12,500".replace(",", each("\t", ";"))
  expect read(other).map(it => it.worker.pay) == [12]
}

test "a sheet may have two other columns with one heading" {
  sheet =
    "Card,Name,Line,Grade,Hours,Amount,Hours,Amount,Pay\nK7,Mina,Sewing,4,208,12500,2,240,12740"
  expect read(sheet).map(row => row.worker.pay) == [12_740]
}

type Position = Int where 0 <= it <= 5
type Other = Int where 0 <= it <= 5
data Column { position: Position, heading: Other }

test "no other columns change what's read, but a second Pay is refused" (others: [Column; 4]) {
  var names: List<Text> = ["Card", "Name", "Line", "Grade", "Pay"]
  var cells: List<Text> = ["K7", "Mina", "Sewing", "4", "12500"]
  for other in others {
    names.insert(other.position, ["", " ", "OT", "ot", "Basic pay", "বোনাস"][other.heading])
    cells.insert(other.position, "3")
  }

  (top, row) = (names.join("\t"), cells.join("\t"))
  expect read("{top}\n{row}").map(it => it.worker)
    == [Worker { card: "K7", name: "Mina", line: "Sewing", grade: 4, pay: 12_500 }]
  expect read("{top}\tpay\n{row}\t13000") fails _
  expect read("{top}\n{row}\t500") fails _
  expect read("{top}\tNote\n{row}") fails _
}

test "two ditto marks in pasted cells don't give one worker the next one's pay" {
  sheet = "Card\tName\tLine\tGrade\tPay\nK1\tMina\t\"\t4\t12500\nK2\tLipi\t\"\t3\t14000"
  expect read(sheet) fails _
}

type RowIndex = Int where 0 <= it <= 2
data Ditto { row: RowIndex, column: Position }

test "wherever stray quotes are, a sheet is refused or has every worker's own pay" (
  dittos: [Ditto?; 6],
) {
  separator = each("\t", ",", ";")
  var cells = List.filled_by(3, i => "K{i} Mina A 4 1250{i} day".words().list().map(it => Text(it)))
  for ditto in dittos {
    if ditto is some(at) { cells[at.row][at.column] = "\"" }
  }

  lines = ["Card Name Line Grade Pay Shift".replace(" ", separator)]
    + cells.map(row => row.join(separator))
  found = read(lines.join("\n")) catch _ {
    expect dittos.any(ditto => ditto is not none)
    return
  }

  expect found.map(row => (Text(row.worker.card), row.worker.pay))
    == [("K0", 12_500), ("K1", 12_501), ("K2", 12_502)]
}

// A quote may take a cell's place, or come before or after it.
type Stray = ditto | spaced | opening | closing

table with_stray(stray: Stray, cell: Str) -> Text {
  :ditto   | _ => "\""
  :spaced  | _ => " \" "
  :opening | _ => "\"{cell}"
  :closing | _ => "{cell}\""
}

fn cells_of(row: Int) -> List<Text> {
  if row == 0 {
    return ["card", "name", "line", "grade", "pay", "note", "bank"]
  }

  ["K{row}", "Name {row}", "Line {row}", "{row}", "1250{row}", "Note {row}", "Bank {row}"]
}

// This puts two quotes in every pair of cells, among the headings too, and both in each cell. The
// first one's row may leave off its last cell.
test "an import has every worker, each from their own row, or nobody" {
  (separator, ending, left_off) = (each("\t", ","), each("\n", "\r\n", "\r"), each(0, 1))
  (first, second) = each((Stray.ditto, Stray.ditto), (:spaced, :ditto), (:opening, :closing))
  for at in 0..28 {
    for later in at..28 {
      var cells = List.filled_by(4, cells_of)
      cells[at / 7][at % 7] = with_stray(first, cells[at / 7][at % 7])
      cells[later / 7][later % 7] = with_stray(second, cells[later / 7][later % 7])
      cells[at / 7].truncate(7 - left_off)
      lines = cells.map(row => row.join(separator))
      sheet = List.filled_by(4, i => lines[i] + if i == at / 7 { ending } else { "\n" }).join("")
      found = read(sheet) catch _ {
        is_fair = at == later and first is :opening and left_off == 0 and ending != "\r"
        expect not is_fair
        continue
      }

      expect found.size == 3
      for i, Row { worker, .. } in found {
        expect worker.card == "K{i + 1}" and worker.grade == i + 1
        expect worker.pay.units == (12_501 + i) * 100
        expect lines[i + 1].contains(worker.name) and lines[i + 1].contains(worker.line)
      }
    }
  }
}

test "ditto marks that spread a row over two cells, or make it look blank, are refused too" {
  expect read(
    "Card\tName\tLine\tGrade\tPay\tShift\n\"\t\"\t\"\t\"\t\"\t\"\nK2\tLipi\tA\t4\t14000\tday"
  ) fails _
  expect read("Card,Name,Line,Grade,Pay\nK1,\",A,4,12500\n\",\",\",4,14000") fails _
}

const open_heading = """
  card,name,line,grade,pay,"Remarks
  K1,Rina,Cutting,4,12500,
  K2,Mina,Cutting,4,12600,late
  K3,Lipi,Cutting,4,12700,"
  K4,Sumi,Cutting,4,12800,
  K5,Jesmin,Cutting,4,12900,
  """

const dittoed_line = """
  card,name,line,grade,pay,note
  A1,Rina,Cutting,4,12500,late
  A2,Mina,",4,12600
  A3,Lipi,",4,19700,new
  """

const dittoed_note = """
  card,name,line,grade,pay,note,bank
  K1,Rina,Cutting,4,12500,late,DBBL
  K2,Mina,Cutting,4,12600,"
  K3,Lipi,Cutting,4,12700,",DBBL
  """

fn open_quote_in(row: Int) -> Text {
  "Nobody was added, because of row {row}: a quotation mark isn't closed on that line. Remove the ditto mark or line break."
}

test "a quote that runs past its line keeps the sheet out, and its row is named" with scenarios {
  (sheet, row): (Text, Int) = each(
    (dittoed_line, 3),
    (dittoed_note, 3),
    (open_heading, 1),
    (open_heading.replace(",", "\t").replace("Remarks", ""), 1),
    ("card,name,line,grade,pay,note\nK1,Rina,Cutting,4,12500,\"late\ntwice\"", 2),
  )
  play(() => {
    rina = new_clerk()
    start_with(rina, january, [])
    expect rina.send(Server.wage_sheet.add(january, sheet)) fails e
      and e.message == open_quote_in(row)
    expect rina.send(Server.workers.list(january)).is_empty()
  })
}

test "a quoted cell may hold commas and quotes" {
  row = `K1,"Akter, Shirin",Cutting,4,"12,500","said ""late"""`
  expect read("card,name,line,grade,pay,note\n{row}").map(it => it.worker)
    == [Worker { card: "K1", name: "Akter, Shirin", line: "Cutting", grade: 4, pay: 12_500 }]
}

test "a row's number counts empty lines, however lines end" {
  sheet = "\u{feff}\ncard,name,line,grade,pay\n\nK1,Mina,A,4,12500\n".replace(
    "\n",
    each("\n", "\r\n", "\r\r\n"),
  )
  expect read(sheet).map(row => row.number) == [4]
  expect read("{sheet}K2,Lipi,\",4,12600") fails e and "{e}".contains(open_quote_in(5))
}

const babu = Worker { card: "K1", name: `Md. "Babu" Mia`, line: "Cutting", grade: 4, pay: 12_500 }

test "in pasted cells, a quote is ordinary text unless its cell begins with one" {
  start = "card\tname\tline\tgrade\tpay\tnote\nK1\t{babu.name}\tCutting\t4\t12,500\t"
  expect read("{start}x").map(row => row.worker) == [babu]
  expect read(start + each("\"", " \"", "\u{a0}\"")) fails e and "{e}".contains(open_quote_in(2))
}

test "a heading with many commas doesn't hide that a sheet has tabs" {
  top = "card\tname\tline\tgrade\tpay\ta, b, c, d, e, f, g"
  row = "K1\t{babu.name}\tCutting\t4\t12,500\t"
  expect read("{top}\n{row.replace("\"", "")}x").map(it => it.worker.pay) == [12_500]
  expect read("{top}\n{row}x").map(it => it.worker) == [babu]
  expect read("{top}\n{row}\"") fails e and "{e}".contains(open_quote_in(2))
}

type Piece = Int where 0 <= it <= 6

fn text_of(pieces: [Piece]) -> Text {
  pieces.map(piece => ["a", " ", "\"", ", ", ";", "|", "\t"][piece]).join("")
}

// A spreadsheet only puts quotes around a cell that needs them.
fn written(cells: [Text], separator: Str) -> Text {
  cells
    .map(cell => {
      has_quote = if separator == "\t" { cell.trim().starts_with("\"") } else { cell.has('"') }
      if has_quote or cell.contains(separator) { "\"{cell.replace("\"", "\"\"")}\"" } else { cell }
    })
    .join(separator)
}

test "whatever is in a fair sheet's cells it's read, or else told which heading it lacks" (
  name_pieces: [Piece; 4],
  heading_pieces: [Piece; 6],
  note_pieces: [Piece; 4],
  column: Position,
) {
  separator = each("\t", ",", ";", "|")
  name = "{text_of(name_pieces[..2])}Mia{text_of(name_pieces[2..])}"
  var names = copy headings, cells: List<Text> = ["K1", name, "Cutting", "4", "12,500"]
  names.insert(column, text_of(heading_pieces).repeat(each(1, 9)))
  cells.insert(column, text_of(note_pieces))
  sheet = "{written(names, separator)}\n{written(cells, separator)}"
  expect read(sheet).map(row => row.worker) == [Worker { ..babu, name: WorkerName(name.trim()) }]
  for heading in headings {
    expect read(sheet.replace(heading, "other")) fails e
      and "{e}".contains("there's no column headed “{heading}”")
  }
}

test "if two separators give the five headings, it's tabs" {
  other = each(",", ";", "|")
  top = "{headings.join(other)}{other}x\t{headings.join("\t")}"
  row = "{"K2 Lipi Sewing 3 14000 ".replace(" ", other)}\tK1\tMina\tCutting\t4\t12500"
  expect read("{top}\n{row}").map(it => it.worker.card) == ["K1"]
}

test "a sheet needs its headings, a worker, an open list and a clerk" with scenarios {
  play(() => {
    rina = new_clerk()
    lock_with(rina, january, two_cutters())
    start_with(rina, february, [])
    for sheet in ["", "K7,Shirin,Sewing,4,12500", "card,name,line,grade,pay\n"] {
      expect rina.send(Server.wage_sheet.add(february, sheet)) fails e and e.kind is :invalid
    }

    good = "card,name,line,grade,pay\nK7,Shirin,Sewing,4,12500"
    expect rina.send(Server.wage_sheet.add(january, good)) fails e and e.message.contains("locked")
    expect new_auditor("ann").send(Server.wage_sheet.add(february, good)) fails e
      and e.kind is :forbidden
  })
}

test "a clerk pastes some cells, and then drops a file" with scenarios, test_tabs {
  play(() => {
    rina = new_clerk()
    start_with(rina, january, [])
    tab = rina.open_tab("/months/2026-01")
    tab.click("Import")
    tab.type(
      "Wage sheet",
      "Name\tShift\tCard\tPay\tLine\tGrade\nশিরিন\tDay\tk1\t14,200\tSewing A\t3\n\t\t\t\t\t",
    )
    tab.click("Add these workers")
    expect tab.is_visible("Added 1 worker.")

    tab.click("Import")
    tab.add_file(
      "pay.csv",
      "text/csv",
      "card,name,line,grade,pay\r\nK2,Mina,sewing a,4,\"12,500\"\r\n",
    )
    tab.drop_files(css(".drop-zone"), ["pay.csv"])
    tab.click("Add these workers")
    expect rows(tab)
      == ["শিরিন | K1 | Sewing A | 3 | 14,200.00", "Mina | K2 | Sewing A | 4 | 12,500.00"]
  })
}

test "a pasted sheet is still there after its dialog is closed by mistake"
    with scenarios, test_tabs {
  play(() => {
    rina = new_clerk()
    start_with(rina, january, [])
    (tab, sheet) = (rina.open_tab("/months/2026-01"), "card,name,line,grade,pay\nK1,Mina,A,4,12500")
    tab.click("Import")
    tab.type("Wage sheet", sheet)
    tab.press("escape")
    tab.click("Import")
    expect tab.value("Wage sheet") == sheet
  })
}

test "a sheet that's too large stays in its box, and the clerk is told what to do"
    with scenarios, test_tabs {
  set_time_limit(2m)
  play(() => {
    rina = new_clerk()
    start_with(rina, january, [])
    lines = List.filled_by(5_000, i => "K{i},Mina,Cutting,4,12500,{"x".repeat(432)}")
    (tab, sheet) =
      (rina.open_tab("/months/2026-01"), "card,name,line,grade,pay,note\n{lines.join("\n")}")
    tab.click("Import")
    tab.paste("Wage sheet", sheet)
    tab.click("Add these workers")
    expect tab.is_visible(
      "Nobody was added, because the sheet is too large. Import it in parts, each under the same headings, or drop the columns that aren't used."
    )
    expect tab.value("Wage sheet") == sheet and rina.send(Server.workers.list(january)).is_empty()
  })
}
