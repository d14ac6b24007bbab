const five_headings: List<Text> = ["card", "name", "line", "grade", "pay"]

fn open_quote_in(row: Int) -> BadRow {
  BadRow(row, "a quotation mark isn't closed on that line. Remove the ditto mark or line break")
}

// ## Other columns

test "a sheet may have two other columns with one heading" {
  sheet =
    "Card,Name,Line,Grade,Hours,Amount,Hours,Amount,Pay\nK7,Mina,Sewing,4,208,12500,2,240,12740"
  expect read_rows(sheet).map(row => row.worker.pay) == [12_740]
}

type Position = Int where 0 <= it <= 5

type Other = Int where 0 <= it <= 5

data Column { position: Position, heading: Other }

test "no other columns change what's read, but a second Pay is refused" (others: [Column; 4]) {
  var names: List<Text> = ["Card", "Name", "Line", "Grade", "Pay"]
  var cells: List<Text> = ["K7", "Mina", "Sewing", "4", "12500"]
  for other in others {
    names.insert(other.position, ["", " ", "OT", "ot", "Basic pay", "বোনাস"][other.heading])
    cells.insert(other.position, "3")
  }

  (top, row) = (names.join("\t"), cells.join("\t"))
  expect read_rows("{top}\n{row}").map(it => it.worker)
    == [Worker { card: "K7", name: "Mina", line: "Sewing", grade: 4, pay: 12_500 }]
  expect read_rows("{top}\tpay\n{row}\t13000") fails _
  expect read_rows("{top}\n{row}\t500") fails _
  expect read_rows("{top}\tNote\n{row}") fails _
}

// ## Fair sheets

test "a quoted cell may hold commas and quotes" {
  row = `K1,"Akter, Shirin",Cutting,4,"12,500","said ""late"""`
  expect read_rows("card,name,line,grade,pay,note\n{row}").map(it => it.worker)
    == [Worker { card: "K1", name: "Akter, Shirin", line: "Cutting", grade: 4, pay: 12_500 }]
}

test "a row's number counts empty lines, however lines end" {
  sheet = "\u{feff}\ncard,name,line,grade,pay\n\nK1,Mina,A,4,12500\n".replace(
    "\n",
    each("\n", "\r\n", "\r\r\n"),
  )
  expect read_rows(sheet).map(row => row.number) == [4]
  expect read_rows("{sheet}K2,Lipi,\",4,12600") fails e and e == open_quote_in(5)
}

const babu = Worker { card: "K1", name: `Md. "Babu" Mia`, line: "Cutting", grade: 4, pay: 12_500 }

test "in pasted cells, a quote is ordinary text unless its cell begins with one" {
  start = "card\tname\tline\tgrade\tpay\tnote\nK1\t{babu.name}\tCutting\t4\t12,500\t"
  expect read_rows("{start}x").map(row => row.worker) == [babu]
  expect read_rows(start + each("\"", " \"", "\u{a0}\"")) fails e and e == open_quote_in(2)
}

test "a heading with many commas doesn't hide that a sheet has tabs" {
  top = "card\tname\tline\tgrade\tpay\ta, b, c, d, e, f, g"
  row = "K1\t{babu.name}\tCutting\t4\t12,500\t"
  expect read_rows("{top}\n{row.replace("\"", "")}x").map(it => it.worker.pay) == [12_500]
  expect read_rows("{top}\n{row}x").map(it => it.worker) == [babu]
  expect read_rows("{top}\n{row}\"") fails e and e == open_quote_in(2)
}

type Piece = Int where 0 <= it <= 6

fn text_of(pieces: [Piece]) -> Text {
  pieces.map(piece => ["a", " ", "\"", ", ", ";", "|", "\t"][piece]).join("")
}

// A spreadsheet only puts quotes around a cell that needs them.
fn written(cells: [Text], separator: Str) -> Text {
  cells
    .map(cell => {
      has_quote = if separator == "\t" { cell.trim().starts_with("\"") } else { cell.has('"') }
      if has_quote or cell.contains(separator) { "\"{cell.replace("\"", "\"\"")}\"" } else { cell }
    })
    .join(separator)
}

test "whatever is in a fair sheet's cells it's read, or else told which heading it lacks" (
  name_pieces: [Piece; 4],
  heading_pieces: [Piece; 6],
  note_pieces: [Piece; 4],
  column: Position,
) {
  separator = each("\t", ",", ";", "|")
  name = "{text_of(name_pieces[..2])}Mia{text_of(name_pieces[2..])}"
  var names = copy five_headings, cells: List<Text> = ["K1", name, "Cutting", "4", "12,500"]
  names.insert(column, text_of(heading_pieces).repeat(each(1, 9)))
  cells.insert(column, text_of(note_pieces))
  sheet = "{written(names, separator)}\n{written(cells, separator)}"
  expect read_rows(sheet).map(row => row.worker)
    == [Worker { ..babu, name: WorkerName(name.trim()) }]
  for heading in five_headings {
    expect read_rows(sheet.replace(heading, "other")) fails e
      and e.reason == "there's no column headed “{heading}”"
  }
}

test "if two separators give the five headings, it's tabs" {
  other = each(",", ";", "|")
  top = "{five_headings.join(other)}{other}x\t{five_headings.join("\t")}"
  row = "{"K2 Lipi Sewing 3 14000 ".replace(" ", other)}\tK1\tMina\tCutting\t4\t12500"
  expect read_rows("{top}\n{row}").map(it => it.worker.card) == ["K1"]
}

// ## Stray quotes
//
// Wherever they are, a sheet is refused or has every worker from their own row. The first test
// tries any two, of any kind, and the second draws more ditto marks at once. wage_sheet.tests has
// the sheets that once lost a worker, with what the clerk is told.

// The headings and three workers, in seven columns.
fn fair_cells() -> List<List<Text>> {
  List.filled_by(4, row => if row == 0 {
    five_headings + ["note", "bank"]
  } else {
    ["K{row}", "Name {row}", "Line {row}", "{row}", "1250{row}", "Note {row}", "Bank {row}"]
  })
}

fn expect_own_rows(found: [Row], lines: [Text]) {
  expect found.size == 3
  for i, Row { worker, .. } in found {
    expect worker.card == "K{i + 1}" and worker.grade == i + 1
    expect worker.pay.units == (12_501 + i) * 100
    expect lines[i + 1].contains(worker.name) and lines[i + 1].contains(worker.line)
  }
}

// A quote may take a cell's place, or come before or after it.
type Stray = ditto | spaced | opening | closing

table with_stray(stray: Stray, cell: Str) -> Text {
  :ditto   | _ => "\""
  :spaced  | _ => " \" "
  :opening | _ => "\"{cell}"
  :closing | _ => "{cell}\""
}

// This puts two quotes in every pair of cells, among the headings too, and both in each cell. The
// first one's row may leave off its last cell.
test "with any two stray quotes, a sheet is refused or has every worker's own row" {
  (separator, ending, left_off) = (each("\t", ","), each("\n", "\r\n", "\r"), each(0, 1))
  (first, second) = each((Stray.ditto, Stray.ditto), (:spaced, :ditto), (:opening, :closing))
  for at in 0..28 {
    for later in at..28 {
      var cells = fair_cells()
      cells[at / 7][at % 7] = with_stray(first, cells[at / 7][at % 7])
      cells[later / 7][later % 7] = with_stray(second, cells[later / 7][later % 7])
      cells[at / 7].truncate(7 - left_off)
      lines = cells.map(row => row.join(separator))
      sheet = List.filled_by(4, i => lines[i] + if i == at / 7 { ending } else { "\n" }).join("")
      found = read_rows(sheet) catch _ {
        is_fair = at == later and first is :opening and left_off == 0 and ending != "\r"
        expect not is_fair
        continue
      }

      expect_own_rows(found, lines)
    }
  }
}

type WorkerRow = Int where 1 <= it <= 3
type AnyColumn = Int where 0 <= it <= 6

test "with up to six ditto marks, a sheet is refused or has every worker's own row" (
  dittos: [(WorkerRow, AnyColumn)?; 6],
) {
  var cells = fair_cells()
  for (row, column) in dittos.filter_map(it => it) { cells[row][column] = "\"" }
  separator = each("\t", ",", ";")
  lines = cells.map(row => row.join(separator))
  found = read_rows(lines.join("\n")) catch _ {
    expect dittos.any(ditto => ditto is not none)
    return
  }

  expect_own_rows(found, lines)
}
