import ../../share/wages { Worker }
import ./rows { read_rows }

test "pay is read as people write it, unless it's ambiguous" {
  expect read_pay("13550.75") == 13_550.75
  expect read_pay("12,500") == 12_500
  expect read_pay("1,25,000.5") == 125_000.50
  expect read_pay(each("12,50", "12.500", "12.500,00", "0", "-5", "", "lots")) is none
}

// That's how a spreadsheet shows 12,500 in a narrow column, and what's copied is what's shown.
test "pay that a spreadsheet has rounded to 1E+04 is refused" { expect read_pay("1E+04") is none }

// The ways to write an amount that leave no doubt: with no commas, in thousands or in lakhs.
fn ways_to_write(pay: Pay) -> List<Text> {
  (taka, paisa) = (pay.units / 100, pay.units % 100)
  var fractions: List<Text> = [".{paisa.zero_pad(2)}"]
  if paisa % 10 == 0 { fractions.push(".{paisa / 10}") }
  if paisa == 0 { fractions.extend(["", "."]) }
  wholes: List<Text> = ["{taka}", taka.with_commas(), in_lakhs(taka)]
  wholes.flat_map(whole => fractions.map(fraction => whole + fraction))
}

fn in_lakhs(taka: Int) -> Text {
  if taka < 1_000 { return "{taka}" }
  var rest = taka / 1_000, text: Text = ",{(taka % 1_000).zero_pad(3)}"
  while rest >= 100 {
    text = ",{(rest % 100).zero_pad(2)}{text}"
    rest /= 100
  }

  "{rest}{text}"
}

expect in_lakhs(10_000_000) == "1,00,00,000"

test "any pay is read back from each way to write it" (pay: Pay) {
  for text in ways_to_write(pay) { expect read_pay(text) == pay }
}

// This tries every cell of up to seven of these characters.
test "nothing else is read as pay, apart from zeros in front" {
  var cells: List<Text> = [""]
  for _ in 0..7 {
    cells = cells.flat_map(cell => ["0", "1", ",", ".", "e", "+"].map(it => cell + it))
    for cell in cells {
      pay = read_pay(cell) else continue
      expect ways_to_write(pay).any(way => way.pad_start(cell.size, '0') == cell)
    }
  }
}

// ## In a row

test "pay that's out of range is told both limits" {
  sheet = "card,name,line,grade,pay\nK1,Mina,Cutting,4,{each("10000000.01", "0", "9".repeat(30))}"
  expect read_rows(sheet) fails e
    and e.number == 2
    and e.reason.starts_with("the pay has to be more than 0 and at most 10,000,000")
}

type PayColumn = Int where 0 <= it <= 4

type Spares = Int where 0 <= it <= 3

// A row may leave off its empty last cells, and so have room for the pieces of its pay. A first
// piece of three digits is left out, since 125,000 can't be told from 125 and then a note.
test "however pay is written without quotes, a row is refused or has all of it" (
  most: Pay,
  column: PayColumn,
  spares: Spares,
) {
  pay = Pay(Taka.units(max(1, most.units / each(1, 100, 10_000))))
  for written in ways_to_write(pay) {
    if written.find(',') == 3 { continue }
    var names: List<Text> = ["card", "name", "line", "grade"]
    var cells: List<Text> = ["7", "8", "9", "4"]
    names.insert(column, "pay")
    cells.insert(column, written)
    for padding in 0..=spares {
      sheet = "{names.join(",")}{",note".repeat(spares)}\n{cells.join(",")}{",".repeat(padding)}"
      found = read_rows(sheet) catch _ {
        expect written.has(',') or padding < spares or written.size <= 2
        continue
      }

      expect found.map(row => row.worker)
        == [Worker { card: "7", name: "8", line: "9", grade: 4, pay }]
    }
  }
}

test "small pay is read if it can't have been split" {
  (row, pay): (Str, Pay) = each(
    ("K1,Rina,Cutting,4,12.00,500", 12),
    ("K1,Rina,Cutting,4,800,26", 800),
    ("K1,Rina,Cutting,4,\"12,500\",26", 12_500),
    ("K1,Rina,Cutting,4,12,left early", 12),
    ("K1,Rina,Cutting,4,12,", 12),
  )
  expect read_rows("card,name,line,grade,pay,note\n{row}").map(it => it.worker.pay) == [pay]

  other = "card,name,line,grade,pay,note\nK1,Rina,Cutting,4,12,500".replace(",", each("\t", ";"))
  expect read_rows(other).map(it => it.worker.pay) == [12]
}
