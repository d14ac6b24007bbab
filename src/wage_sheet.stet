// Adds a whole wage sheet to a list, from a CSV file or from cells copied out of a spreadsheet.
import calls { CallError }
import csv
import time { YearMonth }
import unicode
import server/backend { Staff, Tx }
import ../share/wages { Card, Grade, Line, Pay, Taka, Worker, WorkerName }
import ./spellings { Spellings }
import ./state { State }
import ./workers

// Returns how many workers were added. If any row is wrong, none of them is.
export mutation add(
  staff: Staff,
  edit db: State,
  edit tx: Tx,
  month: YearMonth,
  sheet: Text,
) -> Int {
  workers.begin_change(edit db, edit tx, staff, month)
  rows = read(sheet)
  db.put_workers(month, newcomers(db, month, rows))
  rows.size
}

fn newcomers(db: State, month: YearMonth, rows: [Row]) -> List<Worker> {
  var spellings = Spellings(db, month), by_card = Map<Card, Worker>()
  for row in rows {
    worker = spellings.tidy(row.worker) catch bad { fail problem(row.number, bad.reason) }
    if db.places.has((month, worker.card)) or by_card.has(worker.card) {
      fail problem(row.number, "card {worker.card} is already on the list, or on an earlier row")
    }

    by_card[worker.card] = worker
  }

  by_card.values()
}

data Row { number: Int, worker: Worker }

const headings: List<Text> = ["card", "name", "line", "grade", "pay"]

fn read(sheet: Str) -> List<Row> {
  lines = lines_in(sheet)
  top = lines.first() else fail problem(1, "there's no column headed “card”")
  separator = separator_in(top)
  names = top.cells(separator).map(cell => as_heading(cell))
  for heading in headings {
    count = names.count(name => name == heading)
    if count == 0 { fail problem(1, "there's no column headed “{heading}”") }
    if count > 1 {
      fail problem(1, "more than one column is headed “{heading}”")
    }
  }

  var rows = List<Row>()
  for line in lines[1..] {
    cells = line.cells(separator)
    if separator == ',' and may_have_split_pay(names, cells) {
      fail problem(
        line.number,
        "a comma may have split a cell. Write pay as 12500, or as 12.00 if that's meant",
      )
    }

    if cells.size != names.size {
      fail problem(line.number, "it has a different number of cells than the headings")
    }

    if cells.all(cell => cell.is_blank()) { continue }
    rows.push(Row { number: line.number, worker: read_worker(line.number, names, cells) })
  }

  if rows.is_empty() { fail problem(2, "there are no workers under the headings") }
  rows
}

fn as_heading(cell: Str) -> Text { cell.trim().lower_ascii() }

const separators: List<csv.Separator> = ['\t', ',', ';', '|']

// Gives the first one that gives the five headings.
fn separator_in(top: TextLine) -> csv.Separator {
  for separator in separators {
    cells = top.cells(separator) catch _ { continue }
    if count_headings(cells) == headings.size { return separator }
  }

  // The sheet will be refused, and the one that comes nearest gives the right reason.
  unquoted = top.text.replace("\"", "")
  ([csv.guess_separator(top.text)] + separators).max_by(
    separator => count_headings(unquoted.split(separator).list().map(cell => Text(cell)))
  ) else panic("there are separators")
}

fn count_headings(cells: [Text]) -> Int {
  headings.count(heading => cells.any(cell => as_heading(cell) == heading))
}

// A row is one line of text, and is read by itself. So no quote can join it to the next.
type TextLine { number: Int, text: Str }

// Empty lines are counted, but left out.
fn lines_in(sheet: Str) -> List<TextLine> {
  var lines = List<TextLine>()
  for i, line in sheet.lines() {
    text = line.trim_end_chars(carriage_return)
    if not text.is_empty() { lines.push(TextLine { number: i + 1, text }) }
  }

  lines
}

const carriage_return = ascii_set("\r")

fn TextLine.cells(self, separator: csv.Separator) -> List<Text> {
  // A CR by itself also shows as a line's end, so no quote may run past one.
  (text, more) = @text.cut('\r')
  strict = if separator == '\t' { with_strict_quotes(text) } else { Text(text) }
  var reader = csv.reader(strict, separator)
  _ = reader.next() catch error { fail problem(@number, reason_for(error.kind)) }
  if more is not none { fail problem(@number, reason_for(:bare_cr)) }
  reader.row
}

// Between tabs, a quote is ordinary text unless its cell begins with one. Spaces of any kind may
// come first, but csv only passes over plain ones.
fn with_strict_quotes(line: Str) -> Text {
  pieces = line.split('\t').list().map(piece => {
    (before, after) = piece.cut('"')
    if after is not none and unicode.trim(before).is_empty() { piece[before.size..] } else { piece }
  })

  csv.repair(pieces.join("\t"), '\t', csv.Leniency {
    quotes: :allow_bare,
    trim_around_quotes: true,
  })
}

fn reason_for(kind: csv.ErrorKind) -> Text {
  if kind is not :unclosed_quote { return kind.message().text() }
  "a quotation mark isn't closed on that line. Remove the ditto mark or line break"
}

// Without quotes, 12,500 is two cells. A row that leaves off its last cell has room for both.
fn may_have_split_pay(names: [Text], cells: [Text]) -> Bool {
  column = column_of(names, "pay")
  if column + 1 >= cells.size { return false }
  (pay, next) = (unicode.trim(cells[column]), unicode.trim(cells[column + 1]))
  pay.size is 1..=2 and pay.bytes.all(c => c.is_digit()) and next.bytes.first() is some('0'..='9')
}

fn read_worker(row: Int, names: [Text], cells: [Text]) -> Worker {
  Worker {
    card: Card.of(cell(names, cells, "card"))
      else fail problem(row, "the card needs 1 to 20 English letters, digits or dashes"),
    name: WorkerName.of(cell(names, cells, "name"))
      else fail problem(row, "the name needs 1 to 100 characters"),
    line: Line.of(cell(names, cells, "line"))
      else fail problem(row, "the line needs 1 to 30 characters"),
    grade: read_grade(cell(names, cells, "grade"))
      else fail problem(row, "the grade has to be 1 to 7"),
    pay: read_pay(cell(names, cells, "pay")) else fail problem(
      row,
      "the pay has to be more than 0 and at most 10,000,000, written like 12,500 or 13550.75",
    ),
  }
}

fn cell(names: [Text], cells: [Text], heading: Text) -> Text {
  unicode.trim(cells[column_of(names, heading)])
}

fn column_of(names: [Text], heading: Text) -> Int {
  names.find(heading) else panic("every heading has been found")
}

fn read_grade(text: Str) -> Grade? { Grade.of(try text.to_int()) }

// Commas may mark thousands or lakhs. One that could be a decimal mark, as in 12,50, is refused. So
// is an exponent, since a spreadsheet only shows 1E+04 when it has rounded the amount.
fn read_pay(text: Str) -> Pay? {
  if not text.bytes.all(c => c is '0'..='9' | ',' | '.') { return none }
  (whole, fraction) = text.cut('.')
  if not is_well_grouped(whole) { return none }
  if fraction is some(paisa) and (paisa.size > 2 or paisa.has(',')) { return none }
  Pay.of(try Taka.read(text.replace(",", "")))
}

fn is_well_grouped(whole: Str) -> Bool {
  sizes = whole.split(',').list().map(group => group.size)
  if sizes.size == 1 { return sizes[0] > 0 }
  not whole.starts_with("0")
    and sizes[0] is 1..=3
    and sizes[1..].all(size => size is 2..=3)
    and sizes.last() == 3
}

fn problem(row: Int, reason: Str) -> CallError {
  calls.invalid("Nobody was added, because of row {row}: {reason}.", field: "sheet")
}
