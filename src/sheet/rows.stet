// Reads a worker from each row of a sheet.
import unicode
import ../../share/wages { Card, Grade, Line, Worker, WorkerName }
import ./cells { BadRow, TextLine, lines_in }
import ./headings { Heading, Headings }
import ./pay { may_be_split, read_pay }

pub data Row { number: Int, worker: Worker }

// Fails with the first `BadRow`.
pub fn read_rows(sheet: Str) -> List<Row> {
  lines = lines_in(sheet)
  top = Headings.read(lines.first() else fail headings.missing(:card))
  rows = lines[1..].filter_map(line => read_row(top, line))
  if rows.is_empty() { fail BadRow(2, "there are no workers under the headings") }
  rows
}

// Gives none if all of its cells are blank.
fn read_row(top: Headings, line: TextLine) -> Row? {
  cells = line.cells(top.separator)
  at = top.column_of(:pay)
  if top.separator == ',' and at + 1 < cells.size and may_be_split(cells[at], cells[at + 1]) {
    fail BadRow(
      line.number,
      "a comma may have split a cell. Write pay as 12500, or as 12.00 if that's meant",
    )
  }

  if cells.size != top.column_count {
    fail BadRow(line.number, "it has a different number of cells than the headings")
  }

  if cells.all(cell => cell.is_blank()) { return none }
  worker = read_worker(line.number, heading => unicode.trim(cells[top.column_of(heading)]))
  Row { number: line.number, worker }
}

fn read_worker(row: Int, cell: fn(Heading) -> Text) -> Worker {
  Worker {
    card: Card.of(cell(:card))
      else fail BadRow(row, "the card needs 1 to 20 English letters, digits or dashes"),
    name: WorkerName.of(cell(:name)) else fail BadRow(row, "the name needs 1 to 100 characters"),
    line: Line.of(cell(:line)) else fail BadRow(row, "the line needs 1 to 30 characters"),
    grade: read_grade(cell(:grade)) else fail BadRow(row, "the grade has to be 1 to 7"),
    pay: read_pay(cell(:pay)) else fail BadRow(
      row,
      "the pay has to be more than 0 and at most 10,000,000, written like 12,500 or 13550.75",
    ),
  }
}

fn read_grade(text: Str) -> Grade? { Grade.of(try text.to_int()) }
