// What a sheet's first line says: how its cells are separated, and which column is which.
import csv
import ./cells { BadRow, TextLine }

pub type Heading = card | name | line | grade | pay

// `columns` has each heading's, in the order of `Heading.all`. Any other columns are ignored.
pub type Headings {
  pub readonly separator: csv.Separator,
  pub readonly column_count: Int,
  columns: List<Int>,
}

pub fn Headings.read(top: TextLine) -> Headings {
  separator = separators.first_where(it => count_headings(top, it) == Heading.all.size)
    else nearest_separator(top)
  names = names_in(top, separator)
  columns = Heading.all.map(heading => only_column(names, heading))
  Headings { separator, column_count: names.size, columns }
}

pub fn Headings.column_of(self, heading: Heading) -> Int { @columns[Int(heading)] }

pub fn missing(heading: Heading) -> BadRow {
  BadRow(1, "there's no column headed “{heading.name}”")
}

fn only_column(names: [Text], heading: Heading) -> Int {
  if names.count(name => name == heading.name) > 1 {
    fail BadRow(1, "more than one column is headed “{heading.name}”")
  }

  names.find_where(name => name == heading.name) else fail missing(heading)
}

fn names_in(top: TextLine, separator: csv.Separator) -> List<Text> {
  top.cells(separator).map(cell => cell.trim().lower_ascii())
}

// ## Choosing the separator

const separators: List<csv.Separator> = ['\t', ',', ';', '|']

fn count_headings(top: TextLine, separator: csv.Separator) -> Int {
  names = names_in(top, separator) catch _ { return 0 }
  Heading.all.count(heading => names.any(name => name == heading.name))
}

// The sheet will be refused, and the separator that comes nearest gives the right reason. A quote
// or a CR may be that reason, so they're left out here. The space in front stops the reader from
// dropping a byte order mark that a quote came before.
fn nearest_separator(top: TextLine) -> csv.Separator {
  text = " " + top.text.replace("\"", "").replace("\r", " ")
  ([csv.guess_separator(top.text)] + separators).max_by(
    it => count_headings(TextLine { ..top, text }, it)
  ) else panic("there are separators")
}
