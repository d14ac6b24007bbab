// Cuts a sheet's text into lines, and a line into cells.
import csv
import unicode

// Why a sheet is refused. The reason is the end of a sentence for the clerk.
pub data BadRow { number: Int, reason: Text }

pub fn BadRow.new(number: Int, reason: Str) -> BadRow { BadRow { number, reason } }

// A row is one line of text, and is read by itself. So no quote can join it to the next.
pub data TextLine { number: Int, text: Str }

// Empty lines are counted, but left out.
pub fn lines_in(sheet: Str) -> List<TextLine> {
  var lines = List<TextLine>()
  for i, line in sheet.lines() {
    text = line.trim_end_chars(carriage_return)
    if not text.is_empty() { lines.push(TextLine { number: i + 1, text }) }
  }

  lines
}

const carriage_return = ascii_set("\r")

pub fn TextLine.cells(self, separator: csv.Separator) -> List<Text> {
  // A CR by itself also shows as a line's end, so no quote may run past one.
  (text, more) = @text.cut('\r')
  escaped = if separator == '\t' { escape_inner_quotes(text) } else { Text(text) }
  var reader = csv.reader(escaped, separator)
  _ = reader.next() catch error { fail BadRow(@number, reason_for(error.kind)) }
  if more is not none { fail BadRow(@number, reason_for(:bare_cr)) }
  reader.row
}

// Between tabs, a quote is ordinary text unless its cell begins with one, so this writes it as the
// reader expects such text. Spaces of any kind may come first, but csv only passes over plain ones.
fn escape_inner_quotes(line: Str) -> Text {
  pieces = line.split('\t').list().map(piece => {
    (before, after) = piece.cut('"')
    if after is not none and unicode.trim(before).is_empty() { piece[before.size..] } else { piece }
  })

  csv.repair(pieces.join("\t"), '\t', csv.Leniency {
    quotes: :allow_bare,
    trim_around_quotes: true,
  })
}

fn reason_for(kind: csv.ErrorKind) -> Text {
  if kind is not :unclosed_quote { return kind.message().text() }
  "a quotation mark isn't closed on that line. Remove the ditto mark or line break"
}
