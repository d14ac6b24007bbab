// How a month's lines are spelled, and how cards are written on all the lists. Without this,
// "sewing a" would be a line of one worker, beside "Sewing A". And once a spreadsheet had turned
// 0041 into 41, the desk would take that worker for someone else, and miss what two months give
// away.
import time { YearMonth }
import unicode
import ../share/named_group { all_lines }
import ../share/wages { Card, Line, Worker }
import ./state { State }

pub type Spellings { lines: Map<Text, Line>, cards: Map<Text, Card> }

pub fn Spellings.new(db: State, month: YearMonth) -> Spellings {
  lines = db.places.all().under(month).map(row => row.value().line)
  cards = db.places.all().map(row => row.key().1) + db.marks.all().keys()
  Spellings {
    lines: Map.of(lines, line => (line_key(line), line)),
    cards: Map.of(cards, card => (card_key(card), card)),
  }
}

// Says why nobody may be put on a line. That's no part of `Line`, since lists that were saved with
// such a line still have to open.
pub data BadLine { reason: Text }

// Writes the worker's card and line as they were before, or fails with `BadLine`.
pub fn Spellings.tidy(edit self, typed: Worker) -> Worker {
  Worker { ..typed, line: @tidy_line(typed.line), card: @tidy_card(typed.card) }
}

// A new card is put in capitals.
pub fn Spellings.tidy_card(edit self, typed: Card) -> Card {
  card = Card.of(typed.trim().upper_ascii()) else panic("it's still a card number")
  @cards.get_or_insert(card_key(card), card)
}

fn Spellings.tidy_line(edit self, line: Line) -> Line {
  key = line_key(line)
  if key == line_key(all_lines) {
    fail BadLine {
      reason: "a line can't be called “{all_lines}”, which auditors read as every line",
    }
  }

  if has_line_break(line) {
    fail BadLine { reason: "a line's name can't have a line break in it" }
  }

  saved = @lines.get_or_insert(key, line)
  if has_line_break(saved) {
    fail BadLine {
      reason: "this list writes that line with a line break, so it needs another name",
    }
  }

  saved
}

fn has_line_break(line: Line) -> Bool {
  ["\n", "\u{b}", "\u{c}", "\r", "\u{85}", "\u{2028}", "\u{2029}"].any(it => line.contains(it))
}

// Two lines are the same if their keys are. A page shows any run of spaces as one, and some
// characters not at all.
pub fn line_key(line: Line) -> Text {
  visible = unicode.split_where(line, unicode.is_default_ignorable).join("")
  unicode.name_key(unicode.words(visible).join(" "))
}

const zero = ascii_set("0")

fn card_key(card: Card) -> Text { card.trim_start_chars(zero) }
