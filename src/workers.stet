// The workers on a month's list, which clerks add, correct and remove.
import calls { Edit, Seen }
import time { YearMonth }
import unicode
import server/backend { Staff, Tx }
import ../share/named_group { all_lines }
import ../share/wages { Card, Line, Worker, WorkerName }
import ./access
import ./state { State }

export query list(staff: Staff, db: State, month: YearMonth) -> List<Worker> {
  _ = access.payroll(db, staff, month)
  access.workers(db, staff, month)
}

export mutation add(staff: Staff, edit db: State, edit tx: Tx, month: YearMonth, typed: Worker) {
  begin_change(edit db, edit tx, staff, month)
  var spellings = Spellings(db, month)
  worker = spellings.tidy(typed)
  if db.places.has((month, worker.card)) {
    fail calls.invalid("Card {worker.card} is already on this list.", field: "card")
  }

  db.put_worker(month, worker)
}

// The card number says which worker this is, so it can't be edited.
export mutation update(
  staff: Staff,
  edit db: State,
  edit tx: Tx,
  month: YearMonth,
  card: Card,
  change: Edit<Worker>,
) -> Worker {
  begin_change(edit db, edit tx, staff, month)
  saved = access.worker(db, staff, month, card)
    else fail calls.not_found("That worker has been removed from the list.")
  typed = change.over(saved)

  // If they're alone on their line, its old spelling goes with them, and so can be corrected.
  db.remove_worker(month, card)
  var spellings = Spellings(db, month)
  worker = Worker { ..spellings.tidy(typed), card }
  db.put_worker(month, worker)
  worker
}

export mutation remove(
  staff: Staff,
  edit db: State,
  edit tx: Tx,
  month: YearMonth,
  seen: Seen<Worker>,
) {
  begin_change(edit db, edit tx, staff, month)
  saved = access.worker(db, staff, month, seen.value.card) else return
  seen.check_unchanged(saved)
  db.remove_worker(month, saved.card)
}

// Every change to a list's workers starts here.
pub fn begin_change(edit db: State, edit tx: Tx, staff: Staff, month: YearMonth) {
  var payroll = access.open_payroll(db, staff, month)
  payroll.version = tx.new_id()
  db.payrolls.put(month, payroll)
}

// How a month's lines are spelled, and how cards are written on all the lists. Without this,
// "sewing a" would be a line of one worker, beside "Sewing A". And once a spreadsheet had turned
// 0041 into 41, the desk would take that worker for someone else, and miss what two months give
// away.
pub type Spellings { lines: Map<Text, Line>, cards: Map<Text, Card> }

pub fn Spellings.new(db: State, month: YearMonth) -> Spellings {
  lines = db.places.all().under(month).map(row => row.value().line)
  cards = db.places.all().map(row => row.key().1) + db.marks.all().keys()
  Spellings {
    lines: Map.of(lines, line => (line_key(line), line)),
    cards: Map.of(cards, card => (card_key(card), card)),
  }
}

// Trims what was typed, puts the card number in capitals, and writes the card and the line as they
// were before.
pub fn Spellings.tidy(edit self, typed: Worker) -> Worker {
  name =
    WorkerName.of(unicode.trim(typed.name)) else fail calls.invalid("Enter a name.", field: "name")
  line = Line.of(unicode.trim(typed.line)) else fail calls.invalid("Enter a line.", field: "line")
  if @objection_to(line) is some(reason) {
    fail calls.invalid("That can't be saved, because {reason}.", field: "line")
  }

  Worker {
    ..typed,
    card: @tidy_card(typed.card),
    name,
    line: @lines.get_or_insert(line_key(line), line),
  }
}

// Says why nobody may be put on this line. That's no part of `Line`, since lists that were saved
// with such a line still have to open.
pub fn Spellings.objection_to(self, line: Line) -> Text? {
  key = line_key(line)
  if key == line_key(all_lines) {
    return "a line can't be called “{all_lines}”, which auditors read as every line"
  }

  if has_line_break(line) { return "a line's name can't have a line break in it" }
  if @lines.get(key) is some(saved) and has_line_break(saved) {
    return "this list writes that line with a line break, so it needs another name"
  }

  none
}

fn has_line_break(line: Line) -> Bool {
  ["\n", "\u{b}", "\u{c}", "\r", "\u{85}", "\u{2028}", "\u{2029}"].any(it => line.contains(it))
}

pub fn Spellings.tidy_card(edit self, typed: Card) -> Card {
  card = Card.of(typed.trim().upper_ascii()) else panic("it's still a card number")
  @cards.get_or_insert(card_key(card), card)
}

// A page shows any run of spaces as one, and some characters not at all.
pub fn line_key(line: Line) -> Text {
  visible = unicode.split_where(line, unicode.is_default_ignorable).join("")
  unicode.name_key(unicode.words(visible).join(" "))
}

const zero = ascii_set("0")

fn card_key(card: Card) -> Text { card.trim_start_chars(zero) }
