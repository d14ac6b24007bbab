// Who has joined and left a list, and the marks which say that a new card is an earlier worker's.
// Only a clerk can know that, so nothing here guesses.
import calls { Seen }
import fields
import time { YearMonth }
import server/backend { Staff, Tx }
import ../share/wages { Card, Grade, Line, WorkerName }
import ./access
import ./promises
import ./spellings { Spellings }
import ./state { Mark, State, worker_with }
import ./workers

// A locked list only has marks.
pub data Turnover { joined: List<Listed>, left: List<Listed>, marks: List<ShownMark> }

pub data Listed { card: Card, name: WorkerName, line: Line, grade: Grade }
pub Listed is fields.Fields

pub data ShownMark {
  card: Card,
  name: WorkerName,
  same_as: Card,
  earlier_name: WorkerName,
  is_final: Bool,
}

pub ShownMark is fields.Fields

export query turnover(staff: Staff, db: State, month: YearMonth) -> Turnover {
  _ = access.payroll(db, staff, month)
  Turnover {
    joined: joiners(db, month).map(card => listed(db, staff, month, card)),
    left: leavers(db, month).map(((earlier, card)) => listed(db, staff, earlier, card)),
    marks: db.cards_in(month).filter_map(card => shown_mark(db, staff, month, card)),
  }
}

export mutation make(
  staff: Staff,
  edit db: State,
  edit tx: Tx,
  month: YearMonth,
  card: Card,
  earlier_card: Card,
) {
  _ = access.open_payroll(db, staff, month)
  if not db.places.has((month, card)) {
    fail calls.not_found("That worker has been removed from the list.")
  }

  if db.marks.get(card) is some(mark) {
    fail calls.invalid("Card {card} is already marked as {mark.same_as}.")
  }

  begin_change(edit db, edit tx, staff, card)
  var spellings = Spellings(db, month)
  same_as = spellings.tidy_card(earlier_card)
  if not db.is_on_locked_list(same_as) {
    fail calls.invalid("Card {same_as} isn't on any locked list.", field: "earlier_card")
  }

  first_card = worker_with(db.marks, same_as)
  if db.cards_in(month).first_where(it => worker_with(db.marks, it) == first_card) is some(other) {
    fail calls.invalid("That worker is on this list too, with card {other}.", field: "earlier_card")
  }

  db.marks.insert(card, Mark { same_as, first_card })
}

export mutation take_back(staff: Staff, edit db: State, edit tx: Tx, seen: Seen<ShownMark>) {
  ShownMark { card, same_as, .. } = seen.value
  mark = db.marks.get(card) else return
  if mark.same_as != same_as {
    fail calls.invalid("Card {card} has since been marked as {mark.same_as}.")
  }

  begin_change(edit db, edit tx, staff, card)
  db.marks.remove(card)
}

// Every change to a mark starts here, since it changes who is on each list that has the card.
fn begin_change(edit db: State, edit tx: Tx, staff: Staff, card: Card) {
  if db.is_on_locked_list(card) {
    fail calls.forbidden("Card {card} is on a locked list, so whose it is can't be changed.")
  }

  for month in db.months_with(card) {
    // No list is locked or unlocked, and no locked list is touched.
    invariant every other: YearMonth {
      promises.is_locked(db, other) == promises.is_locked(old db, other)
        and (not promises.is_locked(db, other)
          or db.payrolls.row(other) == (old db).payrolls.row(other))
    }

    workers.begin_change(edit db, edit tx, staff, month)
  }
}

// Those on an open list who are on no locked list. A marked worker always is, with another card.
pub fn joiners(db: State, month: YearMonth) -> List<Card> {
  if db.is_locked(month) { return [] }
  db.cards_in(month).filter(card => not db.marks.has(card) and not db.is_on_locked_list(card))
}

// Those on the nearest earlier locked list, who aren't on this open one with any card.
pub fn leavers(db: State, month: YearMonth) -> List<(YearMonth, Card)> {
  if db.is_locked(month) { return [] }
  earlier = db.locked_month_before(month) else return []
  present = Set.of(db.cards_in(month).map(card => worker_with(db.marks, card)))
  db.places.all().under(earlier).keys().filter(key => not present.has(worker_with(db.marks, key.1)))
}

fn listed(db: State, staff: Staff, month: YearMonth, card: Card) -> Listed {
  worker = access.worker(db, staff, month, card) else panic("they're on that list")
  Listed { card, name: worker.name, line: worker.line, grade: worker.grade }
}

fn shown_mark(db: State, staff: Staff, month: YearMonth, card: Card) -> ShownMark? {
  same_as = (try db.marks.get(card)).same_as
  earlier = db.months_with(same_as).last_where(it => db.is_locked(it))
    else panic("a card is marked as a worker who is on a locked list")
  ShownMark {
    card,
    name: listed(db, staff, month, card).name,
    same_as,
    earlier_name: listed(db, staff, earlier, same_as).name,
    is_final: db.is_on_locked_list(card),
  }
}
