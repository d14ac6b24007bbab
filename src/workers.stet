// The workers on a month's list, which clerks add, correct and remove.
import calls { Edit, Seen }
import time { YearMonth }
import unicode
import server/backend { Staff, Tx }
import ../share/wages { Card, Line, Worker, WorkerName }
import ./access
import ./spellings { Spellings }
import ./state { State }

export query list(staff: Staff, db: State, month: YearMonth) -> List<Worker> {
  _ = access.payroll(db, staff, month)
  access.workers(db, staff, month)
}

export mutation add(staff: Staff, edit db: State, edit tx: Tx, month: YearMonth, typed: Worker) {
  begin_change(edit db, edit tx, staff, month)
  worker = tidy(db, month, typed)
  if db.places.has((month, worker.card)) {
    fail calls.invalid("Card {worker.card} is already on this list.", field: "card")
  }

  db.put_worker(month, worker)
}

// The card number says which worker this is, so it can't be edited.
export mutation update(
  staff: Staff,
  edit db: State,
  edit tx: Tx,
  month: YearMonth,
  card: Card,
  change: Edit<Worker>,
) -> Worker {
  begin_change(edit db, edit tx, staff, month)
  saved = access.worker(db, staff, month, card)
    else fail calls.not_found("That worker has been removed from the list.")
  typed = change.over(saved)

  // If they're alone on their line, its old spelling goes with them, and so can be corrected.
  db.remove_worker(month, card)
  worker = Worker { ..tidy(db, month, typed), card }
  db.put_worker(month, worker)
  worker
}

export mutation remove(
  staff: Staff,
  edit db: State,
  edit tx: Tx,
  month: YearMonth,
  seen: Seen<Worker>,
) {
  begin_change(edit db, edit tx, staff, month)
  saved = access.worker(db, staff, month, seen.value.card) else return
  seen.check_unchanged(saved)
  db.remove_worker(month, saved.card)
}

// Every change to a list's workers starts here.
pub fn begin_change(edit db: State, edit tx: Tx, staff: Staff, month: YearMonth) {
  var payroll = access.open_payroll(db, staff, month)
  payroll.version = tx.new_id()
  db.payrolls.put(month, payroll)
}

// Trims what was typed in a form, and spells it as the lists do.
fn tidy(db: State, month: YearMonth, typed: Worker) -> Worker {
  name =
    WorkerName.of(unicode.trim(typed.name)) else fail calls.invalid("Enter a name.", field: "name")
  line = Line.of(unicode.trim(typed.line)) else fail calls.invalid("Enter a line.", field: "line")
  var spellings = Spellings(db, month)
  spellings.tidy(Worker { ..typed, name, line }) catch bad {
    fail calls.invalid("That can't be saved, because {bad.reason}.", field: "line")
  }
}
