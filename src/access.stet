// Who may see what. Amounts and workers' names are saved as private rows, and main.stet lists the
// functions here that can look inside them.
import calls
import time { YearMonth }
import server/backend { Staff, User }
import server/private_rows
import ../share/headcount { Headcount }
import ../share/wages { Card, Minimum, Taka, Worker }
import ../share/calendar { month_name }
import ./judging
import ./promises
import ./roles { Role }
import ./state { Payroll, Payslips, Places, Question, Questions, State }

// ## Clerks and admins

pub fn payroll(db: State, _staff: Staff, month: YearMonth) -> Payroll {
  db.payrolls.get(month) else fail calls.not_found("There's no list for that month.")
}

pub fn open_payroll(db: State, staff: Staff, month: YearMonth) -> Payroll {
  found = payroll(db, staff, month)
  if found.lock is not none {
    fail calls.forbidden("The list for {month_name(month)} is locked, so it can't be changed.")
  }

  found
}

// Only the server's sign-in code can make a `Staff`, so an auditor's call never gets here.
pub fn worker(db: State, _staff: Staff, month: YearMonth, card: Card) -> Worker? {
  place = try db.places.get((month, card))
  stored = try db.payslips.get((month, card))
  payslip = try stored.read(private_rows.read_as(state.payroll_office))
  Worker { card, name: payslip.name, line: place.line, grade: place.grade, pay: payslip.pay }
}

// Gives them in the order of their card numbers.
pub fn workers(db: State, staff: Staff, month: YearMonth) -> List<Worker> {
  db.cards_in(month).map(card => worker(db, staff, month, card) else panic("it has a payslip"))
}

// ## Auditors

pub fn check_is_auditor(rank: Int) {
  if rank >= Role.clerk.rank() { fail calls.forbidden("Only auditors ask questions.") }
}

// An open list is refused just as a missing one is.
pub fn headcount(db: State, month: YearMonth) -> Headcount {
  claim succeeds == promises.is_locked(db, month)
  claim if succeeds {
    result.is_well_formed() and every card: Card {
      if db.places.row((month, card)) is some(place) { result.has(place.line, place.grade) }
    }
  }

  if not db.is_locked(month) {
    fail calls.not_found("There's no locked list for that month.")
  }

  Headcount.of(db.places.all().under(month).values().map(place => (place.line, place.grade)))
}

// This is the only way from payslips to an auditor, so it only adds up a group that's in their
// history as answered.
pub fn add_up(
  places: Places,
  payslips: Payslips,
  questions: Questions,
  auditor_id: Str,
  number: Int,
) -> Taka? {
  claim (result is not none) == (questions.row((auditor_id, number))?.verdict == :answered)

  claim if result is some(sum) {
    promises.answer(questions, auditor_id, number) is some(asked)
      and promises.is_total(places, payslips, asked, sum)
  }

  question = try questions.get((auditor_id, number))
  if question.verdict is not :answered { return none }

  reader = private_rows.read_as(state.payroll_office)
  (month, cards) = (question.selection.month, judging.group_of(places, question.selection).keys())
  var total: Taka = 0
  for done, card in cards {
    invariant total.units == cards[..done].sum(it => promises.paisa_paid(payslips, month, it))
    invariant 0 <= total.units <= done * 1_000_000_000

    stored = payslips.get((month, Card.of(card) else has_no_payslip())) else has_no_payslip()
    total += stored.read(reader)?.pay else has_no_payslip()
  }

  total
}

fn has_no_payslip() -> never {
  panic("every worker has a payslip, which is the payroll office's")
}

// Gives the user's own, by grade and then by month. Not even staff can open anyone else's.
pub fn minimums(db: State, user: User) -> List<Minimum> {
  claim promises.are_minimums_of(db, user.id, result)

  db.minimums.all().under(user.id).to_list().map(((key, stored)) => Minimum {
    grade: key.1,
    first_month: key.2,
    amount: stored.read(private_rows.read_as(user.id)) else panic("it's under its owner's id"),
  })
}

// ## The history

pub fn is_staff(user: User) -> Bool { user.role >= Role.clerk.rank() }

pub fn question_keys(db: State, user: User) -> List<(Text, Int)> {
  if is_staff(user) { db.questions.all().keys() } else { db.questions.all().under(user.id).keys() }
}

// Another auditor's question is refused just as a missing one is.
pub fn question(db: State, user: User, auditor_id: Str, number: Int) -> Question {
  claim if succeeds { auditor_id == user.id or user.role >= Role.clerk.rank() }

  may_see = is_staff(user) or auditor_id == user.id
  if may_see and db.questions.get((auditor_id, number)) is some(found) { return found }
  fail calls.not_found("There's no such question.")
}

// Only the auditor who was given an answer can compare it.
pub fn own_answer(db: State, user_id: Str, auditor_id: Str, number: Int) -> Question {
  if auditor_id == user_id
      and db.questions.get((auditor_id, number)) is some(found)
      and found.verdict is :answered {
    return found
  }

  fail calls.not_found("You have no such answer.")
}

pub fn total(db: State, user: User, auditor_id: Str, number: Int) -> Taka? {
  claim if result is not none and user.role < Role.clerk.rank() {
    db.totals.row((auditor_id, number))?.owner == user.id
  }

  stored = try db.totals.get((auditor_id, number))
  stored.read(private_rows.read_as(if is_staff(user) { stored.owner } else { user.id }))
}
