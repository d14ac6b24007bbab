// Who may see what. Amounts and workers' names are saved as private rows, and main.stet lists the
// functions here that can look inside them.
import calls
import time { YearMonth }
import server/backend { Staff }
import server/private_rows
import ../share/wages { Card, Worker }
import ../share/wording { month_name }
import ./state { Payroll, State }

pub fn payroll(db: State, _staff: Staff, month: YearMonth) -> Payroll {
  db.payrolls.get(month) else fail calls.not_found("There's no list for that month.")
}

pub fn open_payroll(db: State, staff: Staff, month: YearMonth) -> Payroll {
  found = payroll(db, staff, month)
  if found.lock is not none {
    fail calls.forbidden("The list for {month_name(month)} is locked, so it can't be changed.")
  }

  found
}

// Only the server's sign-in code can make a `Staff`, so an auditor's call never gets here.
pub fn worker(db: State, _staff: Staff, month: YearMonth, card: Card) -> Worker? {
  place = try db.places.get((month, card))
  stored = try db.payslips.get((month, card))
  payslip = try stored.read(private_rows.read_as(state.payroll_office))
  Worker { card, name: payslip.name, line: place.line, grade: place.grade, pay: payslip.pay }
}

// Gives them in the order of their card numbers.
pub fn workers(db: State, staff: Staff, month: YearMonth) -> List<Worker> {
  db.cards_in(month).map(card => worker(db, staff, month, card) else panic("it has a payslip"))
}
