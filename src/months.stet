// The months that clerks keep lists for.
import calls
import time { YearMonth }
import server/backend { Staff, Tx }
import ./state { Payroll, State }

pub data MonthSummary { key month: YearMonth }

// Gives the latest month first.
export query list(_: Staff, db: State) -> List<MonthSummary> {
  db.payrolls.all().reversed().keys().map(month => MonthSummary { month })
}

export mutation start(_: Staff, edit db: State, edit tx: Tx, month: YearMonth) {
  if month > factory_month(tx.now) {
    fail calls.invalid("That month hasn't begun yet.", field: "month")
  }

  if db.payrolls.has(month) {
    fail calls.invalid("That month already has a list.", field: "month")
  }

  db.payrolls.insert(month, Payroll { version: tx.new_id() })
}

// Bangladesh is six hours ahead of UTC all year.
pub fn factory_month(now: Moment) -> YearMonth {
  today = time.date(now + 6h)
  YearMonth { year: today.year, month: today.month }
}
