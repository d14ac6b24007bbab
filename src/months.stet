// The months that clerks keep lists for. A list is open until it's locked, which is for good.
import calls { Seen }
import time { YearMonth }
import server/backend { Staff, Tx }
import ../share/calendar { factory_month }
import ../share/wages { Taka }
import ./access
import ./account
import ./marks
import ./promises
import ./state { Lock, Payroll, State }

// A clerk passes this back to lock or delete a list. It has the list's version, so that's refused
// if anything has changed since they saw it.
pub data MonthSummary {
  key month: YearMonth,
  version: Text,
  head_count: Int,
  total: Taka,
  lock: ShownLock?,
  joined_count: Int = 0,
  left_count: Int = 0,
}

pub data ShownLock { clerk: Text, at: Moment }

// Gives the latest month first.
export query list(staff: Staff, db: State) -> List<MonthSummary> {
  db.payrolls.all().reversed().keys().map(month => summarize(db, staff, month))
}

export query summary(staff: Staff, db: State, month: YearMonth) -> MonthSummary {
  summarize(db, staff, month)
}

export mutation start(
  staff: Staff,
  edit db: State,
  edit tx: Tx,
  month: YearMonth,
  copy_of: YearMonth?,
) {
  if month > factory_month(tx.now) {
    fail calls.invalid("That month hasn't begun yet.", field: "month")
  }

  if db.payrolls.has(month) {
    fail calls.invalid("That month already has a list.", field: "month")
  }

  if copy_of is some(source) {
    _ = access.payroll(db, staff, source)
    db.put_workers(month, access.workers(db, staff, source))
  }

  db.payrolls.insert(month, Payroll { version: tx.new_id() })
}

export mutation lock(staff: Staff, edit db: State, edit tx: Tx, seen: Seen<MonthSummary>) {
  claim if succeeds {
    (old db).payrolls.row(seen.value.month)?.version == seen.value.version
  }

  claim if succeeds {
    every other: YearMonth {
      promises.is_locked(db, other)
        == (other == seen.value.month or promises.is_locked(old db, other))
    }
  }

  month = seen.value.month
  var payroll = access.open_payroll(db, staff, month)
  current = summarize(db, staff, month)
  seen.check_unchanged(current, message: has_changed)
  if current.head_count < 2 {
    fail calls.invalid("Add at least two workers before you lock it.")
  }

  if db.two_cards_of_one_worker(month) is some((one, other)) {
    fail calls.invalid(
      "Cards {one} and {other} are marked as one worker, so a list with both can't be locked."
    )
  }

  payroll.lock = Lock { clerk_id: staff.id, at: tx.now }
  db.payrolls.put(month, payroll)
}

export mutation delete(staff: Staff, edit db: State, seen: Seen<MonthSummary>) {
  month = seen.value.month
  _ = access.open_payroll(db, staff, month)
  seen.check_unchanged(summarize(db, staff, month), message: has_changed)
  _ = db.places.remove_range(:under(month))
  _ = db.payslips.remove_range(:under(month))
  db.payrolls.remove(month)
}

const has_changed = "This list has changed since you saw it. Check it, and then try again."

fn summarize(db: State, staff: Staff, month: YearMonth) -> MonthSummary {
  payroll = access.payroll(db, staff, month)
  workers = access.workers(db, staff, month)
  MonthSummary {
    month,
    version: payroll.version,
    head_count: workers.size,
    total: workers.sum(worker => worker.pay),
    lock: payroll.lock.map(it => ShownLock { clerk: account.name_of(db, it.clerk_id), at: it.at }),
    joined_count: marks.joiners(db, month).size,
    left_count: marks.leavers(db, month).size,
  }
}
