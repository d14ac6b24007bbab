// These tests break each rule in `State.rules` on purpose. The mutations never do, so nothing else
// would notice if a rule were weakened or removed.
import ./months { february, january, two_cutters }
import ./workers { worker }

// January is locked, with two workers.
fn example() -> State {
  var db = State {}
  lock = Lock { clerk_id: "rina", at: Moment.epoch() }
  db.payrolls.put(january, Payroll { version: "1", lock })
  for cutter in two_cutters() { db.put_worker(january, cutter) }
  db
}

// Returns whether the rules let someone make this edit to the example.
fn is_allowed(user_id: Str, role: Role, make_edit: fn(edit State)) -> Bool {
  before = example()
  var after = copy before, tx = saved_state.fake_tx(user_id, Moment.epoch(), role.rank())
  make_edit(edit after)
  saved_state.run_rules(before, after, edit tx)
  tx.broken_rule is none
}

test "only staff can set someone else's name" {
  expect is_allowed("ann", :auditor, db => db.names.put("ann", "Ann"))
  expect not is_allowed("bo", :auditor, db => db.names.put("ann", "Ann"))
  expect is_allowed("rina", :clerk, db => db.names.put("ann", "Ann"))
}

test "only staff can change a list" {
  expect is_allowed("rina", :clerk, db => db.payrolls.put(february, Payroll { version: "1" }))
  expect not is_allowed("ann", :auditor, db => db.payrolls.put(february, Payroll { version: "1" }))
}

test "only staff can add a worker" {
  hired = worker("9", "Cutting", 4, 12_500)
  expect is_allowed("rina", :clerk, db => db.put_worker(february, hired))
  expect not is_allowed("ann", :auditor, db => db.put_worker(february, hired))
}

test "every worker has a place and a payslip" {
  place = Place { line: "Cutting", grade: 4 }
  expect not is_allowed("rina", :clerk, db => db.places.put((february, "9"), place))
}

test "a locked list is never changed, unlocked or deleted" {
  added_or_changed = each(
    worker("9", "Cutting", 4, 12_500),
    worker("1", "Sewing", 4, 12_500),
    worker("1", "Cutting", 4, 12_501),
  )
  expect not is_allowed("root", :admin, db => db.put_worker(january, added_or_changed))
  expect not is_allowed("root", :admin, db => db.remove_worker(january, "1"))
  expect not is_allowed("root", :admin, db => db.payrolls.put(january, Payroll { version: "1" }))
  expect not is_allowed("root", :admin, db => db.payrolls.remove(january))
}
