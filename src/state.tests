// These tests break each rule in `State.rules` on purpose. The mutations never do, so nothing else
// would notice if a rule were weakened or removed.
import ./months { february }
import ./workers { worker }

// Returns whether the rules let someone make this edit.
fn is_allowed(user_id: Str, role: Role, make_edit: fn(edit State)) -> Bool {
  before = State {}
  var after = copy before, tx = saved_state.fake_tx(user_id, Moment.epoch(), role.rank())
  make_edit(edit after)
  saved_state.run_rules(before, after, edit tx)
  tx.broken_rule is none
}

test "only staff can set someone else's name" {
  expect is_allowed("ann", :auditor, db => db.names.put("ann", "Ann"))
  expect not is_allowed("bo", :auditor, db => db.names.put("ann", "Ann"))
  expect is_allowed("rina", :clerk, db => db.names.put("ann", "Ann"))
}

test "only staff can change a list" {
  expect is_allowed("rina", :clerk, db => db.payrolls.put(february, Payroll { version: "1" }))
  expect not is_allowed("ann", :auditor, db => db.payrolls.put(february, Payroll { version: "1" }))
}

test "only staff can add a worker" {
  hired = worker("9", "Cutting", 4, 12_500)
  expect is_allowed("rina", :clerk, db => db.put_worker(february, hired))
  expect not is_allowed("ann", :auditor, db => db.put_worker(february, hired))
}

test "every worker has a place and a payslip" {
  place = Place { line: "Cutting", grade: 4 }
  expect not is_allowed("rina", :clerk, db => db.places.put((february, "9"), place))
}
