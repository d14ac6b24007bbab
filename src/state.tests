// These tests break each rule in `State.rules` on purpose. The mutations never do, so nothing else
// would notice if a rule were weakened or removed.
import ./months { february }

// Returns whether the rules let someone make this edit.
fn is_allowed(user_id: Str, role: Role, make_edit: fn(edit State)) -> Bool {
  before = State {}
  var after = copy before, tx = saved_state.fake_tx(user_id, Moment.epoch(), role.rank())
  make_edit(edit after)
  saved_state.run_rules(before, after, edit tx)
  tx.broken_rule is none
}

test "only staff can set someone else's name" {
  expect is_allowed("ann", :auditor, db => db.names.put("ann", "Ann"))
  expect not is_allowed("bo", :auditor, db => db.names.put("ann", "Ann"))
  expect is_allowed("rina", :clerk, db => db.names.put("ann", "Ann"))
}

test "only staff can change a list" {
  expect is_allowed("rina", :clerk, db => db.payrolls.put(february, Payroll { version: "1" }))
  expect not is_allowed("ann", :auditor, db => db.payrolls.put(february, Payroll { version: "1" }))
}
