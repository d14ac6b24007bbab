// These tests break each rule in `State.rules` on purpose. The mutations never do, so nothing else
// would notice if a rule were weakened or removed.
import ./desk { small_factory, ticks }
import ./months { february, january }
import ./workers { worker }

// January is locked, and Ann has been given the total of the grade 4 cutters.
fn example() -> State {
  var db = State {}
  lock = Lock { clerk_id: "rina", at: Moment.epoch() }
  db.payrolls.put(january, Payroll { version: "1", lock })
  for member in small_factory() { db.put_worker(january, member) }
  put_answer(edit db, ("ann", 1), ticks(["Cutting"], [4]), 25_400.25)
  db
}

fn put_answer(edit db: State, key: (Text, Int), asked: Selection, total: Taka) {
  db.questions.put(key, question(asked))
  db.totals.put(key, Private(key.0, total))
}

pub fn question(selection: Selection, verdict: Verdict = :answered) -> Question {
  Question {
    selection,
    has_every_line: false,
    has_every_grade: false,
    head_count: 2,
    asked_at: Moment.epoch(),
    verdict,
  }
}

// Returns whether the rules let someone make this edit to the example.
fn is_allowed(user_id: Str, role: Role, make_edit: fn(edit State)) -> Bool {
  before = example()
  var after = copy before, tx = saved_state.fake_tx(user_id, Moment.epoch(), role.rank())
  make_edit(edit after)
  saved_state.run_rules(before, after, edit tx)
  tx.broken_rule is none
}

test "only staff can set someone else's name" {
  expect is_allowed("ann", :auditor, db => db.names.put("ann", "Ann"))
  expect not is_allowed("bo", :auditor, db => db.names.put("ann", "Ann"))
  expect is_allowed("rina", :clerk, db => db.names.put("ann", "Ann"))
}

test "only staff can change a list" {
  expect is_allowed("rina", :clerk, db => db.payrolls.put(february, Payroll { version: "1" }))
  expect not is_allowed("ann", :auditor, db => db.payrolls.put(february, Payroll { version: "1" }))
}

test "only staff can add a worker" {
  hired = worker("9", "Cutting", 4, 12_500)
  expect is_allowed("rina", :clerk, db => db.put_worker(february, hired))
  expect not is_allowed("ann", :auditor, db => db.put_worker(february, hired))
}

test "every worker has a place and a payslip" {
  place = Place { line: "Cutting", grade: 4 }
  expect not is_allowed("rina", :clerk, db => db.places.put((february, "9"), place))
}

test "a locked list is never changed, unlocked or deleted" {
  added_or_changed = each(
    worker("9", "Cutting", 4, 12_500),
    worker("C2", "Sewing", 4, 12_500),
    worker("C2", "Cutting", 4, 12_501),
  )
  expect not is_allowed("root", :admin, db => db.put_worker(january, added_or_changed))
  expect not is_allowed("root", :admin, db => db.remove_worker(january, "C2"))
  expect not is_allowed("root", :admin, db => db.payrolls.put(january, Payroll { version: "1" }))
  expect not is_allowed("root", :admin, db => db.payrolls.remove(january))
}

test "the history is never changed or removed" {
  other = question(ticks(["Sewing"], [4]))
  expect not is_allowed("ann", :auditor, db => db.questions.put(("ann", 1), other))
  expect not is_allowed("root", :admin, db => db.questions.remove(("ann", 1)))
  expect not is_allowed("ann", :auditor, db => db.totals.put(("ann", 1), Private("ann", 1)))
}

test "only an auditor asks, in their own name, about a locked list" {
  (sewing, too_early) = (ticks(["Sewing"], [4]), ticks(["Sewing"], [4], february))
  expect is_allowed("bo", :auditor, db => put_answer(edit db, ("bo", 1), sewing, 26_800))
  expect not is_allowed("ann", :auditor, db => put_answer(edit db, ("bo", 1), sewing, 26_800))
  expect not is_allowed("bo", :clerk, db => put_answer(edit db, ("bo", 1), sewing, 26_800))
  expect not is_allowed("bo", :auditor, db => put_answer(edit db, ("bo", 1), too_early, 0))
}

test "a total is only saved for the auditor whose question it answers" {
  (verdict, owner) = (each(Verdict.answered, :refused([])), each("bo", "ann"))
  is_saved = is_allowed("bo", :auditor, db => {
    db.questions.put(("bo", 1), question(ticks(["Sewing"], [4]), verdict))
    db.totals.put(("bo", 1), Private(owner, 26_800))
  })

  expect is_saved == (verdict is :answered and owner == "bo")
}

test "an answer is saved with the pay of the group that was judged" {
  sewing = ticks(["Sewing"], [4])
  expect is_allowed("bo", :auditor, db => put_answer(edit db, ("bo", 1), sewing, 26_800))
  expect not is_allowed("bo", :auditor, db => db.questions.put(("bo", 1), question(sewing)))

  // A paisa too much, one of its two workers, and all of their line.
  wrong: Taka = each(26_800.01, 13_000, 76_250.50)
  expect not is_allowed("bo", :auditor, db => put_answer(edit db, ("bo", 1), sewing, wrong))
}

test "no combination of an auditor's totals gives one worker's pay" {
  cutting = ticks(["Cutting"], [1, 4])
  expect not is_allowed("ann", :auditor, db => put_answer(edit db, ("ann", 2), cutting, 46_400.25))
  expect is_allowed("bo", :auditor, db => put_answer(edit db, ("bo", 1), cutting, 46_400.25))

  refused = question(cutting, :refused([]))
  expect is_allowed("ann", :auditor, db => db.questions.put(("ann", 2), refused))
}
