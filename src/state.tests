// These tests break each rule in `State.rules` on purpose. The mutations never do, so nothing else
// would notice if a rule were weakened or removed.
import sim
import system { FakeDisk, FakeEnv, FakeLog }
import tasks
import server/rules
import ./desk { Receipt }
import ./testing/factories {
  february, four_that_leak, january, march, small_factory, ticks, worker,
}
import ./testing/saved_rows { locked, put_locked_list, question, tx_of }

// January is locked and March is open. Ann has been given the total of January's grade 4 cutters.
// S5 used to have the card S0. Ann has a minimum for grade 4.
fn example() -> State {
  var db = State {}
  put_locked_list(edit db, january, small_factory())
  db.marks.put("S5", Mark { same_as: "S0", first_card: "S0" })
  put_in_march(edit db, worker("M1", "Cutting", 4, 12_500), "1")
  put_answer(edit db, ("ann", 1), ticks(["Cutting"], [4]), 25_400.25)
  db.minimums.put(("ann", 4, january), Private("ann", 12_500))
  db
}

fn put_answer(edit db: State, key: (Text, Int), asked: Selection, total: Taka) {
  db.questions.put(key, question(asked))
  db.totals.put(key, Private(key.0, total))
}

// Returns the first rule that someone would break by making this edit to the example. The tests
// name it, so that one rule can't hide the loss of another.
fn broken(user_id: Str, role: Role, make_edit: fn(edit State)) -> Text? {
  before = example()
  var after = copy before, tx = tx_of(user_id, role)
  make_edit(edit after)
  saved_state.run_rules(before, after, edit tx)
  tx.broken_rule.map(name => "{name}")
}

test "only staff can set someone else's name" {
  rule = "only staff can set someone else's name"
  expect broken("ann", :auditor, db => db.names.put("ann", "Ann")) is none
  expect broken("bo", :auditor, db => db.names.put("ann", "Ann")) == rule
  expect broken("rina", :clerk, db => db.names.put("ann", "Ann")) is none
}

test "only staff can change a list" {
  rule = "only staff can change a list"
  expect broken("rina", :clerk, db => db.payrolls.put(february, Payroll { version: "1" })) is none
  expect broken("ann", :auditor, db => db.payrolls.put(february, Payroll { version: "1" })) == rule
}

fn put_in_march(edit db: State, member: Worker, version: Str) {
  db.payrolls.put(march, Payroll { version })
  db.put_worker(march, member)
}

test "only staff can add a worker" {
  rule = "only staff can change a list"
  hired = worker("9", "Cutting", 4, 12_500)
  expect broken("rina", :clerk, db => put_in_march(edit db, hired, "2")) is none
  expect broken("ann", :auditor, db => put_in_march(edit db, hired, "2")) == rule
}

test "every worker has a place and a payslip" {
  rule = "every worker has a place and a payslip"
  place = Place { line: "Cutting", grade: 4 }
  expect broken("rina", :clerk, db => {
    db.payrolls.put(march, Payroll { version: "2" })
    db.places.put((march, "9"), place)
  }) == rule
}

test "a list gets a new version when its workers change" {
  rule = "a list gets a new version when its workers change"
  moved_or_raised = each(worker("M1", "Sewing", 4, 12_500), worker("M1", "Cutting", 4, 12_501))
  expect broken("rina", :clerk, db => put_in_march(edit db, moved_or_raised, "2")) is none
  expect broken("rina", :clerk, db => put_in_march(edit db, moved_or_raised, "1")) == rule
  expect broken("rina", :clerk, db => db.remove_worker(march, "M1")) == rule
}

test "a locked list is never changed, unlocked or deleted" {
  rule = "a locked list is never changed, unlocked or deleted"
  added_or_changed = each(
    worker("9", "Cutting", 4, 12_500),
    worker("C2", "Sewing", 4, 12_500),
    worker("C2", "Cutting", 4, 12_501),
  )
  expect broken("root", :admin, db => db.put_worker(january, added_or_changed)) == rule
  expect broken("root", :admin, db => db.remove_worker(january, "C2")) == rule
  expect broken("root", :admin, db => db.payrolls.put(january, Payroll { version: "1" })) == rule
  expect broken("root", :admin, db => db.payrolls.remove(january)) == rule
}

test "a list is only locked as it already stood" {
  rule = "a list is only locked as it already stood"
  expect broken("rina", :clerk, db => db.payrolls.put(march, locked(version: "1"))) is none
  expect broken("rina", :clerk, db => db.payrolls.put(march, locked(version: "2"))) == rule
  expect broken("rina", :clerk, db => db.payrolls.put(february, locked(version: "1"))) == rule
}

// Marks a card as it's done on March's list.
fn put_mark(edit db: State, card: Card, same_as: Card, first_card: Card, version: Str = "2") {
  db.payrolls.put(march, Payroll { version })
  db.marks.put(card, Mark { same_as, first_card })
}

test "only staff can make a mark, and it's a change to the lists that have its card" {
  expect broken("rina", :clerk, db => put_mark(edit db, "M1", "C2", "C2")) is none
  expect broken("ann", :auditor, db => db.marks.put("M2", Mark { same_as: "C2", first_card: "C2" }))
    == "only staff can change a list"
  expect broken("rina", :clerk, db => put_mark(edit db, "M1", "C2", "C2", version: "1"))
    == "a list gets a new version when its workers change"
}

test "a card's mark never changes once it's on a locked list" {
  rule = "a card's mark never changes once it's on a locked list"
  expect broken("root", :admin, db => put_mark(edit db, "C3", "C2", "C2")) == rule
  expect broken("root", :admin, db => put_mark(edit db, "S5", "C2", "C2")) == rule
  expect broken("root", :admin, db => db.marks.remove("S5")) == rule
}

test "a card is marked as a worker who is on a locked list" {
  rule = "a card is marked as a worker who is on a locked list"
  expect broken("rina", :clerk, db => put_mark(edit db, "M1", "S5", "S0")) is none
  expect broken("rina", :clerk, db => put_mark(edit db, "M1", "S5", "S5")) == rule
  expect broken("rina", :clerk, db => put_mark(edit db, "M2", "M1", "M1")) == rule
}

test "no list is locked with a worker on it twice" {
  second: Card = each("S0", "S9")
  var before = example(), tx = tx_of("rina", :clerk)
  for card in [Card("S5"), second] { before.put_worker(march, worker(card, "Sewing", 4, 12_500)) }
  var after = copy before
  after.payrolls.put(march, locked())
  saved_state.run_rules(before, after, edit tx)
  expect tx.broken_rule.map(name => "{name}")
    == if second == "S0" { some("no list is locked with a worker on it twice") } else { none }
}

test "the history is never changed or removed" {
  rule = "the history is never changed or removed"
  other = question(ticks(["Sewing"], [4]))
  expect broken("ann", :auditor, db => db.questions.put(("ann", 1), other)) == rule
  expect broken("root", :admin, db => db.questions.remove(("ann", 1))) == rule
  expect broken("ann", :auditor, db => db.totals.put(("ann", 1), Private("ann", 1))) == rule
}

test "only an auditor asks, in their own name, about a locked list" {
  rule = "only an auditor asks, in their own name, about a locked list"
  (sewing, too_early) = (ticks(["Sewing"], [4]), ticks(["Sewing"], [4], february))
  expect broken("bo", :auditor, db => put_answer(edit db, ("bo", 1), sewing, 26_800)) is none
  expect broken("ann", :auditor, db => put_answer(edit db, ("bo", 1), sewing, 26_800)) == rule
  expect broken("bo", :clerk, db => put_answer(edit db, ("bo", 1), sewing, 26_800)) == rule
  expect broken("bo", :auditor, db => put_answer(edit db, ("bo", 1), too_early, 0)) == rule
}

test "a total is only saved for the auditor whose question it answers" {
  rule = "a total is only saved for the auditor whose question it answers"
  (verdict, owner) = (each(Verdict.answered, :refused([])), each("bo", "ann"))
  found = broken("bo", :auditor, db => {
    db.questions.put(("bo", 1), question(ticks(["Sewing"], [4]), verdict))
    db.totals.put(("bo", 1), Private(owner, 26_800))
  })

  expect if verdict is :answered and owner == "bo" { found is none } else { found == rule }
}

test "an answer is saved with the pay of the group that was judged" {
  rule = "an answer is saved with the pay of the group that was judged"
  sewing = ticks(["Sewing"], [4])
  expect broken("bo", :auditor, db => put_answer(edit db, ("bo", 1), sewing, 26_800)) is none
  expect broken("bo", :auditor, db => db.questions.put(("bo", 1), question(sewing))) == rule

  // A paisa too much, one of its two workers, and all of their line.
  wrong: Taka = each(26_800.01, 13_000, 76_250.50)
  expect broken("bo", :auditor, db => put_answer(edit db, ("bo", 1), sewing, wrong)) == rule
}

test "no combination of an auditor's totals gives one worker's pay" {
  rule = "no combination of an auditor's totals gives one worker's pay"
  cutting = ticks(["Cutting"], [1, 4])
  expect broken("ann", :auditor, db => put_answer(edit db, ("ann", 2), cutting, 46_400.25)) == rule
  expect broken("bo", :auditor, db => put_answer(edit db, ("bo", 1), cutting, 46_400.25)) is none

  refused = question(cutting, :refused([]))
  expect broken("ann", :auditor, db => db.questions.put(("ann", 2), refused)) is none
}

test "nobody changes another's minimums" {
  rule = "nobody changes another's minimums"
  key: (Text, Grade, YearMonth) = ("ann", 4, january)
  expect broken("ann", :auditor, db => db.minimums.put(key, Private("ann", 13_000))) is none
  expect broken("ann", :auditor, db => db.minimums.remove(key)) is none
  expect broken("ann", :auditor, db => db.minimums.put(key, Private("bo", 13_000))) == rule
  expect broken("bo", :auditor, db => db.minimums.put(key, Private("bo", 13_000))) == rule
  expect broken("root", :admin, db => db.minimums.remove(key)) == rule
}

test "nobody changes another's reports" {
  rule = "nobody changes another's reports"
  expect broken("ann", :auditor, db => db.reports.put(("ann", january), :full)) is none
  expect broken("bo", :auditor, db => db.reports.put(("ann", january), :full)) == rule
}

// ## Changes at the same time

// This runs the real store with no server around it. That's short enough to try in many orders.
test "however the store's tasks take turns, just three of four questions that leak are answered"
    with Fs, Disk = FakeDisk.new(), Env = admin_settings(), Log = FakeLog.new() {
  sim.fast_hashes()
  with saved_state.Store = database.open(store_options) {
    // Only staff may save a list or lock it, so the changes that add a clerk and an admin do.
    members.add_admin_from_env_with(
      "CLERK",
      "PASSWORD",
      database,
      Role.clerk.rank(),
      (draft, _) => {
        draft.state.payrolls.put(january, Payroll { version: "1" })
        draft.state.put_workers(january, small_factory())
      },
    )

    members.add_admin_from_env_with(
      "ADMIN",
      "PASSWORD",
      database,
      Role.admin.rank(),
      (draft, _) => { draft.state.payrolls.put(january, locked()) },
    )

    questions = four_that_leak()
    receipts = simulate(only: [], () => tasks.map_index(4, i => ask_as_ann(questions[i])))
    expect receipts.map(receipt => receipt.number).sorted() == [1, 2, 3, 4]
    expect database.state().totals.all().keys().map(key => key.1) == [1, 2, 3]
  }
}

fn admin_settings() -> FakeEnv {
  var vars = Map<Text, Text>()
  vars["CLERK"] = "rina@example.com"
  vars["ADMIN"] = "admin@example.com"
  vars["PASSWORD"] = "a-password"
  FakeEnv { vars }
}

fn ask_as_ann(ticked: Selection) -> Receipt {
  database.change(rules.no_caller(), (db, tx) => {
    saved_state.act_as(edit tx, "ann")
    desk.ask(edit db, edit tx, ticked)
  })
}
