import ./desk { small_factory, ticks }
import ./months { january }
import ./state { question, State }

test "an answer still counts after two years and 2,100 other questions" {
  long_ago = YearMonth { year: 2025, month: 1 }
  var db = State {}
  for month in [long_ago, january] { db.put_workers(month, small_factory()) }
  db.questions.put(("ann", 1), question(ticks(["Cutting"], [1, 4], long_ago)))
  for number in 2..=2_101 {
    db.questions.put(("ann", number), question(ticks(["Sewing"], [4])))
  }

  expect is_safe(db.places, db.questions, "ann")
  expect verdict(db.places, db.questions, "ann", ticks(["Packing"], [4])) == :answered

  narrower = ticks(["Cutting"], [4])
  expect verdict(db.places, db.questions, "ann", narrower) == :refused([
    Step { earlier_number: 1, times: Integer.from_int(1) },
    Step { earlier_number: none, times: Integer.from_int(-1) },
  ])

  db.questions.put(("ann", 2_102), question(narrower))
  expect not is_safe(db.places, db.questions, "ann")
}
