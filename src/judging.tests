import big
import random
import sim
import tasks
import server/backend
import ../share/wages { Grade, Line }
import ./reports { Progress }
import ./state { Mark, State }
import ./testing/factories { february, january, long_ago, small_factory, ticks }
import ./testing/saved_rows { put_locked_list, question, tx_of }

test "an answer still counts after two years and 2,100 other questions" {
  var db = State {}
  for month in [long_ago, january] { db.put_workers(month, small_factory()) }
  db.questions.put(("ann", 1), question(ticks(["Cutting"], [1, 4], long_ago)))
  for number in 2..=2_101 {
    db.questions.put(("ann", number), question(ticks(["Sewing"], [4])))
  }

  expect is_safe(db.places, db.marks, db.questions, "ann")
  expect verdict(db.places, db.marks, db.questions, "ann", ticks(["Packing"], [4])) == :answered

  narrower = ticks(["Cutting"], [4])
  expect verdict(db.places, db.marks, db.questions, "ann", narrower) == :refused([
    Step { earlier_number: 1, times: Integer.from_int(1) },
    Step { earlier_number: none, times: Integer.from_int(-1) },
  ])

  db.questions.put(("ann", 2_102), question(narrower))
  expect not is_safe(db.places, db.marks, db.questions, "ann")
}

test "cards that are marked as one worker's can't be subtracted to leave a newcomer" {
  var db = State {}
  place = Place { line: "Cutting", grade: 4 }
  for card in ["K-41", "K-42"] { db.places.put((january, Card(card)), place) }
  for card in ["K-41", "K-90", "K-44"] { db.places.put((february, Card(card)), place) }
  db.questions.put(("ann", 1), question(ticks(["Cutting"], [4])))
  later = ticks(["Cutting"], [4], february)
  expect verdict(db.places, db.marks, db.questions, "ann", later) == :answered

  db.marks.put("K-90", Mark { same_as: "K-42", first_card: "K-42" })
  expect verdict(db.places, db.marks, db.questions, "ann", later) is :refused(_)
}

// ## Long audits

fn audit_month(index: Int) -> YearMonth {
  january.plus_months(index - 36) else panic("it's recent")
}

// An ordinary audit, in which Ann was given the factory, each grade, each line and each grade on
// each line, every month. Workers come, go and move in pairs, so that all of that is safe. In the
// first month alone, she also asked about the stores, whose third worker then left.
fn long_audit(
  worker_count: Int,
  line_count: Int,
  percent_replaced: Int,
  percent_moved: Int,
) -> State {
  var db = State {}, rng = random.new(1)
  lines = List.filled_by(line_count, i => Line("Line {i}"))
  line_choices: List<List<Line>> = [copy lines] + lines.map(line => List.filled(1, line))
  grades: List<Grade> = [1, 2, 3, 4]
  var pairs = List.filled_by(worker_count / 2, i => ("{i}", rng.below(line_count)))
  var asked: List<Selection> = [ticks(["Stores"], [4], audit_month(0))]
  for index in 0..36 {
    month = audit_month(index)
    for i, edit pair in pairs {
      if rng.below(100) < percent_replaced { pair.0 = "{index}-{i}" }
      if rng.below(100) < percent_moved { pair.1 = rng.below(line_count) }
      place = Place { line: lines[pair.1], grade: grades[i % 4] }
      for half in ["A", "B"] { db.places.put((month, Card("{half}{pair.0}")), place) }
    }

    for i in 0..if index == 0 { 3 } else { 2 } {
      db.places.put((month, Card("S{i}")), Place { line: "Stores", grade: 4 })
    }

    for some_lines in line_choices {
      asked.push(ticks(some_lines, grades, month))
      for grade in grades { asked.push(ticks(some_lines, [grade], month)) }
    }
  }

  for i, selection in asked { db.questions.put(("ann", i + 1), question(selection)) }
  db
}

// The server gives a request this much memory.
fn verdict_in_request(db: State, asked: Selection) -> Verdict {
  tasks.isolated(
    limits: tasks.Limits { memory: 256 << 20 },
    () => verdict(db.places, db.marks, db.questions, "ann", asked),
  )
}

const after_first_answer = Verdict.refused([
  Step { earlier_number: 1, times: Integer.from_int(1) },
  Step { earlier_number: none, times: Integer.from_int(-1) },
])

// The shapes are workers, lines, and the percent who are replaced and who move each month.
test "after three years of any ordinary audit, a question is judged and the first answer counts" {
  set_time_limit(2m)
  (workers, lines, replaced, moved) =
    each((5_000, 40, 3, 2), (1_200, 20, 3, 2), (2_000, 60, 0, 0), (2_000, 40, 30, 10))
  db = long_audit(workers, lines, replaced, moved)
  expect verdict_in_request(db, ticks(["Line 1", "Line 2"], [1], audit_month(35))) == :answered
  expect verdict_in_request(db, ticks(["Stores"], [4], audit_month(35))) == after_first_answer
}

// A report's time goes mostly on memory, which a test can count the same on any machine. These
// limits, in MiB, keep slow/monthly_reports.py well within its two minutes.
test "after three busy years, a part of a report takes little memory, whatever was refused" {
  set_time_limit(5m)
  var db = long_audit(5_000, 40, 6, 10)
  var tx = tx_of("ann")
  (ann, month) = (backend.fake_user("ann"), audit_month(36))
  put_locked_list(edit db, month, small_factory())

  // These are a tenth of such an audit's refusals, with as many steps as its later ones have.
  steps = List.filled(2_500, Step { earlier_number: 1, times: big.Integer.from_int(1) })
  for _ in 0..300 {
    refusal = question(ticks(["Line 1"], [1], audit_month(35)), :refused(steps))
    db.questions.put(("ann", db.questions.size() + 1), refusal)
  }

  previewing =
    sim.bytes_allocated(() => { _ = reports.preview(ann, db, month, :full, Progress {}) })
  asking = sim.bytes_allocated(() => { _ = reports.ask_next(edit db, edit tx, month, :full) })
  reading = sim.bytes_allocated(() => { _ = reports.read(ann, db, month, :full) })
  expect previewing >> 20 < 50 and asking >> 20 < 50 and reading >> 20 < 5
}
