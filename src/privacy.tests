// These go through the real server, and so cover what the proofs leave out, such as signing in.
import server/scenarios { Reply, TestClient, anonymous }
import server/two_worlds
import ../share/wages { Card, Grade, Line, Pay, Taka, Worker, WorkerName }
import ./comparisons
import ./history { Details, ShownStep }
import ./main { play }
import ./marks
import ./months
import ./workers
import ./testing/factories { december, february, january, small_factory, ticks, worker }
import ./testing/model { Group, ModelHistory, SomeOfThree, cards_of, ticked }
import ./testing/scenes { ask_for, lock_list, lock_with, new_auditor, new_clerk, pry, start_with }

with scenarios

// In both worlds the grade 4 cutters earn 25,400 between them, and nothing else is the same.
test "an auditor can't tell how a total is shared out, or who its workers are" {
  set_time_limit(5m)
  two_worlds.run(play, worlds => {
    (ann, rina) = (new_auditor("ann"), new_clerk())
    start_with(rina, january, [])
    _ = worlds.secretly_either(
      owner: rina,
      outsiders: [copy ann, anonymous()],
      () => add_cutters(rina, "Shirin", 21_000, 12_500, 12_900),
      () => add_cutters(rina, "Rahima", 30_000, 11_000, 14_400),
    )

    // They guess at a worker while the list is open, and again once it's locked.
    guess = Worker { ..worker("C3", "Cutting", 4, 12_900), name: "Shirin" }
    for outsider in [copy ann, anonymous()] { pry(outsider, january, guess) }
    lock_list(rina, january)
    for outsider in [copy ann, anonymous()] { pry(outsider, january, guess) }
    expect ask_for(ann, ticks(["Cutting"], [4])).entry.total == 25_400
    expect ask_for(ann, ticks(["Cutting"], [1, 4])).entry.total is none

    rina.send(Server.months.start(february, january))
    lock_list(rina, february)
    later = ask_for(ann, ticks(["Cutting"], [4], february)).entry
    expect ann.send(Server.comparisons.ask(later.auditor_id, later.number)).month == january
  })
}

fn add_cutters(clerk: TestClient, name: WorkerName, head: Pay, first: Pay, second: Pay) -> Reply {
  clerk.send(Server.workers.add(january, worker("C1", "Cutting", 1, head)))
  clerk.send(Server.workers.add(january, worker("C2", "Cutting", 4, first)))
  clerk.post_call(Server.workers.add(january, Worker {
    ..worker("C3", "Cutting", 4, second),
    name,
  }))
}

test "an auditor can't tell that a list has been started, or what another auditor has asked" {
  set_time_limit(5m)
  two_worlds.run(play, worlds => {
    (ann, bo, rina) = (new_auditor("ann"), new_auditor("bo"), new_clerk())
    lock_with(rina, january, small_factory()[..3])
    _ = worlds.secretly(owner: rina, outsiders: [copy ann, anonymous()], () => {
      _ = ask_for(bo, ticks(["Cutting"], [1, 4]))
      rina.post_call(Server.months.start(february, january))
    })

    _ = ask_for(ann, ticks(["Cutting"], [4]))
    for outsider in [copy ann, anonymous()] { pry(outsider, february, small_factory()[1]) }
  })
}

data Ticks { lines: SomeOfThree, grades: SomeOfThree, is_february: Bool }

// By February, C2 has left, C3 has been promoted, S6 has joined, and S5 has the new card S7.
fn february_factory() -> List<Worker> {
  small_factory().filter(it => not ["C2", "C3", "S5"].has(it.card)) + [
    worker("C3", "Cutting", 3, 13_900),
    worker("S6", "Sewing", 4, 12_750),
    worker("S7", "Sewing", 4, 13_800),
  ]
}

test "every verdict, total and explanation agrees with a plain model" (questions: [Ticks; 16]) {
  set_time_limit(2m)
  play(() => {
    (ann, rina) = (new_auditor("ann"), new_clerk())
    lock_with(rina, december, small_factory())
    start_with(rina, february, february_factory())
    rina.send(Server.marks.make(february, "S7", "S5"))
    lock_list(rina, february)

    var model = ModelHistory {}
    for question in questions {
      lines = ticked<Line>(["Cutting", "Packing", "Sewing"], question.lines)
      grades = ticked<Grade>([1, 3, 4], question.grades)
      (month, workers) = if question.is_february {
        // The model knows each worker by their first card.
        (
          february,
          february_factory().map(it => Worker { ..it, card: Card(it.card.replace("S7", "S5")) }),
        )
      } else {
        (december, small_factory())
      }

      members = workers.filter(it => lines.has(it.line) and grades.has(it.grade))
      if members.is_empty() { continue }

      Details { entry, terms, .. } = ask_for(ann, ticks(lines, grades, month))
      model.replay(entry.number, members, entry.head_count, entry.total)
      if entry.total is none {
        var known = copy model.given
        known[entry.number] = cards_of(members)
        expect workers_left(terms, known) == 1
      } else {
        expect terms.is_empty()
      }
    }
  })
}

// Follows a refusal's explanation, which may only use these groups.
fn workers_left(terms: [ShownStep], groups: Map<Int, Group>) -> Int {
  var counted = Map<Text, Int>()
  for term in terms {
    for card in groups.get(term.entry.number) else panic("its total wasn't given") {
      counted.get_or_insert(card, 0) += term.times.to_int() else panic("weights are small here")
    }
  }

  counted.count((_, times) => times != 0)
}

test "the least and the most that can be paid get the same verdicts" {
  pay: Pay = each(0.01, 10_000_000)
  play(() => {
    ann = new_auditor("ann")
    lock_with(new_clerk(), january, small_factory().map(it => Worker { ..it, pay }))
    expect ask_for(ann, ticks(["Cutting"], [4])).entry.total == Taka(pay) * 2
    expect ask_for(ann, ticks(["Cutting"], [1, 4])).entry.total is none
    expect ask_for(ann, ticks(["Packing", "Sewing"], [1, 3, 4])).entry.total == Taka(pay) * 8
  })
}
