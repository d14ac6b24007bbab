import tasks
import server/scenarios { TestClient, anonymous, stored_rows }
import ../share/wages { Grade, Line, Worker }
import ./account { joined, signed_in }
import ./main { play }
import ./months { february, january, lock_with, new_clerk }
import ./workers { start_with, worker }

with scenarios

//            Grade 1   Grade 3   Grade 4
// Cutting          1         -         2
// Packing          -         1         2
// Sewing           1         2         2
pub fn small_factory() -> List<Worker> {
  [
    worker("C1", "Cutting", 1, 21_000),
    worker("C2", "Cutting", 4, 12_500),
    worker("C3", "Cutting", 4, 12_900.25),
    worker("P1", "Packing", 3, 14_100),
    worker("P2", "Packing", 4, 12_600),
    worker("P3", "Packing", 4, 13_300),
    worker("S1", "Sewing", 1, 19_500),
    worker("S2", "Sewing", 3, 15_200),
    worker("S3", "Sewing", 3, 14_750.50),
    worker("S4", "Sewing", 4, 13_000),
    worker("S5", "Sewing", 4, 13_800),
  ]
}

pub fn ticks(lines: List<Line>, grades: List<Grade>, month: YearMonth = january) -> Selection {
  Selection { month, lines, grades }
}

test "only an auditor can ask, and only about a locked list" {
  play(() => {
    (ann, rina) = (joined("ann"), new_clerk())
    lock_with(rina, january, small_factory())
    sewing = Server.desk.ask(ticks(["Sewing"], [4]))
    expect rina.send(sewing) fails e and e.kind is :forbidden
    expect signed_in("admin").send(sewing) fails e and e.kind is :forbidden
    expect anonymous().send(sewing) fails e and e.kind is :signed_out

    too_early = Server.desk.ask(ticks(["Sewing"], [4], february))
    before_start = ann.post_call(too_early)
    start_with(rina, february, small_factory())
    expect before_start.status() == 404 and ann.post_call(too_early).body == before_start.body
    expect stored_rows("questions").is_empty()
  })
}

test "a group with nobody in it isn't recorded" {
  play(() => {
    ann = joined("ann")
    lock_with(new_clerk(), january, small_factory())
    for empty in [ticks([], [4]), ticks(["Cutting"], [3]), ticks(["Dyeing"], [4])] {
      expect ann.send(Server.desk.ask(empty)) fails e and e.message.starts_with("Nobody is in")
    }

    expect stored_rows("questions").is_empty()
  })
}

test "the same ticks in any order are the same question" {
  play(() => {
    ann = joined("ann")
    lock_with(new_clerk(), january, small_factory())
    expect ann.send(Server.desk.ask(ticks(["Sewing", "Cutting"], [4, 1])))
      == Receipt { number: 1, is_repeat: false }
    expect ann.send(Server.desk.ask(ticks(["Cutting", "Sewing", "Sewing"], [1, 4, 7])))
      == Receipt { number: 1, is_repeat: true }
    expect ann.send(Server.desk.ask(ticks(["Sewing"], [4]))).number == 2
  })
}

// Any three of these are safe, and all four would give away the grade 1 cutter.
test "of four questions that are sent at once and together leak, just three are answered" {
  play(() => {
    simulate(only: [], () => {
      ann = joined("ann")
      lock_with(new_clerk(), january, small_factory())
      questions = [
        ticks(["Cutting", "Sewing"], [1, 3, 4]),
        ticks(["Sewing"], [1, 3]),
        ticks(["Sewing"], [4]),
        ticks(["Cutting"], [4]),
      ]

      receipts = tasks.map_index(4, i => ann.send(Server.desk.ask(questions[i])))
      expect receipts.map(receipt => receipt.number).sorted() == [1, 2, 3, 4]
      expect stored_rows("totals").size == 3
    })
  })
}
