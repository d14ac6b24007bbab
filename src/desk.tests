import tasks
import test_tabs { css }
import server/scenarios { TestClient, anonymous, stored_rows, wait }
import ./history
import ./main { play }
import ./testing/factories { february, four_that_leak, january, small_factory, ticks, worker }
import ./testing/saved_rows { tangled_desk, tx_of }
import ./testing/scenes {
  invite, lock_with, new_auditor, new_clerk, rows, signed_in, start_with, toggle_and_ask,
}

with scenarios

test "only an auditor can ask, and only about a locked list" {
  play(() => {
    (ann, rina) = (new_auditor("ann"), new_clerk())
    lock_with(rina, january, small_factory())
    sewing = Server.desk.ask(ticks(["Sewing"], [4]))
    expect rina.send(sewing) fails e and e.kind is :forbidden
    expect signed_in("admin").send(sewing) fails e and e.kind is :forbidden
    expect anonymous().send(sewing) fails e and e.kind is :signed_out

    too_early = Server.desk.ask(ticks(["Sewing"], [4], february))
    before_start = ann.post_call(too_early)
    start_with(rina, february, small_factory())
    expect before_start.status() == 404 and ann.post_call(too_early).body == before_start.body
    expect stored_rows("questions").is_empty()
  })
}

test "a group with nobody in it isn't recorded" {
  play(() => {
    ann = new_auditor("ann")
    lock_with(new_clerk(), january, small_factory())
    for empty in [ticks([], [4]), ticks(["Cutting"], [3]), ticks(["Dyeing"], [4])] {
      expect ann.send(Server.desk.ask(empty)) fails e and e.message.starts_with("Nobody is in")
    }

    expect stored_rows("questions").is_empty()
  })
}

test "the same ticks in any order are the same question" {
  play(() => {
    ann = new_auditor("ann")
    lock_with(new_clerk(), january, small_factory())
    expect ann.send(Server.desk.ask(ticks(["Sewing", "Cutting"], [4, 1])))
      == Receipt { number: 1, is_repeat: false }
    expect ann.send(Server.desk.ask(ticks(["Cutting", "Sewing", "Sewing"], [1, 4, 7])))
      == Receipt { number: 1, is_repeat: true }
    expect ann.send(Server.desk.ask(ticks(["Sewing"], [4]))).number == 2
  })
}

test "a question that's too hard to test is turned away, and nothing is saved" {
  set_time_limit(5m)
  var db = tangled_desk(), tx = tx_of("ann")
  expect ask(edit db, edit tx, ticks(["Line 1"], [4])) fails e and "{e}" == "{too_hard()}"
  expect db.questions.size() == 300 and db.totals.size() == 0
}

// ## At the same time

// A simulation repeats its setup for each order, so the admin only signs in once.
fn auditor_of_small_factory() -> TestClient {
  admin = signed_in("admin")
  lock_with(admin, january, small_factory())
  invite(admin, "ann", "ann@example.com", :auditor)
}

// Whether each of their questions has a total, from the first on.
fn answers_of(auditor: TestClient) -> List<Bool> {
  entries = auditor.send(Server.history.list()).sorted_by(entry => entry.number)
  entries.map(entry => entry.total is not none)
}

// Each of the 24 numbers stands for one order of four things.
fn nth_order<T: Copy + Owned>(take items: List<T>, take number: Int) -> List<T> {
  var ordered = List<T>()
  while not items.is_empty() {
    size = items.size
    ordered.push(items.remove(number % size))
    number /= size
  }

  ordered
}

expect Set.of(List.filled_by(24, number => nth_order([1, 2, 3, 4], number))).size == 24

test "of four questions that are sent at once and together leak, just three are answered" {
  questions = nth_order(four_that_leak(), each(0..24))
  play(() => {
    ann = auditor_of_small_factory()
    receipts = tasks.map_index(4, i => ann.send(Server.desk.ask(questions[i])))
    expect receipts.map(receipt => receipt.number).sorted() == [1, 2, 3, 4]
    expect stored_rows("totals").size == 3 and answers_of(ann) == [true, true, true, false]
  })
}

test "whatever fails or overlaps while those four are in flight, just three are ever answered" {
  play(() => {
    (ann, questions) = (auditor_of_small_factory(), four_that_leak())
    receipts = simulate(() => tasks.map_index(4, i => receipt_if_any(ann, questions[i])))

    // A question that got its receipt is remembered, and the others are asked again.
    for i, asked in reverse questions {
      again = ann.send(Server.desk.ask(asked))
      if receipts[i] is some(first) { expect again == Receipt { ..first, is_repeat: true } }
    }

    expect stored_rows("totals").size == 3 and answers_of(ann) == [true, true, true, false]
  })
}

fn receipt_if_any(auditor: TestClient, ticked: Selection) -> Receipt? {
  auditor.send(Server.desk.ask(ticked)) catch _ { return none }
}

// ## Through the page

test "an auditor waits for a locked list, and then sees only its head counts" with test_tabs {
  play(() => {
    (rina, tab) = (new_clerk(), new_auditor("ann").open_tab("/"))
    start_with(rina, february, small_factory())
    wait(5s)
    expect tab.has_text(css("main"), "hasn't locked a month yet")

    lock_with(rina, january, small_factory())
    wait(5s)
    expect tab.address() == "/ask/2026-01" and tab.texts(css("option")) == ["January 2026"]
    expect tab.texts(css(".picker thead label")) == ["Grade 1", "Grade 3", "Grade 4"]
    expect rows(tab, ".picker")
      == ["Cutting | 1 | – | 2", "Packing | – | 1 | 2", "Sewing | 1 | 2 | 2"]
    expect tab.count(css("td.alone")) == 3 and tab.is_disabled("Ask for their total")
    expect not tab.received_text().contains("Worker C1")
  })
}

test "an auditor gets a total, and then the reason why a narrower one is refused" with test_tabs {
  play(() => {
    lock_with(new_clerk(), january, small_factory())
    tab = new_auditor("ann").open_tab("/")
    toggle_and_ask(tab, ["Cutting", "Packing", "Grade 3"])
    expect tab.is_visible("5 workers ticked") and tab.texts(css("td.picked")) == ["1", "2", "2"]
    expect tab.texts(css(".answer p")) == [
      "Question 1 was answered",
      "Cutting, Packing · Grades 1, 4 · January 2026",
      "Tk 72,300.25",
      "in all, for 5 workers. That's Tk 14,460.05 each on average.",
    ]

    toggle_and_ask(tab, ["Grade 1"])
    expect tab.is_visible("Question 2 was refused") and not tab.has_text(css(".answer"), "Tk")
    expect tab.texts(css(".recipe b")) == ["Question 1", "Question 2", "one worker's pay"]
    expect tab.texts(css(".recipe .sign")) == ["", "−", "="]

    toggle_and_ask(tab, ["Grade 1"])
    expect tab.is_visible("You've asked this before.") and tab.is_visible("Tk 72,300.25")
    toggle_and_ask(tab, ["Grade 4"])
    expect tab.has_text(css(".answer"), "Only one worker is in this group")
  })
}

test "a refusal shows when the totals would have to be halved" with test_tabs {
  play(() => {
    workers = [
      worker("1", "A", 4, 12_500), worker("2", "B", 4, 12_600), worker("3", "C", 4, 12_700),
    ]
    lock_with(new_clerk(), january, workers)
    tab = new_auditor("ann").open_tab("/")
    for boxes in [["A", "B"], ["A", "C"], ["A", "B"]] { toggle_and_ask(tab, boxes) }
    expect tab.texts(css(".recipe b"))
      == ["Question 3", "Question 1", "Question 2", "2 × one worker's pay"]
    expect tab.texts(css(".recipe .sign")) == ["", "+", "−", "="]
  })
}

test "a refusal shows when one total would be taken twice, and the rest divided by three"
    with test_tabs {
  play(() => {
    lock_with(new_clerk(), january, [
      worker("1", "A", 4, 12_500),
      worker("2", "B", 4, 12_600),
      worker("3", "C", 4, 12_700),
      worker("4", "D", 4, 12_800),
    ])
    tab = new_auditor("bob").open_tab("/")
    toggle_and_ask(tab, ["A", "B", "C"])
    expect tab.is_visible("Tk 37,800.00")
    toggle_and_ask(tab, ["C", "D"])
    expect tab.is_visible("Tk 37,900.00")
    toggle_and_ask(tab, ["B", "C"])
    expect tab.is_visible("Tk 38,000.00")

    toggle_and_ask(tab, ["A", "B"])
    expect tab.is_visible("Question 4 was refused")
    expect tab.texts(css(".recipe b"))
      == ["Question 3", "Question 2", "Question 1", "2 × Question 4", "3 × one worker's pay"]
    expect tab.texts(css(".recipe .sign")) == ["", "+", "+", "−", "="]
  })
}

test "a refusal says when it comes from another month" with test_tabs {
  play(() => {
    rina = new_clerk()
    lock_with(rina, january, small_factory())
    lock_with(rina, february, small_factory() + [worker("S6", "Sewing", 4, 12_750)])
    tab = new_auditor("ann").open_tab("/")
    toggle_and_ask(tab, ["Tick all lines"])
    expect tab.is_visible("All lines · All grades · February 2026")
    expect tab.is_visible("Tk 175,400.75")

    tab.type("Month", "January 2026")
    toggle_and_ask(tab, ["Tick all lines"])
    expect tab.has_text(css(".answer"), "totals from different months are tested together")
  })
}

test "a question whose reply is lost is answered and recorded once" with test_tabs {
  play(() => {
    lock_with(new_clerk(), january, small_factory())
    tab = new_auditor("ann").open_tab("/")
    tab.set_network(:lost_reply(1), only: "/_calls/desk/ask")
    toggle_and_ask(tab, ["Packing"])
    wait(30s)
    expect tab.is_visible("Tk 40,000.00") and stored_rows("questions").size == 1
  })
}

test "an auditor who opens a clerk's address is turned away, and can get back" with test_tabs {
  play(() => {
    lock_with(new_clerk(), january, small_factory())
    tab = new_auditor("ann").open_tab("/months/2026-01")
    expect tab.is_visible("You don't have permission to do that.")
    tab.click("Go to your desk")
    expect tab.address() == "/ask/2026-01"
  })
}
