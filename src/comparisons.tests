import tasks
import test_tabs { BrowserTab, css }
import server/scenarios { TestClient, anonymous, kill, start, stored_rows, wait }
import ../share/report_plan { Scope }
import ../share/too_hard { too_hard }
import ../share/wages { Card, Grade, Line, Pay, Taka, Worker }
import ./desk
import ./history { Entry }
import ./main { play }
import ./testing/factories {
  april, december, february, january, january_workers, march, minimum, ticks, worker,
}
import ./testing/model {
  GridCell, ModelHistory, OneOfThree, SomeOfThree, model_grades, ticked, workers_at,
}
import ./testing/saved_rows { put_locked_list, tangled_desk, tx_of }
import ./testing/scenes {
  ask_for, compare_button, compare_in, enter_all, history_size, id_of, lock_both_months, lock_list,
  lock_with, new_auditor, new_clerk, signed_in, start_with, take_report, toggle_and_ask,
}

with scenarios

// Since January, Packing has closed, Sewing has had a rise, and four workers have joined.
fn later_workers(first_ironer: Pay, second_ironer: Pay) -> List<Worker> {
  cutters = january_workers().filter(it => it.line == "Cutting")
  sewers = january_workers().filter(it => it.line == "Sewing")
  cutters + sewers.map(it => Worker { ..it, line: "SEWING", pay: Pay(Taka(it.pay) + 500) }) + [
    worker("N1", "Cutting", 4, 11_000),
    worker("N2", "Cutting", 4, 11_500),
    worker("N3", "Ironing", 4, first_ironer),
    worker("N4", "Ironing", 4, second_ironer),
  ]
}

// February's list is left open.
fn enter_four_months() {
  admin = signed_in("admin")
  lock_with(admin, january, january_workers())
  start_with(admin, february, january_workers())
  lock_with(admin, march, later_workers(12_500, 12_700))
  lock_with(admin, april, later_workers(12_470, 12_667))
}

// Gives the question about the month before, or none if nobody was in the group then.
fn compared(auditor: TestClient, answer: Entry) -> Entry? {
  earlier = auditor.send(Server.comparisons.ask(answer.auditor_id, answer.number))
  entry = auditor.send(Server.history.details(answer.auditor_id, try earlier.number)).entry
  expect entry.month == earlier.month
  entry
}

fn told(entry: Entry) -> Text {
  total = entry.total.map(sum => "{sum}") else "refused"
  "{entry.number}. {entry.month} {entry.lines} / {entry.grades} ({entry.head_count}) {total}"
}

// Asks, compares, and gives what was told of the month before.
fn told_before(auditor: TestClient, asked: Selection) -> Text {
  compared(auditor, ask_for(auditor, asked).entry).map(it => told(it)) else "nobody"
}

test "an answer is compared with the same group in the latest earlier month that's locked" {
  play(() => {
    enter_four_months()
    (ann, bob, cy) = (new_auditor("ann"), new_auditor("bob"), new_auditor("cy"))
    expect told_before(ann, ticks(["SEWING"], [2, 3, 4], march))
      == "2. 2026-01 Sewing / All grades (8) 108400.00"
    expect told_before(ann, ticks(["Cutting"], [4], march))
      == "4. 2026-01 Cutting / Grade 4 (3) 37000.00"

    expect told_before(bob, ticks(["Cutting", "Ironing", "SEWING"], [2, 3, 4], march))
      == "2. 2026-01 All lines / All grades (18) 240400.00"
    expect told_before(bob, ticks(["Cutting"], [3], march))
      == "4. 2026-01 Cutting / Grade 3 (2) 27500.00"

    expect told_before(cy, ticks(["Ironing"], [2, 3, 4], march)) == "nobody"
    expect told_before(cy, ticks(["Cutting", "Ironing"], [2, 3, 4], march))
      == "3. 2026-01 Cutting / All grades (6) 80500.00"
    expect told_before(cy, ticks(["Ironing"], [2, 3, 4], april))
      == "1. 2026-03 Ironing / All grades (2) 25200.00"
    expect history_size(cy) == 4 and history_size(signed_in("admin")) == 12
  })
}

test "a grade that has gone is only in all grades, and one that's new is passed over" {
  play(() => {
    (ann, admin) = (new_auditor("ann"), signed_in("admin"))
    lock_with(admin, january, january_workers())
    lock_with(admin, march, january_workers().map(it => {
      Worker { ..it, grade: if it.grade == 2 { 1 } else { it.grade } }
    }))

    expect told_before(ann, ticks(["Sewing"], [1, 3, 4], march))
      == "2. 2026-01 Sewing / All grades (8) 108400.00"
    expect told_before(ann, ticks(["Sewing"], [1, 4], march))
      == "4. 2026-01 Sewing / Grade 4 (4) 51200.00"
    expect told_before(ann, ticks(["Sewing"], [1], march)) == "nobody"
  })
}

test "a tick for a line that had closed is no part of the answer, or of its comparison" {
  play(() => {
    enter_four_months()
    expect told_before(new_auditor("ann"), ticks(["Packing", "SEWING"], [2, 3, 4], march))
      == "2. 2026-01 Sewing / All grades (8) 108400.00"
  })
}

test "comparing again adds nothing, until a month in between is locked" {
  play(() => {
    enter_four_months()
    (ann, admin, sewing) = (new_auditor("ann"), signed_in("admin"), ticks(["SEWING"], [4], march))
    for _ in 0..2 {
      expect told_before(ann, sewing) == "2. 2026-01 Sewing / Grade 4 (4) 51200.00"
    }

    lock_list(admin, february)
    expect told_before(ann, sewing) == "3. 2026-02 Sewing / Grade 4 (4) 51200.00"
  })
}

test "only an auditor compares, and only their own answer, with a month that's locked" {
  play(() => {
    enter_four_months()
    (ann, eve, admin) = (new_auditor("ann"), new_auditor("eve"), signed_in("admin"))
    _ = ann.send(Server.desk.ask(ticks(["SEWING"], [2, 3, 4], march)))
    _ = ann.send(Server.desk.ask(ticks(["Cutting"], [2], march)))
    _ = eve.send(Server.desk.ask(ticks(["SEWING"], [4], march)))
    _ = eve.send(Server.desk.ask(ticks(["Sewing"], [2, 3, 4], january)))
    for (sender, auditor_id, number, status) in [
      (new_clerk(), id_of(ann), 1, 403),
      (admin, id_of(ann), 1, 403),
      (anonymous(), id_of(ann), 1, 401),
      (eve, id_of(ann), 1, 404),
      (ann, id_of(ann), 2, 404),  // It was refused.
      (ann, id_of(ann), 3, 404),
      (eve, id_of(eve), 2, 400),
    ] {
      for part in [none, some(Scope.line("SEWING")), some(Scope.rest("SEWING", [2, 3]))] {
        expect sender.post_call(Server.comparisons.ask(auditor_id, number, part)).status() == status
      }
    }

    expect stored_rows("questions").size == 4
  })
}

test "an answer isn't compared as a part that it's not the answer to" {
  play(() => {
    enter_four_months()
    ann = new_auditor("ann")
    answer = ask_for(ann, ticks(["Cutting"], [4], march)).entry
    for part in [
      Scope.factory,
      :grade(4),
      :line("Cutting"),
      :cell("Cutting", 3),
      :cell("SEWING", 4),
      :rest("Cutting", [3, 4]),
    ] {
      expect ann.post_call(Server.comparisons.ask(answer.auditor_id, 1, part)).status() == 400
    }

    expect history_size(ann) == 1
  })
}

// ## A comparison is a question like any other

test "an earlier total is refused if the two months differ by one newcomer" {
  play(() => {
    lock_both_months()
    ann = new_auditor("ann")
    expect told_before(ann, ticks(["Packing"], [3, 4], february))
      == "2. 2026-01 Packing / Grades 3, 4 (4) refused"
    expect stored_rows("totals").size == 1
  })
}

test "an earlier total counts against later questions" {
  play(() => {
    enter_four_months()
    ann = new_auditor("ann")
    expect told_before(ann, ticks(["Cutting", "Ironing"], [2, 3, 4], march)).ends_with("80500.00")
    expect ask_for(ann, ticks(["Cutting"], [3, 4], january)).entry.total is none
  })
}

test "of a comparison and a question that overlap and together leak, just one is answered" {
  set_time_limit(5m)
  play(() => {
    enter_four_months()
    ann = new_auditor("ann")
    answer = ask_for(ann, ticks(["Cutting", "Ironing"], [2, 3, 4], march)).entry
    narrower = ticks(["Cutting"], [3, 4], january)
    _ = simulate(() => tasks.map_index(2, i => if i == 0 {
      ann.post_call(Server.comparisons.ask(answer.auditor_id, 1))
    } else {
      ann.post_call(Server.desk.ask(narrower))
    }))

    expect (compared(ann, answer)?.total is none) != (ask_for(ann, narrower).entry.total is none)
    expect history_size(ann) == 3 and stored_rows("totals").size == 2
  })
}

test "a comparison that's too hard to test is turned away, and nothing is saved" {
  set_time_limit(5m)
  var db = tangled_desk(), tx = tx_of("ann")
  earlier = List.filled_by(400, i => worker(Card("{i}"), Line("Line {i}"), 4, 12_500))
  put_locked_list(edit db, december, earlier)
  expect ask(edit db, edit tx, "ann", 1) fails e and "{e}" == "{too_hard()}"
  expect db.questions.size() == 300 and db.totals.size() == 0
}

// ## Against a plain model

// The same three lines, as each month writes them.
const earlier_lines: List<Line> = ["Line 1", "line  2", "Li\u{200b}ne 10"]
const later_lines: List<Line> = ["LINE 1", "Line 2", "Line 10"]

test "in any two months, a comparison agrees with a plain model" (
  stayers: [GridCell; 4],
  earlier_others: [GridCell?; 5],
  later_others: [GridCell?; 5],
  questions: [(SomeOfThree, SomeOfThree); 5],
) {
  set_time_limit(5m)
  earlier = workers_at(stayers.map(it => some(it)) + earlier_others, earlier_lines, 12_000)
  later = workers_at(stayers.map(it => some(it)) + later_others, later_lines, 13_000)
  play(() => {
    (ann, admin) = (new_auditor("ann"), signed_in("admin"))
    lock_with(admin, january, later)
    lock_with(admin, february, earlier)
    lock_with(admin, april, later)
    var model = ModelHistory {}
    for (line_bits, grade_bits) in questions {
      (lines, grades) = (ticked(later_lines, line_bits), ticked(model_grades, grade_bits))
      now = later.filter(it => lines.has(it.line) and grades.has(it.grade))
      if now.is_empty() { continue }
      answer = ask_for(ann, ticks(lines, grades, april)).entry
      model.replay(answer.number, now, answer.head_count, answer.total)
      if answer.total is none { continue }

      is_all_lines = later.all(it => lines.has(it.line))
      is_all_grades = later.all(it => grades.has(it.grade))

      // A question only keeps the ticks that its own month has.
      kept_lines =
        ticked([0, 1, 2], line_bits).filter(i => later.any(it => it.line == later_lines[i]))
      kept_grades = grades.filter(grade => later.any(it => it.grade == grade))
      then = earlier.filter(it => {
        (is_all_lines or kept_lines.any(i => earlier_lines[i] == it.line))
          and (is_all_grades or kept_grades.has(it.grade))
      })

      found = compared(ann, answer)
      expect (found is none) == then.is_empty()
      entry = found else continue
      expect entry.month == february
      model.replay(entry.number, then, entry.head_count, entry.total)
    }
  })
}

// ## Through the page

const sewing_compared: List<Text> = [
  "January 2026 | 8 | Tk 108,400.00 | Tk 13,550.00",
  "March 2026 | 8 | Tk 112,400.00 | Tk 14,050.00",
  "No change | Up Tk 4,000.00 | Up 3.7%",
]

test "an auditor compares two answers, and the first again after a restart" with test_tabs {
  play(() => {
    enter_four_months()
    ann = new_auditor("ann")
    tab = ann.open_tab("/ask/2026-03")
    toggle_and_ask(tab, ["SEWING"])
    expect tab.has_text(css(".comparison"), "it can be refused") and history_size(ann) == 1
    expect compare_in(tab) == sewing_compared
    expect tab.texts(css(".changes dt")) == ["Head count", "Total", "Average"]
    expect tab.is_visible("January 2026 is your question 2: Sewing · All grades")

    toggle_and_ask(tab, ["SEWING", "Cutting", "Grade 2", "Grade 3"])
    expect tab.count(css(".months")) == 0
    expect compare_in(tab) == [
      "January 2026 | 3 | Tk 37,000.00 | Tk 12,333.33",
      "March 2026 | 5 | Tk 59,500.00 | Tk 11,900.00",
      "Up 2 | Up Tk 22,500.00 | Down 3.5%",
    ]

    kill()
    start([])
    later = ann.open_tab("/history")
    later.click("Open ann's question 1")
    expect compare_in(later) == sewing_compared and history_size(ann) == 4
  })
}

test "all lines includes one that has closed, and a steady group has no change" with test_tabs {
  play(() => {
    enter_four_months()
    tab = new_auditor("bob").open_tab("/ask/2026-03")
    toggle_and_ask(tab, ["Tick all lines"])
    expect compare_in(tab) == [
      "January 2026 | 18 | Tk 240,400.00 | Tk 13,355.56",
      "March 2026 | 18 | Tk 240,600.00 | Tk 13,366.67",
      "No change | Up Tk 200.00 | Up 0.1%",
    ]

    toggle_and_ask(tab, ["Ironing", "SEWING", "Grade 2", "Grade 4"])
    expect compare_in(tab) == [
      "January 2026 | 2 | Tk 27,500.00 | Tk 13,750.00",
      "March 2026 | 2 | Tk 27,500.00 | Tk 13,750.00",
      "No change | No change | No change",
    ]
  })
}

test "a new line had nobody, is passed over beside another, and is compared a month on"
    with test_tabs {
  play(() => {
    enter_four_months()
    tab = new_auditor("cy").open_tab("/ask/2026-03")
    toggle_and_ask(tab, ["Ironing"])
    expect compare_in(tab).is_empty()
    expect tab.is_visible("Nobody was in that group in January 2026.")

    toggle_and_ask(tab, ["Cutting"])
    expect compare_in(tab) == [
      "January 2026 | 6 | Tk 80,500.00 | Tk 13,416.67",
      "March 2026 | 10 | Tk 128,200.00 | Tk 12,820.00",
      "Up 4 | Up Tk 47,700.00 | Down 4.4%",
    ]

    tab.type("Month", "April 2026")
    toggle_and_ask(tab, ["Ironing"])
    expect compare_in(tab) == [
      "March 2026 | 2 | Tk 25,200.00 | Tk 12,600.00",
      "April 2026 | 2 | Tk 25,137.00 | Tk 12,568.50",
      "No change | Down Tk 63.00 | Down 0.3%",
    ]
  })
}

test "there's no button in the first month, on a refusal, or for staff" with test_tabs {
  play(() => {
    enter_four_months()
    tab = new_auditor("eve").open_tab("/ask/2026-01")
    toggle_and_ask(tab, ["Sewing"])
    expect tab.is_visible("Question 1 was answered") and not tab.is_visible(compare_button)

    tab.type("Month", "March 2026")
    toggle_and_ask(tab, ["Cutting", "Grade 3", "Grade 4"])
    expect tab.is_visible("Question 2 was refused") and not tab.is_visible(compare_button)

    _ = new_auditor("ann").send(Server.desk.ask(ticks(["SEWING"], [2, 3, 4], march)))
    staff = new_clerk().open_tab("/history")
    staff.click("Open ann (ann@example.com)'s question 1")
    expect staff.is_visible("Tk 112,400.00") and not staff.is_visible(compare_button)
  })
}

test "a refused comparison says why, and sends no earlier amount" with test_tabs {
  play(() => {
    lock_both_months()
    tab = new_auditor("ann").open_tab("/ask/2026-02")
    toggle_and_ask(tab, ["Packing"])
    expect compare_in(tab).is_empty()
    expect tab.is_visible(
      "The total for January 2026 can't be given, so there's nothing to compare."
    )
    expect tab.texts(css(".comparison .recipe b"))
      == ["Question 1", "Question 2", "one worker's pay"]
    expect tab.received_text().contains("64300") and not tab.received_text().contains("51500")
  })
}

test "a comparison whose reply is lost is shown, and recorded once" with test_tabs {
  play(() => {
    enter_four_months()
    ann = new_auditor("ann")
    tab = ann.open_tab("/ask/2026-03")
    toggle_and_ask(tab, ["SEWING"])
    tab.set_network(:lost_reply(1), only: "/_calls/comparisons/ask")
    tab.click(compare_button)
    wait(30s)
    expect tab.is_visible("Up 3.7%") and history_size(ann) == 2
  })
}

test "a report's given parts open their answers, which can be compared on a phone" with test_tabs {
  play(() => {
    enter_four_months()
    di = new_auditor("di")
    enter_all(di, [minimum(4, 12_700)])
    _ = take_report(di, march, :summary)
    tab = di.open_tab("/reports/2026-03/summary")
    tab.resize(360, 740)
    tab.click("112,400.00: SEWING")
    expect tab.is_visible("Question 7 was answered") and history_size(di) == 7
    expect compare_in(tab) == sewing_compared and not scrolls_sideways(tab)

    tab.click("Close")
    tab.click(css(".shortfalls button", text: "Grade 4"))
    expect compare_in(tab) == [
      "January 2026 | 9 | Tk 113,200.00 | Tk 12,577.78",
      "March 2026 | 11 | Tk 137,900.00 | Tk 12,536.36",
      "Up 2 | Up Tk 24,700.00 | Down 0.3%",
    ]
  })
}

test "parts that share a question are each compared as the group that they name" with test_tabs {
  play(() => {
    (ann, admin) = (new_auditor("ann"), signed_in("admin"))
    packers = [worker("P1", "Packing", 4, 12_400), worker("P2", "Packing", 4, 12_600)]
    lock_with(
      admin,
      january,
      packers + [
        worker("P3", "Packing", 3, 13_000),
        worker("P4", "Packing", 3, 13_500),
        worker("C1", "Cutting", 3, 13_600),
        worker("C2", "Cutting", 3, 13_900),
        worker("C3", "Cutting", 4, 12_500),
        worker("C4", "Cutting", 4, 13_000),
      ],
    )
    lock_with(admin, march, packers)
    expect take_report(ann, march).size == 4 and history_size(ann) == 1

    tab = ann.open_tab("/reports/2026-03/full")
    factory = ("8 | Tk 104,500.00 | Tk 13,062.50", "Down 6 | Down Tk 79,500.00 | Down 4.3%")
    for (part, (before, changes)) in [
      ("Packing", ("4 | Tk 51,500.00 | Tk 12,875.00", "Down 2 | Down Tk 26,500.00 | Down 2.9%")),
      ("Grade 4", ("4 | Tk 50,500.00 | Tk 12,625.00", "Down 2 | Down Tk 25,500.00 | Down 1.0%")),
      (
        "Packing, grade 4",
        ("2 | Tk 25,000.00 | Tk 12,500.00", "No change | No change | No change"),
      ),
      ("The factory", factory),
    ] {
      tab.click("25,000.00: {part}")
      expect tab.texts(css("dialog h2")) == [part]
      expect compare_in(tab)
        == ["January 2026 | {before}", "March 2026 | 2 | Tk 25,000.00 | Tk 12,500.00", changes]
      tab.click("Close")
    }

    expect history_size(ann) == 5
    tab.click("History")
    tab.click("Open ann's question 1")
    expect tab.is_visible("All lines · All grades · March 2026")
    shown = compare_in(tab)
    expect shown[0] == "January 2026 | {factory.0}" and shown[2] == factory.1
    expect history_size(ann) == 5
  })
}

// Gives a part's name on the page, and who it names among these workers.
fn named_by(scope: Scope, workers: [Worker]) -> (Text, List<Worker>) {
  match scope {
    :factory => ("The factory", workers)
    :grade(grade) => ("Grade {grade}", workers.filter(it => it.grade == grade))
    :line(line) => (line, workers.filter(it => it.line == line))
    :cell(line, grade) =>
      ("{line}, grade {grade}", workers.filter(it => it.line == line and it.grade == grade))
    :rest(line, grades) => (
      "The rest of {line} (grades {grades.map(it => "{it}").join(", ")})",
      workers.filter(it => it.line == line and grades.has(it.grade)),
    )
  }
}

// The earlier month has two other workers in each of the nine cells, so none of it is refused.
test "whichever lines and grades are left, each part's earlier total is its own group's" (
  cells: [GridCell; 6],
  has_one_line: Bool,
  has_one_grade: Bool,
) with test_tabs {
  set_time_limit(5m)
  later = workers_at(
    cells.map(it => some(GridCell {
      line: if has_one_line { cells[0].line } else { it.line },
      grade: if has_one_grade { cells[0].grade } else { it.grade },
    })),
    later_lines,
    13_000,
  )
  everywhere =
    List.filled_by(18, i => some(GridCell { line: OneOfThree(i / 6), grade: OneOfThree(i % 3) }))
  earlier =
    workers_at(everywhere, later_lines, 12_000).map(it => Worker { ..it, card: Card("E{it.card}") })
  expect_parts_compared(earlier, later)
}

test "the rest of a month's only line is compared with just that line's grades" with test_tabs {
  sewers = [(2, 14_000), (3, 13_000), (4, 12_000), (4, 12_500)].map(((grade, pay)) => {
    worker(Card("N{pay}"), "Sewing", Grade(grade), Pay(Taka(1) * pay))
  })

  expect_parts_compared(january_workers().filter(it => it.line != "Packing"), sewers)
}

fn expect_parts_compared(earlier: [Worker], later: [Worker]) {
  play(() => {
    (ann, admin) = (new_auditor("ann"), signed_in("admin"))
    lock_with(admin, january, earlier)
    lock_with(admin, march, later)
    findings = take_report(ann, march)
    tab = ann.open_tab("/reports/2026-03/full")
    for finding in findings {
      total = finding.total else continue
      (name, then) = named_by(finding.part.scope, earlier)
      tab.click("{shown_amount(total)}: {name}")
      expect compare_in(tab)[0]
        .starts_with("January 2026 | {then.size} | Tk {shown_amount(then.sum(it => it.pay))} | ")
      tab.click("Close")
    }
  })
}

fn shown_amount(whole: Taka) -> Text { "{(whole.units / 100).with_commas()}.00" }

test "a comparison of a large payroll fits a phone" with test_tabs {
  play(() => {
    (ann, admin) = (new_auditor("ann"), signed_in("admin"))
    for (month, pay) in [(january, Pay(4_000_000)), (march, Pay(5_000_000))] {
      lock_with(admin, month, january_workers().map(it => Worker { ..it, pay }))
    }

    _ = ann.send(Server.desk.ask(ticks(["Cutting", "Packing", "Sewing"], [2, 3, 4], march)))
    tab = ann.open_tab("/history")
    tab.resize(360, 740)
    tab.click("Open ann's question 1")
    expect compare_in(tab)[2] == "No change | Up Tk 18,000,000.00 | Up 25.0%"
    expect not scrolls_sideways(tab)
  })
}

fn scrolls_sideways(tab: BrowserTab) -> Bool {
  tab.overflows_horizontally(css("html")) or tab.overflows_horizontally(css("dialog[open]"))
}
