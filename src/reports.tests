import calls { Seen }
import tasks
import test_server
import test_tabs { BrowserTab, css }
import server/backend
import server/scenarios { TestClient, anonymous, becomes_true, kill, start, stored_rows, wait }
import ../share/wages { Grade, Line, Worker }
import ./main { play }
import ./minimums
import ./testing/factories { february, february_workers, january, january_workers, minimum, ticks }
import ./testing/model { GridCell, ModelHistory, model_grades, workers_at }
import ./testing/saved_rows { tangled_desk, tx_of }
import ./testing/scenes {
  ask_for, downloaded, enter_all, findings_of, history_size, lock_both_months, lock_with,
  new_auditor, new_clerk, rows, signed_in, start_with, take_report,
}

with scenarios

fn preview_of(auditor: TestClient, month: YearMonth, kind: Kind = :full) -> List<Part> {
  var so_far = Progress {}
  loop {
    Preview { parts, progress, .. } = auditor.send(Server.reports.preview(month, kind, so_far))
    if parts.all(part => part.ruling is not none) { return parts }
    so_far = progress
  }
}

fn name_of(part: Part) -> Text {
  match part.scope {
    :factory => "factory"
    :grade(grade) => "grade {grade}"
    :line(line) => line
    :cell(line, grade) => "{line} {grade}"
    :rest(line, grades) => "rest of {line} {grades.map(it => "{it}").join("+")}"
  }
}

// Gives each part's question number, name, head count and total.
fn told(findings: [Finding]) -> List<Text> {
  findings.map(it => {
    number = it.part.ruling?.number else return "{name_of(it.part)} untested"
    "{number}. {name_of(it.part)} ({it.part.head_count}) {it.total.map(sum => "{sum}") else "refused"}"
  })
}

fn refused(parts: [Part]) -> List<Text> {
  parts.filter(part => part.ruling?.is_given == false).map(part => name_of(part))
}

fn shortfalls(findings: [Finding]) -> List<Text> {
  findings.filter_map(it => it.standing?.shortfall().map(short => "{name_of(it.part)} by {short}"))
}

const january_report: List<Text> = [
  "1. factory (18) 240400.00",
  "2. grade 2 (3) 45500.00",
  "3. grade 3 (6) 81700.00",
  "4. grade 4 (9) 113200.00",
  "5. Cutting (6) 80500.00",
  "6. Packing (4) 51500.00",
  "7. Sewing (8) 108400.00",
  "8. Sewing 4 (4) 51200.00",
  "9. Cutting 4 (3) 37000.00",
  "10. Cutting 3 (2) refused",
  "11. Packing 3 (2) 26500.00",
  "12. Packing 4 (2) 25000.00",
  "13. Sewing 2 (2) refused",
  "14. Sewing 3 (2) refused",
  "15. Cutting 2 (1) refused",
  "16. rest of Cutting 2+3 (3) 43500.00",
  "17. rest of Sewing 2+3 (4) 57200.00",
]

const january_refusals: List<Text> = ["Cutting 3", "Sewing 2", "Sewing 3", "Cutting 2"]

test "a full report adds to a summary, adds nothing the second time, and outlasts a restart" {
  play(() => {
    lock_both_months()
    ann = new_auditor("ann")
    expect told(take_report(ann, january, :summary)) == january_report[..7]
    expect ann.send(Server.reports.read(january, :full)) is none and history_size(ann) == 7
    for _ in 0..2 { expect told(take_report(ann, january)) == january_report }
    expect told(take_report(ann, january, :summary)) == january_report[..7]

    kill()
    start([])
    expect told(findings_of(ann, january)) == january_report
    expect history_size(ann) == 17 and history_size(signed_in("admin")) == 17
    expect ann.send(Server.reports.list())
      == [Taken { month: january, kind: :full, is_finished: true }]

    bob = new_auditor("bob")
    expect bob.send(Server.reports.read(january, :full)) is none
    expect bob.send(Server.reports.list()).is_empty()
  })
}

test "a report is set against the current minimums for its month" {
  play(() => {
    lock_both_months()
    ann = new_auditor("ann")
    _ = take_report(ann, january)
    enter_all(ann, [minimum(3, 13_550), minimum(4, 12_500)])
    first = findings_of(ann, january)
    expect shortfalls(first) == ["Packing by 600.00", "Cutting 4 by 500.00", "Packing 3 by 600.00"]
    expect first[5].standing == :short(52_100, 600) and first[11].standing == :reached(25_000)
    expect first.filter(it => it.standing == :unjudged([2])).map(it => name_of(it.part))
      == ["factory", "grade 2", "Cutting", "Sewing", "rest of Cutting 2+3", "rest of Sewing 2+3"]

    enter_all(ann, [minimum(2, 14_273)])
    judged = findings_of(ann, january)
    expect judged[0].standing == :reached(236_619) and judged[15].standing == :reached(41_373)

    enter_all(ann, [minimum(4, 13_000, february)])
    next = take_report(ann, february)
    expect next.map(it => it.part.ruling?.number else 0) == List.filled_by(17, i => 18 + i)
    expect refused(next.map(it => it.part)).sorted()
      == (january_refusals + ["factory", "grade 4", "Packing", "Packing 4"]).sorted()
    expect shortfalls(next) == ["Sewing 4 by 800.00", "Cutting 4 by 2000.00", "Packing 3 by 600.00"]
    expect next.all(it => (it.standing is none) == (it.total is none))
    expect findings_of(ann, january) == judged

    ann.send(Server.minimums.remove(Seen.of(minimum(4, 13_000, february))))
    expect shortfalls(findings_of(ann, february)) == ["Cutting 4 by 500.00", "Packing 3 by 600.00"]
  })
}

test "an earlier question keeps its number in a report, and changes what the report gives" {
  play(() => {
    lock_both_months()
    bob = new_auditor("bob")
    expect refused(preview_of(bob, january)) == january_refusals
    expect ask_for(bob, ticks(["Cutting"], [3], january)).entry.total == 27_500
    expect told(take_report(bob, january))[7..] == [
      "9. Sewing 4 (4) 51200.00",
      "10. Cutting 4 (3) refused",
      "1. Cutting 3 (2) 27500.00",
      "11. Packing 3 (2) refused",
      "12. Packing 4 (2) refused",
      "13. Sewing 2 (2) refused",
      "14. Sewing 3 (2) refused",
      "15. Cutting 2 (1) refused",
      "16. rest of Cutting 2+4 (4) 53000.00",
      "17. rest of Sewing 2+3 (4) 57200.00",
    ]
    expect history_size(bob) == 17
  })
}

test "parts that have the same ticks share a question" {
  play(() => {
    ann = new_auditor("ann")
    lock_with(new_clerk(), january, january_workers().filter(it => it.line == "Packing"))
    expect told(take_report(ann, january)) == [
      "1. factory (4) 51500.00",
      "2. grade 3 (2) 26500.00",
      "3. grade 4 (2) 25000.00",
      "1. Packing (4) 51500.00",
      "2. Packing 3 (2) 26500.00",
      "3. Packing 4 (2) 25000.00",
    ]
  })
}

test "only an auditor previews, takes or reads a report, and only of a locked list" {
  play(() => {
    (ann, rina) = (new_auditor("ann"), new_clerk())
    lock_with(rina, january, january_workers())
    start_with(rina, february, february_workers())
    for (user, month, status) in [
      (rina, january, 403),
      (anonymous(), january, 401),
      (ann, february, 404),
    ] {
      expect user.post_call(Server.reports.ask_next(month, :full)).status() == status
      expect user.post_call(Server.reports.preview(month, :full, Progress {})).status() == status
      expect user.post_call(Server.reports.read(month, :full)).status() == status
    }

    expect stored_rows("questions").is_empty() and stored_rows("reports").is_empty()
  })
}

test "a preview saves nothing, and rules out nothing" {
  play(() => {
    lock_both_months()
    cy = new_auditor("cy")
    parts = preview_of(cy, january)
    expect parts.size == 17 and refused(parts) == january_refusals
    expect ["questions", "totals", "reports"].all(table => stored_rows(table).is_empty())

    summary = take_report(cy, february, :summary)
    expect summary.size == 7 and summary.all(it => it.total is not none)
    expect summary[0].total == 253_200
  })
}

test "a preview starts over if a question is asked while it runs" {
  play(() => {
    lock_both_months()
    bob = new_auditor("bob")
    first = bob.send(Server.reports.preview(january, :full, Progress {}))
    expect first.progress.verdicts == [true]

    _ = take_report(bob, february, :summary)
    expect bob.send(Server.reports.preview(january, :full, first.progress)).progress.verdicts
      == [false]
  })
}

test "a report that's cut short is unfinished, and carries on" {
  asked = each(1, 7, 14, 15, 16)
  play(() => {
    lock_both_months()
    ann = new_auditor("ann")
    for _ in 0..asked { _ = ann.send(Server.reports.ask_next(january, :full)) }
    kill()
    start([])
    so_far = told(findings_of(ann, january))
    expect so_far[..asked] == january_report[..asked]
      and so_far.size == if asked < 15 { 15 } else { 17 }
    expect so_far[asked..].all(line => line.ends_with("untested"))
    expect not ann.send(Server.reports.list())[0].is_finished
    expect told(take_report(ann, january)) == january_report and history_size(ann) == 17
  })
}

test "a question that's too hard to test stops a preview and a report, and isn't refused" {
  set_time_limit(5m)
  var db = tangled_desk(), tx = tx_of("ann")
  ann = backend.fake_user("ann")
  expect preview(ann, db, january, :summary, Progress {}) fails e and "{e}" == "{too_hard()}"
  expect ask_next(edit db, edit tx, january, :summary) fails e and "{e}" == "{too_hard()}"
  expect db.questions.size() == 300 and db.totals.size() == 0
}

test "whatever fails as a report is taken, taking it again ends with just its 17 questions" {
  set_time_limit(5m)
  play(() => {
    lock_with(signed_in("admin"), january, january_workers())
    ann = new_auditor("ann")
    for _ in 0..13 { _ = ann.send(Server.reports.ask_next(january, :full)) }

    // These are the last two cells and a rest, from two tabs at once.
    _ = simulate(() => tasks.map_index(2, tab => {
      for _ in tab..2 { _ = ann.post_call(Server.reports.ask_next(january, :full)) }
    }))

    expect told(take_report(ann, january)) == january_report and history_size(ann) == 17
  })
}

// Each auditor's verdicts are replayed on the model, in the order of their numbers.
fn expect_right_verdicts(findings: [Finding], lists: Map<YearMonth, List<Worker>>) {
  var model = ModelHistory {}
  for Finding { part, total, .. } in findings.sorted_by(it => it.part.ruling?.number else 0) {
    Selection { month, lines, grades } = part.ticks
    members = lists[month].filter(it => lines.has(it.line) and grades.has(it.grade))
    number = part.ruling?.number else panic("it has been asked")
    model.replay(number, members, part.head_count, total)
  }
}

test "two months' reports that are taken at once have the right verdicts for their order" {
  set_time_limit(5m)
  (lead, is_february_first) = (each(0, 1, 4, 9), each(false, true))
  play(() => {
    lock_both_months()
    (ann, months) = (
      new_auditor("ann"),
      if is_february_first { [february, january] } else { [january, february] },
    )
    for _ in 0..lead { _ = ann.send(Server.reports.ask_next(months[0], :full)) }
    reports = tasks.map_index(2, i => take_report(ann, months[i]))
    expect (reports[0][0].total is none) != (reports[1][0].total is none)

    findings = reports[0] + reports[1]
    numbers = findings.map(it => it.part.ruling?.number else 0)
    expect numbers.sorted() == List.filled_by(history_size(ann), i => i + 1)
    expect_right_verdicts(findings, lists_of(january_workers(), february_workers()))
  })
}

fn lists_of(first: List<Worker>, second: List<Worker>) -> Map<YearMonth, List<Worker>> {
  var lists = Map<YearMonth, List<Worker>>()
  (lists[january], lists[february]) = (first, second)
  lists
}

// ## Against a plain model

// "Line 10" comes after "Line 9" in the grid.
const model_lines: List<Line> = ["Line 2", "Line 9", "Line 10"]

// NOTES.md's order, given the parts that were refused.
fn model_order(workers: [Worker], refusals: [Text]) -> List<Text> {
  lines = model_lines.filter(line => workers.any(it => it.line == line))
  grades = model_grades.filter(grade => workers.any(it => it.grade == grade))
  var names: List<Text> = ["factory"]
  for grade in grades { names.push("grade {grade}") }
  for line in lines { names.push(line) }
  for size in reverse 1..=workers.size {
    for line in lines {
      for grade in grades {
        if workers.count(it => it.line == line and it.grade == grade) == size {
          names.push("{line} {grade}")
        }
      }
    }
  }

  for line in lines {
    cells = grades.filter(grade => names.has("{line} {grade}"))
    left = cells.filter(grade => refusals.has("{line} {grade}"))
    if not refusals.has(line) and 0 < left.size < cells.size {
      names.push("rest of {line} {left.map(it => "{it}").join("+")}")
    }
  }

  names
}

test "in any factory, a report matches its preview and a plain model" (
  cells: [GridCell; 16],
  moved_to: GridCell,
  newcomers: [GridCell?; 2],
) {
  set_time_limit(5m)
  earlier = cells.map(it => some(it))
  later = [some(moved_to)] + earlier[1..] + newcomers
  lists = lists_of(workers_at(earlier, model_lines, 12_000), workers_at(later, model_lines, 12_000))
  play(() => {
    (ann, admin) = (new_auditor("ann"), signed_in("admin"))
    var all = List<Finding>()
    for month, workers in lists {
      lock_with(admin, month, workers)
      previewed = preview_of(ann, month)
      findings = take_report(ann, month)
      expect previewed.map(part => (name_of(part), part.head_count, part.ruling?.is_given))
        == findings.map(it => (name_of(it.part), it.part.head_count, some(it.total is not none)))
      expect previewed.map(part => name_of(part)) == model_order(workers, refused(previewed))
      all.append(findings)
    }

    expect_right_verdicts(all, lists)
  })
}

// ## Through the page

fn open_preview(tab: BrowserTab, month: Str, kind: Str) {
  tab.click("Reports")
  tab.type(css("select[name=month]"), month)
  tab.type(css("select[name=kind]"), kind)
  tab.click("Preview")
  expect becomes_true(10s, () => tab.has_text(css("main"), "would be given"))
}

fn go_on(tab: BrowserTab, button: Str = "Take the report") {
  tab.click(button)
  expect becomes_true(2m, () => tab.count(css("progress")) == 0)
}

// What the grid's nth line shows, from left to right. With 0, it's the totals along the bottom.
fn grid_row(tab: BrowserTab, nth: Int) -> List<Text> {
  row: Text = if nth == 0 { ".report tfoot tr" } else { ".report tbody tr:nth-child({nth})" }
  List.filled_by(tab.count(css("{row} td")), i => {
    tab.texts(css("{row} td:nth-of-type({i + 1}) > :not(.grades)")).join(" / ")
  })
}

test "an auditor previews a full report with no amounts, and takes a summary instead"
    with test_tabs {
  play(() => {
    lock_both_months()
    tab = new_auditor("ann").open_tab("/")
    open_preview(tab, "January 2026", "Full report")
    expect tab.is_visible("Of this report's 17 parts, 13 would be given and 4 refused.")
    expect grid_row(tab, 1) == [
      "1 worker / Would be refused",
      "2 workers / Would be refused",
      "3 workers / Would be given",
      "3 workers / Would be given",
      "6 workers / Would be given",
    ]
    expect ["240400", "240,400", "51200", "43500"].all(sum => not tab.received_text().contains(sum))
    expect history_size(signed_in("admin")) == 0

    tab.click("Don't go on")
    expect tab.is_visible("You haven't taken a report yet.")
    open_preview(tab, "January 2026", "Summary")
    go_on(tab)
    expect tab.texts(css(".report .sum")) == [
      "80,500.00", "51,500.00", "108,400.00", "45,500.00", "81,700.00", "113,200.00", "240,400.00",
    ]
    expect tab.texts(css(".report tbody tr:nth-child(2) .unasked"))
      == ["–", "2 workers", "2 workers"]
    expect tab.count(css(".unfinished")) == 0 and history_size(signed_in("admin")) == 7
  })
}

test "an auditor takes a full report, reads its shortfalls, and reopens and downloads it"
    with test_tabs {
  play(() => {
    lock_both_months()
    ann = new_auditor("ann")
    enter_all(ann, [minimum(3, 13_550), minimum(4, 12_500)])
    tab = ann.open_tab("/")
    open_preview(tab, "January 2026", "Full report")
    go_on(tab)
    expect tab.texts(css(".shortfalls li small")) == [
      "4 workers, paid Tk 51,500.00 of Tk 52,100.00 due",
      "2 workers, paid Tk 26,500.00 of Tk 27,100.00 due",
      "3 workers, paid Tk 37,000.00 of Tk 37,500.00 due",
    ]
    expect tab.texts(css(".shortfalls b"))
      == ["Short by Tk 600.00", "Short by Tk 600.00", "Short by Tk 500.00"]
    expect tab.has_text(css(".shortfalls li:nth-child(2)"), "Packing, grade 3")
    expect tab.has_text(
      css(".unjudged"),
      "6 totals aren't judged, since you have no minimum for grade 2",
    )
    expect tab.is_visible("A group that reaches its due may still have underpaid workers.")

    expect tab.texts(css(".report thead th"))
      == ["Line", "Grade 2", "Grade 3", "Grade 4", "Rest", "All grades"]
    expect grid_row(tab, 1) == [
      "1 worker / Refused",
      "2 workers / Refused",
      "3 workers / 37,000.00 / Average 12,333.33 / Due 37,500.00 / Short by 500.00",
      "3 workers / 43,500.00 / Average 14,500.00 / Not judged: no minimum for grade 2",
      "6 workers / 80,500.00 / Average 13,416.67 / Not judged: no minimum for grade 2",
    ]
    expect grid_row(tab, 2)[2] == "2 workers / 25,000.00 / Average 12,500.00 / Due 25,000.00"
    expect grid_row(tab, 0)[2] == "9 workers / 113,200.00 / Average 12,577.78 / Due 112,500.00"

    tab.click("Refused: Cutting, grade 3")
    expect tab.is_visible("Question 10 was refused")
    expect tab.texts(css(".recipe b")).sorted()
      == ["Question 10", "Question 5", "Question 9", "one worker's pay"]

    kill()
    start([])
    later = ann.open_tab("/reports")
    expect rows(later) == ["January 2026 | Full report | Finished"]
    later.click(css("a", text: "January 2026"))
    sheet = downloaded(later)
    expect sheet.size == 17 and history_size(ann) == 17
    expect [0, 5, 9, 11, 15].map(i => sheet[i]) == [
      "1|January 2026|All lines|All grades|18|Answered|240400.00|13355.56|No minimum for grade 2|",
      "6|January 2026|Packing|All grades|4|Answered|51500.00|12875.00|52100.00|600.00",
      "10|January 2026|Cutting|Grade 3|2|Refused||||",
      "12|January 2026|Packing|Grade 4|2|Answered|25000.00|12500.00|25000.00|",
      "16|January 2026|Cutting|Grades 2, 3|3|Answered|43500.00|14500.00|No minimum for grade 2|",
    ]
  })
}

test "a report lists its largest shortfall first, and fits a phone" with test_tabs {
  play(() => {
    lock_both_months()
    ann = new_auditor("ann")
    enter_all(ann, [minimum(3, 13_550), minimum(4, 13_000, february)])
    for month in [january, february] { _ = take_report(ann, month) }
    tab = ann.open_tab("/reports/2026-02/full")
    expect tab.texts(css(".shortfalls b"))
      == ["Short by Tk 2,000.00", "Short by Tk 800.00", "Short by Tk 600.00"]

    tab.resize(360, 740)
    expect not tab.overflows_horizontally(css("html"))
      and not tab.overflows_horizontally(css(".report"))
  })
}

test "a preview that's cut short has to be finished before the report is taken" with test_tabs {
  play(() => {
    lock_both_months()
    tab = new_auditor("ann").open_tab("/reports")
    tab.set_network(:lost_request(test_server.every_time), only: "/_calls/reports/preview")
    tab.click("Preview")
    wait(1m)
    expect tab.has_text(css(".preview"), "This preview is unfinished.")
    expect tab.is_disabled("Take the report")

    tab.set_network(:ok)
    tab.click("Finish the preview")
    expect becomes_true(10s, () => tab.is_enabled("Take the report"))
  })
}

test "a report whose reply is lost ends with just its 17 questions" with test_tabs {
  play(() => {
    lock_both_months()
    ann = new_auditor("ann")
    tab = ann.open_tab("/")
    open_preview(tab, "January 2026", "Full report")
    tab.set_network(:lost_reply(2), only: "/_calls/reports/ask_next")
    go_on(tab)
    expect tab.count(css(".unfinished")) == 0
    expect told(findings_of(ann, january)) == january_report and history_size(ann) == 17
  })
}

test "an unfinished report says so, shows no untested part as refused, and carries on"
    with test_tabs {
  play(() => {
    lock_both_months()
    ann = new_auditor("ann")
    for _ in 0..9 { _ = ann.send(Server.reports.ask_next(january, :full)) }
    tab = ann.open_tab("/reports")
    expect rows(tab) == ["January 2026 | Full report | Unfinished"]
    tab.click(css("a", text: "January 2026"))
    expect tab.is_visible("This report is unfinished. Whatever you were told is in your history.")
    expect grid_row(tab, 1)[..2] == ["1 worker / Not asked yet", "2 workers / Not asked yet"]
    expect downloaded(tab)[9] == "|January 2026|Cutting|Grade 3|2|Not asked||||"

    kill()
    tab.click("Carry on")
    expect tab.is_visible("Asking: 9 of 15 parts")
    wait(2m)
    start([])
    wait(1m)
    expect tab.has_text(css(".unfinished"), "This report is unfinished.")
    expect tab.count(css(".report .refused")) == 0

    tab.click("Preview what's left")
    expect becomes_true(10s, () => tab.has_text(css("main"), "13 would be given and 4 refused"))
    expect grid_row(tab, 1)[2] == "3 workers / Would be given / Asked before, as No. 9"
    go_on(tab)
    expect tab.count(css(".unfinished")) == 0 and tab.count(css(".report .refused")) == 4
    expect told(findings_of(ann, january)) == january_report and history_size(ann) == 17
  })
}
