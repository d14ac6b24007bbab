import calls { Seen }
import tasks
import server/scenarios { TestClient, anonymous, kill, start, stored_rows }
import ../share/report_plan { Scope }
import ../share/wages { Card, Grade, Line, Pay, Worker }
import ./account { joined, signed_in }
import ./desk { ticks }
import ./history { ask }
import ./main { play }
import ./minimums { enter_all, minimum }
import ./months { new_clerk, seen_by }
import ./wage_sheet
import ./workers { worker }

with scenarios

pub const january = YearMonth { year: 2026, month: 1 }
pub const february = YearMonth { year: 2026, month: 2 }

const january_pay: List<(Line, Grade, List<Pay>)> = [
  ("Cutting", 2, [16_000]),
  ("Cutting", 3, [13_600, 13_900]),
  ("Cutting", 4, [12_000, 12_400, 12_600]),
  ("Packing", 3, [13_000, 13_500]),
  ("Packing", 4, [12_400, 12_600]),
  ("Sewing", 2, [14_500, 15_000]),
  ("Sewing", 3, [13_700, 14_000]),
  ("Sewing", 4, [12_500, 12_700, 12_900, 13_100]),
]

fn january_workers() -> List<Worker> {
  january_pay.flat_map(((line, grade, pays)) => {
    List.filled_by(pays.size, i => worker(Card("{line}-{grade}-{i}"), line, grade, pays[i]))
  })
}

fn february_workers() -> List<Worker> { january_workers() + [worker("NEW", "Packing", 4, 12_800)] }

fn import_list(clerk: TestClient, month: YearMonth, workers: [Worker]) {
  lines = workers.map(it => "{it.card},{it.name},{it.line},{it.grade},{it.pay}")
  clerk.send(Server.months.start(month, none))
  _ = clerk.send(Server.wage_sheet.add(month, "card,name,line,grade,pay\n{lines.join("\n")}"))
}

fn lock_list(clerk: TestClient, month: YearMonth, workers: [Worker]) {
  import_list(clerk, month, workers)
  clerk.send(Server.months.lock(seen_by(clerk, month)))
}

pub fn lock_both_months() {
  admin = signed_in("admin")
  lock_list(admin, january, january_workers())
  lock_list(admin, february, february_workers())
}

fn findings_of(auditor: TestClient, month: YearMonth, kind: Kind = :full) -> List<Finding> {
  auditor.send(Server.reports.read(month, kind))?.findings else panic("it has been begun")
}

pub fn take_report(auditor: TestClient, month: YearMonth, kind: Kind = :full) -> List<Finding> {
  while auditor.send(Server.reports.ask_next(month, kind)) {}
  findings_of(auditor, month, kind)
}

fn name_of(part: Part) -> Text {
  match part.scope {
    :factory => "factory"
    :grade(grade) => "grade {grade}"
    :line(line) => line
    :cell(line, grade) => "{line} {grade}"
    :rest(line, grades) => "rest of {line} {grades.map(it => "{it}").join("+")}"
  }
}

// Gives each part's question number, name, head count and total.
fn told(findings: [Finding]) -> List<Text> {
  findings.map(it => {
    number = it.part.ruling?.number else return "{name_of(it.part)} untested"
    "{number}. {name_of(it.part)} ({it.part.head_count}) {it.total.map(sum => "{sum}") else "refused"}"
  })
}

fn refused(parts: [Part]) -> List<Text> {
  parts.filter(part => part.ruling?.is_given == false).map(part => name_of(part))
}

fn shortfalls(findings: [Finding]) -> List<Text> {
  findings.filter_map(it => it.standing?.shortfall().map(short => "{name_of(it.part)} by {short}"))
}

fn history_size(user: TestClient) -> Int { user.send(Server.history.list()).size }

const january_report: List<Text> = [
  "1. factory (18) 240400.00",
  "2. grade 2 (3) 45500.00",
  "3. grade 3 (6) 81700.00",
  "4. grade 4 (9) 113200.00",
  "5. Cutting (6) 80500.00",
  "6. Packing (4) 51500.00",
  "7. Sewing (8) 108400.00",
  "8. Sewing 4 (4) 51200.00",
  "9. Cutting 4 (3) 37000.00",
  "10. Cutting 3 (2) refused",
  "11. Packing 3 (2) 26500.00",
  "12. Packing 4 (2) 25000.00",
  "13. Sewing 2 (2) refused",
  "14. Sewing 3 (2) refused",
  "15. Cutting 2 (1) refused",
  "16. rest of Cutting 2+3 (3) 43500.00",
  "17. rest of Sewing 2+3 (4) 57200.00",
]

const january_refusals: List<Text> = ["Cutting 3", "Sewing 2", "Sewing 3", "Cutting 2"]

test "a full report adds to a summary, adds nothing the second time, and outlasts a restart" {
  play(() => {
    lock_both_months()
    ann = joined("ann")
    expect told(take_report(ann, january, :summary)) == january_report[..7]
    expect ann.send(Server.reports.read(january, :full)) is none and history_size(ann) == 7
    for _ in 0..2 { expect told(take_report(ann, january)) == january_report }
    expect told(take_report(ann, january, :summary)) == january_report[..7]

    kill()
    start([])
    expect told(findings_of(ann, january)) == january_report
    expect history_size(ann) == 17 and history_size(signed_in("admin")) == 17
    expect ann.send(Server.reports.list())
      == [Taken { month: january, kind: :full, is_finished: true }]

    bob = joined("bob")
    expect bob.send(Server.reports.read(january, :full)) is none
    expect bob.send(Server.reports.list()).is_empty()
  })
}

test "a report is set against the current minimums for its month" {
  play(() => {
    lock_both_months()
    ann = joined("ann")
    _ = take_report(ann, january)
    enter_all(ann, [minimum(3, 13_550), minimum(4, 12_500)])
    first = findings_of(ann, january)
    expect shortfalls(first) == ["Packing by 600.00", "Cutting 4 by 500.00", "Packing 3 by 600.00"]
    expect first[5].standing == :short(52_100, 600) and first[11].standing == :reached(25_000)
    expect first.filter(it => it.standing == :unjudged([2])).map(it => name_of(it.part))
      == ["factory", "grade 2", "Cutting", "Sewing", "rest of Cutting 2+3", "rest of Sewing 2+3"]

    enter_all(ann, [minimum(2, 14_273)])
    judged = findings_of(ann, january)
    expect judged[0].standing == :reached(236_619) and judged[15].standing == :reached(41_373)

    enter_all(ann, [minimum(4, 13_000, february)])
    next = take_report(ann, february)
    expect next.map(it => it.part.ruling?.number else 0) == List.filled_by(17, i => 18 + i)
    expect refused(next.map(it => it.part)).sorted()
      == (january_refusals + ["factory", "grade 4", "Packing", "Packing 4"]).sorted()
    expect shortfalls(next) == ["Sewing 4 by 800.00", "Cutting 4 by 2000.00", "Packing 3 by 600.00"]
    expect next.all(it => (it.standing is none) == (it.total is none))
    expect findings_of(ann, january) == judged

    ann.send(Server.minimums.remove(Seen.of(minimum(4, 13_000, february))))
    expect shortfalls(findings_of(ann, february)) == ["Cutting 4 by 500.00", "Packing 3 by 600.00"]
  })
}

test "an earlier question keeps its number in a report, and changes what the report gives" {
  play(() => {
    lock_both_months()
    bob = joined("bob")
    expect ask(bob, ticks(["Cutting"], [3], january)).entry.total == 27_500
    expect told(take_report(bob, january))[7..] == [
      "9. Sewing 4 (4) 51200.00",
      "10. Cutting 4 (3) refused",
      "1. Cutting 3 (2) 27500.00",
      "11. Packing 3 (2) refused",
      "12. Packing 4 (2) refused",
      "13. Sewing 2 (2) refused",
      "14. Sewing 3 (2) refused",
      "15. Cutting 2 (1) refused",
      "16. rest of Cutting 2+4 (4) 53000.00",
      "17. rest of Sewing 2+3 (4) 57200.00",
    ]
    expect history_size(bob) == 17
  })
}

test "parts that have the same ticks share a question" {
  play(() => {
    ann = joined("ann")
    lock_list(new_clerk(), january, january_workers().filter(it => it.line == "Packing"))
    expect told(take_report(ann, january)) == [
      "1. factory (4) 51500.00",
      "2. grade 3 (2) 26500.00",
      "3. grade 4 (2) 25000.00",
      "1. Packing (4) 51500.00",
      "2. Packing 3 (2) 26500.00",
      "3. Packing 4 (2) 25000.00",
    ]
  })
}

test "only an auditor takes or reads a report, and only of a locked list" {
  play(() => {
    (ann, rina) = (joined("ann"), new_clerk())
    lock_list(rina, january, january_workers())
    import_list(rina, february, february_workers())
    for (user, month, status) in [
      (rina, january, 403),
      (anonymous(), january, 401),
      (ann, february, 404),
    ] {
      expect user.post_call(Server.reports.ask_next(month, :full)).status() == status
      expect user.post_call(Server.reports.read(month, :full)).status() == status
    }

    expect stored_rows("questions").is_empty() and stored_rows("reports").is_empty()
  })
}

test "a report that's cut short is unfinished, and carries on" {
  asked = each(1, 7, 14, 15, 16)
  play(() => {
    lock_both_months()
    ann = joined("ann")
    for _ in 0..asked { _ = ann.send(Server.reports.ask_next(january, :full)) }
    kill()
    start([])
    so_far = told(findings_of(ann, january))
    expect so_far[..asked] == january_report[..asked]
      and so_far.size == if asked < 15 { 15 } else { 17 }
    expect so_far[asked..].all(line => line.ends_with("untested"))
    expect not ann.send(Server.reports.list())[0].is_finished
    expect told(take_report(ann, january)) == january_report and history_size(ann) == 17
  })
}

test "whatever fails as a report is taken, taking it again ends with just its 17 questions" {
  set_time_limit(5m)
  play(() => {
    lock_list(signed_in("admin"), january, january_workers())
    ann = joined("ann")
    for _ in 0..13 { _ = ann.send(Server.reports.ask_next(january, :full)) }

    // These are the last two cells and a rest, from two tabs at once.
    _ = simulate(() => tasks.map_index(2, tab => {
      for _ in tab..2 { _ = ann.post_call(Server.reports.ask_next(january, :full)) }
    }))

    expect told(take_report(ann, january)) == january_report and history_size(ann) == 17
  })
}
