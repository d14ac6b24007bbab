// A month's report. Its parts are ordinary questions, so it's read back from the auditor's history.
import fields
import time { YearMonth }
import server/backend { Tx, User }
import server/private_rows
import ../share/dues { Standing }
import ../share/headcount { Headcount }
import ../share/report_plan { Kind, Part, Plan, Ruling, Rulings }
import ../share/selection { Selection }
import ../share/too_hard { too_hard }
import ../share/wages { Taka }
import ./access
import ./desk
import ./judging
import ./promises
import ./state { Marks, Places, Questions, State }

// How far a preview has got. Nothing is saved, so the page passes this back. It has the verdict on
// each new question so far, which only holds for a history of that size.
pub data Progress { history_size: Int = 0, verdicts: List<Bool> = [] }

pub data Preview { counts: Headcount, parts: List<Part>, progress: Progress }

// Tests one more of the questions that the report would add. A caller who makes up the verdicts so
// far only misleads themselves, since the report tests each question again.
export query preview(
  user: User,
  db: State,
  month: YearMonth,
  kind: Kind,
  so_far: Progress,
) -> Preview {
  access.check_is_auditor(user.role)
  counts = access.headcount(db, month)
  preview_next(
    db.places,
    db.marks,
    db.questions,
    user.id,
    Plan(month, counts, kind),
    so_far,
  ) catch _ {
    fail too_hard()
  }
}

// None of these tables holds an amount.
fn preview_next(
  places: Places,
  marks: Marks,
  questions: Questions,
  auditor_id: Str,
  plan: Plan,
  so_far: Progress,
) -> Preview {
  history_size = questions.count_under(auditor_id)
  var progress = if so_far.history_size == history_size {
    so_far
  } else {
    Progress { history_size }
  }

  var rulings = rulings_of(questions, auditor_id), given = List<Selection>()
  for is_given in progress.verdicts {
    ticks = plan.next(rulings) else break
    rulings[ticks] = Ruling { is_given }
    if is_given { given.push(ticks) }
  }

  if plan.next(rulings) is some(ticks) {
    is_given = judging.would_be_safe(places, marks, questions, auditor_id, given + [ticks])
    rulings[ticks] = Ruling { is_given }
    progress.verdicts.push(is_given)
  }

  Preview { counts: plan.counts, parts: plan.parts(rulings), progress }
}

// Asks the report's next question, or returns false if none is left. Each is a transaction of its
// own, so other saves only wait for one, and a report that's cut short carries on where it stopped.
export mutation ask_next(edit db: State, edit tx: Tx, month: YearMonth, kind: Kind) -> Bool {
  // It asks just what `next_ticks` gives, which privacy.stet proves that no amount changes.
  claim before desk.ask(ticked: asked) {
    last next_ticks(_, (old tx).user_id, month, kind) returned some(asked)
  }

  claim after next_ticks returned some(chosen) { desk.ask(ticked: chosen) called }
  claim desk.ask.calls.size <= 1
  claim never uses private_rows.read_as except [desk.ask]

  access.check_is_auditor(tx.role)
  next = next_ticks(db, tx.user_id, month, kind)
  if next is some(ticks) and desk.ask(edit db, edit tx, ticks).is_repeat {
    panic("those ticks weren't in the history")
  }

  if not has_begun(db, tx.user_id, month, kind) { db.reports.put((tx.user_id, month), kind) }
  next is not none
}

pub fn next_ticks(db: State, auditor_id: Str, month: YearMonth, kind: Kind) -> Selection? {
  Plan(month, access.headcount(db, month), kind).next(rulings_of(db.questions, auditor_id))
}

pub data Report { counts: Headcount, findings: List<Finding> }

// Only a part that was given has a total and a standing.
pub data Finding { part: Part, total: Taka? = none, standing: Standing? = none }

// Gives the auditor's own report as far as it has got, or none if they haven't begun it.
export query read(user: User, db: State, month: YearMonth, kind: Kind) -> Report? {
  claim if succeeds and result is some(report) and promises.are_kept(db) {
    every finding in report.findings { is_true_finding(db, user.id, finding) }
  }

  access.check_is_auditor(user.role)
  counts = access.headcount(db, month)
  if not has_begun(db, user.id, month, kind) { return none }

  minimums = access.minimums(db, user)
  parts = Plan(month, counts, kind).parts(rulings_of(db.questions, user.id))
  findings = parts.map(part => {
    number = part.ruling?.number else return Finding { part }
    total = access.total(db, user, user.id, number) else return Finding { part }
    Finding { part, total, standing: Standing.of(total, part.ticks, counts, minimums) }
  })

  Report { counts, findings }
}

// A total is one from the auditor's own history, and is the pay of that part's workers.
spec fn is_true_finding(db: State, auditor_id: Text, finding: Finding) -> Bool {
  total = finding.total else return finding.standing is none
  promises.was_told(db.questions, auditor_id, finding.part.ticks)
    and promises.is_total(db.places, db.payslips, finding.part.ticks, total)
}

pub data Taken { key month: YearMonth, kind: Kind, is_finished: Bool }
pub Taken is fields.Fields

// Gives the reports that the auditor has begun, with the latest month first.
export query list(user: User, db: State) -> List<Taken> {
  access.check_is_auditor(user.role)
  rulings = rulings_of(db.questions, user.id)
  db.reports.all().under(user.id).reversed().to_list().map(((key, kind)) => Taken {
    month: key.1,
    kind,
    is_finished: Plan(key.1, access.headcount(db, key.1), kind).next(rulings) is none,
  })
}

// A full report includes the summary.
fn has_begun(db: State, auditor_id: Str, month: YearMonth, kind: Kind) -> Bool {
  db.reports.get((auditor_id, month)) is some(begun) and (begun is :full or kind is :summary)
}

fn rulings_of(questions: Questions, auditor_id: Str) -> Rulings {
  claim every ticks, ruling in result { is_saved_as(questions, auditor_id, ticks, ruling) }

  var rulings = Rulings()
  for row in questions.all().under(auditor_id) {
    invariant every ticks, ruling in rulings { is_saved_as(questions, auditor_id, ticks, ruling) }

    (ticks, is_given) = row.read(it => (copy it.selection, it.verdict is :answered))
    rulings[ticks] = Ruling { is_given, number: row.key().1 }
  }

  rulings
}

spec fn is_saved_as(
  questions: Questions,
  auditor_id: Text,
  ticks: Selection,
  ruling: Ruling,
) -> Bool {
  ruling.number is some(number)
    and questions.row((auditor_id, number)) is some(question)
    and question.selection == ticks
    and ruling.is_given == (question.verdict is :answered)
}
