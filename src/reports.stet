// A month's report. Its parts are ordinary questions, so it's read back from the auditor's history.
import time { YearMonth }
import server/backend { Tx, User }
import ../share/dues { Standing }
import ../share/headcount { Headcount }
import ../share/report_plan { Kind, Part, Plan, Ruling, Rulings }
import ../share/wages { Taka }
import ./access
import ./desk
import ./state { Questions, State }

// Asks the report's next question, or returns false if none is left. Each is a transaction of its
// own, so other saves only wait for one, and a report that's cut short carries on where it stopped.
export mutation ask_next(edit db: State, edit tx: Tx, month: YearMonth, kind: Kind) -> Bool {
  access.check_is_auditor(tx.role)
  plan = Plan(month, access.headcount(db, month), kind)
  if not has_begun(db, tx.user_id, month, kind) { db.reports.put((tx.user_id, month), kind) }
  ticks = plan.next(rulings_of(db.questions, tx.user_id)) else return false
  if desk.ask(edit db, edit tx, ticks).is_repeat { panic("those ticks weren't in the history") }
  true
}

pub data Report { counts: Headcount, findings: List<Finding> }

// Only a part that was given has a total and a standing.
pub data Finding { part: Part, total: Taka? = none, standing: Standing? = none }

// Gives the auditor's own report as far as it has got, or none if they haven't begun it.
export query read(user: User, db: State, month: YearMonth, kind: Kind) -> Report? {
  access.check_is_auditor(user.role)
  counts = access.headcount(db, month)
  if not has_begun(db, user.id, month, kind) { return none }

  minimums = access.minimums(db, user)
  parts = Plan(month, counts, kind).parts(rulings_of(db.questions, user.id))
  findings = parts.map(part => {
    number = part.ruling?.number else return Finding { part }
    total = access.total(db, user, user.id, number) else return Finding { part }
    Finding { part, total, standing: Standing.of(total, part.ticks, counts, minimums) }
  })

  Report { counts, findings }
}

pub data Taken { key month: YearMonth, kind: Kind, is_finished: Bool }

// Gives the reports that the auditor has begun, with the latest month first.
export query list(user: User, db: State) -> List<Taken> {
  access.check_is_auditor(user.role)
  rulings = rulings_of(db.questions, user.id)
  db.reports.all().under(user.id).reversed().to_list().map(((key, kind)) => Taken {
    month: key.1,
    kind,
    is_finished: Plan(key.1, access.headcount(db, key.1), kind).next(rulings) is none,
  })
}

// A full report includes the summary.
fn has_begun(db: State, auditor_id: Str, month: YearMonth, kind: Kind) -> Bool {
  db.reports.get((auditor_id, month)) is some(begun) and (begun is :full or kind is :summary)
}

fn rulings_of(questions: Questions, auditor_id: Str) -> Rulings {
  var rulings = Rulings()
  for row in questions.all().under(auditor_id) {
    question = row.value()
    rulings[question.selection] = Ruling {
      is_given: question.verdict is :answered,
      number: row.key().1,
    }
  }

  rulings
}
