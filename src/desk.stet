// Where auditors ask for totals.
import calls
import time { YearMonth }
import server/backend { Tx, User }
import server/private_rows { Private }
import server/store
import ../share/headcount { Headcount }
import ../share/selection { Selection }
import ../share/too_hard { too_hard }
import ./access
import ./judging
import ./promises
import ./roles { Role }
import ./state { Question, State }

// Gives the locked months, with the latest first.
export query months(user: User, db: State) -> List<YearMonth> {
  claim if succeeds {
    every month: YearMonth { result.has(month) == promises.is_locked(db, month) }
  }

  access.check_is_auditor(user.role)
  db.payrolls.all().reversed().keys().filter(month => db.is_locked(month))
}

export query headcount(user: User, db: State, month: YearMonth) -> Headcount {
  access.check_is_auditor(user.role)
  access.headcount(db, month)
}

// The question's number in the auditor's history, and whether it was there already.
pub data Receipt { number: Int, is_repeat: Bool }

// The test and the save are one transaction, and the store runs one at a time. So of two questions
// that are sent at once, the second is tested against the first.
export mutation ask(edit db: State, edit tx: Tx, ticked: Selection) -> Receipt {
  // The receipt is for a question in their history, about just the workers that they ticked.
  claim if succeeds {
    db.questions.row((tx.user_id, result.number)) is some(saved)
      and promises.is_same_group(db.places, saved.selection, ticked)
  }

  claim if succeeds {
    result.is_repeat == ((old db).questions.row((tx.user_id, result.number)) is not none)
  }

  // A new question is answered, unless that would give someone away.
  claim if succeeds
      and not result.is_repeat
      and db.questions.row((tx.user_id, result.number)) is some(saved) {
    (saved.verdict is :answered)
      == promises.hides_everyone(db.places, db.marks, (old db).questions, tx.user_id, [
        saved.selection,
      ])
  }

  // If they've ticked anyone on a locked list, only a history that's too hard turns them away.
  claim if fails and judging.verdict never failed {
    tx.role >= Role.clerk.rank()
      or not promises.is_locked(old db, ticked.month)
      or every card: Text { not promises.is_ticked((old db).places, ticked, card) }
  }

  // privacy.stet proves that no amount changes the reply. This rules out a panic over one too.
  claim never uses private_rows.read_as except [save_total]

  access.check_is_auditor(tx.role)
  asked = tidy(db, ticked)
  if number_of(db, tx.user_id, asked) is some(number) { return Receipt { number, is_repeat: true } }

  question = consider(db, tx.user_id, asked, tx.now)
  number = db.questions.count_under(tx.user_id) + 1
  db.questions.insert((tx.user_id, number), question)
  save_total(edit db, tx.user_id, number)
  Receipt { number, is_repeat: false }
}

// This is the only part of asking that meets an amount, so no amount may make it fail or panic.
fn save_total(edit db: State, auditor_id: Str, number: Int) fails nothing {
  // None of these depends on what a row holds.
  claim never panics except [
    access.has_no_payslip,
    store.panic_too_many_rows,
    store.panic_key_has_wrong_type,
    store.panic_missing_row,
    store.panic_key_is_taken,
  ]

  total = access.add_up(db.places, db.payslips, db.questions, auditor_id, number) else return
  db.totals.insert((auditor_id, number), Private(auditor_id, total))
  prove if promises.answer(db.questions, auditor_id, number) is some(asked)
      and promises.is_locked(db, asked.month) {
    promises.is_answered_truly(db, auditor_id, number)
  }
}

// Keeps the ticked lines and grades that the month has, once each and in order.
fn tidy(db: State, ticked: Selection) -> Selection {
  claim if succeeds { promises.is_same_group(db.places, result, ticked) }

  counts = access.headcount(db, ticked.month)
  Selection {
    month: ticked.month,
    lines: counts.lines().filter(line => ticked.lines.has(line)),
    grades: counts.grades.filter(grade => ticked.grades.has(grade)),
  }
}

// Asking again can't change a verdict, since no list or earlier answer is ever taken back.
fn number_of(db: State, auditor_id: Str, asked: Selection) -> Int? {
  claim if result is some(number) { db.questions.row((auditor_id, number))?.selection == asked }

  for row in db.questions.all().under(auditor_id) {
    if row.read(it => it.selection == asked) { return row.key().1 }
  }

  none
}

fn consider(db: State, auditor_id: Str, asked: Selection, now: Moment) -> Question {
  claim if fails and promises.is_locked(db, asked.month) and judging.verdict never failed {
    every card: Text { not promises.is_ticked(db.places, asked, card) }
  }

  counts = access.headcount(db, asked.month)
  head_count = counts.count(asked)
  if head_count == 0 {
    fail calls.invalid("Nobody is in that group. Tick a line and a grade that have workers.")
  }

  Question {
    selection: asked,
    has_every_line: asked.lines == counts.lines(),
    has_every_grade: asked.grades == counts.grades,
    head_count,
    asked_at: now,
    verdict: judging.verdict(db.places, db.marks, db.questions, auditor_id, asked) catch _ {
      fail too_hard()
    },
  }
}
