// The questions that have been asked. Auditors see their own, and staff see everyone's.
import big { Integer }
import fields
import time { YearMonth }
import server/backend { User }
import ../share/dues { Standing }
import ../share/wages { Taka }
import ./access
import ./account
import ./promises
import ./roles { Role }
import ./state { State }

pub data Entry {
  auditor_id: Text,
  auditor: Text,
  number: Int,
  asked_at: Moment,
  month: YearMonth,
  lines: Text,
  grades: Text,
  head_count: Int,
  total: Taka?,  // none if it was refused
}

pub Entry is fields.Fields

// If the question was refused, adding up these terms would have left one worker's pay, or a
// multiple of it. If it was answered, its auditor gets a standing, and can compare it if an earlier
// month is locked. Staff get neither.
pub data Details { entry: Entry, terms: List<ShownStep>, standing: Standing?, can_compare: Bool }

// One of a refusal's steps, with the question whose total it counts.
pub data ShownStep { times: Integer, entry: Entry }

// Gives the newest first.
export query list(user: User, db: State) -> List<Entry> {
  claim if succeeds {
    every entry in result { is_fit_to_show(db, user, entry) }
  }

  // Nothing is left out.
  claim every key: (Text, Int) {
    if db.questions.row(key) is not none and may_read(user, key.0) {
      succeeds and any entry in result { entry.auditor_id == key.0 and entry.number == key.1 }
    }
  }

  var entries = access.question_keys(db, user).map(key => find(db, user, key.0, key.1))
  entries.sort_by(entry => (entry.asked_at, entry.number))
  entries.reversed()
}

export query details(user: User, db: State, auditor_id: Text, number: Int) -> Details {
  claim if succeeds {
    result.entry.auditor_id == auditor_id and result.entry.number == number
  }

  claim if succeeds {
    is_fit_to_show(db, user, result.entry)
      and every term in result.terms { is_fit_to_show(db, user, term.entry) }
  }

  question = access.question(db, user, auditor_id, number)
  steps = match question.verdict {
    :answered => []
    :refused(steps) => steps
  }

  terms = steps.map(step => ShownStep {
    times: step.times,
    entry: find(db, user, auditor_id, step.earlier_number else number),
  })

  entry = find(db, user, auditor_id, number)
  own_total = if access.is_staff(user) { none } else { entry.total }
  standing = if own_total is some(total) {
    counts = access.headcount(db, entry.month)
    some(Standing.of(total, question.selection, counts, access.minimums(db, user)))
  } else {
    none
  }

  can_compare = own_total is not none and db.locked_month_before(entry.month) is not none
  Details { entry, terms, standing, can_compare }
}

spec fn may_read(user: User, auditor_id: Text) -> Bool {
  auditor_id == user.id or user.role >= Role.clerk.rank()
}

// The user may read this entry. It has a total just if it was answered, which is its group's pay.
spec fn is_fit_to_show(db: State, user: User, entry: Entry) -> Bool {
  if not may_read(user, entry.auditor_id) { return false }
  if not promises.are_kept(db) { return true }  // The store never gets into such a state.
  asked =
    promises.answer(db.questions, entry.auditor_id, entry.number) else return entry.total is none
  entry.total is some(total) and promises.is_total(db.places, db.payslips, asked, total)
}

fn find(db: State, user: User, auditor_id: Str, number: Int) -> Entry {
  claim if succeeds {
    result.auditor_id == auditor_id and result.number == number and is_fit_to_show(db, user, result)
  }

  question = access.question(db, user, auditor_id, number)
  group = question.group()
  Entry {
    auditor_id,
    auditor: account.name_of(db, auditor_id),
    number,
    asked_at: question.asked_at,
    month: question.selection.month,
    lines: group.lines_label(),
    grades: group.grades_label(),
    head_count: question.head_count,
    total: access.total(db, user, auditor_id, number),
  }
}
