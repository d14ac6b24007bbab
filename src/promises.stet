// What the desk promises, in terms of the saved rows alone. None of this runs, and it mustn't call
// the code that it judges, or a slip there would weaken the promise too.
part proofs/promises

import big { Integer }
import time { YearMonth }
import server/private_rows
import ../share/selection { Selection }
import ../share/wages { Card, Grade, Minimum, Pay, Taka }
import ./state { Marks, Payslips, Places, Questions, State }

// ## Who is in a group

// The worker is on that month's list, on a ticked line and in a ticked grade.
pub spec fn is_ticked(places: Places, asked: Selection, card: Text) -> Bool {
  Card.of(card) is some(valid)
    and places.row((asked.month, valid)) is some(place)
    and asked.lines.has(place.line)
    and asked.grades.has(place.grade)
}

pub spec fn is_group(places: Places, asked: Selection, group: Set<Text>) -> Bool {
  every card: Text { group.has(card) == is_ticked(places, asked, card) }
}

pub spec fn is_same_group(places: Places, a: Selection, b: Selection) -> Bool {
  a.month == b.month
    and every card: Text { is_ticked(places, a, card) == is_ticked(places, b, card) }
}

// ## Whose a card is

// A worker goes by their first card.
pub spec fn worker_with(marks: Marks, card: Card) -> Card {
  if marks.row(card) is some(mark) { mark.first_card } else { card }
}

// The worker is in the group, with any of their cards.
pub spec fn is_counted(places: Places, marks: Marks, asked: Selection, worker: Text) -> Bool {
  any card: Card {
    is_ticked(places, asked, card) and worker_with(marks, card) == worker
  }
}

// A marked card is the same worker's as the card that the clerk chose.
pub spec fn is_marked_truly(db: State, card: Card) -> Bool {
  mark = db.marks.row(card) else return true
  is_on_locked_list(db, mark.same_as)
    and worker_with(db.marks, card) == worker_with(db.marks, mark.same_as)
}

// Only locked lists are asked about, and a change leaves the same workers in each of their groups.
pub spec fn keeps_groups(before: State, after: State) -> Bool {
  every asked: Selection {
    not is_locked(before, asked.month) or every worker: Text {
      is_counted(after.places, after.marks, asked, worker)
        == is_counted(before.places, before.marks, asked, worker)
    }
  }
}

// ## What an auditor has been told

// What this question of the auditor's asked for, if it was answered.
pub spec fn answer(questions: Questions, auditor_id: Text, number: Int) -> Selection? {
  question = try questions.row((auditor_id, number))
  if question.verdict is :answered { question.selection } else { none }
}

// They were given this group's total, however long ago.
pub spec fn was_told(questions: Questions, auditor_id: Text, group: Selection) -> Bool {
  any number: Int { answer(questions, auditor_id, number) == group }
}

// ## What they could work out

// A group's total, multiplied. Fractions can be multiplied out, so whole numbers are enough.
pub data Term { group: Selection, times: Integer }

// How many times a worker's pay is in the sum of these terms.
pub spec fn times_counted(places: Places, marks: Marks, terms: [Term], worker: Text) -> Int {
  terms.sum(term => if is_counted(places, marks, term.group, worker) {
    term.times.value()
  } else {
    0
  })
}

// The sum is a multiple of this worker's pay, and has nobody else's in it.
pub spec fn isolates(places: Places, marks: Marks, terms: [Term], worker: Text) -> Bool {
  times_counted(places, marks, terms, worker) != 0 and every other: Text {
    other == worker or times_counted(places, marks, terms, other) == 0
  }
}

// No sum of the auditor's totals leaves one worker's pay, even if they're also told `more`.
pub spec fn hides_everyone(
  places: Places,
  marks: Marks,
  questions: Questions,
  auditor_id: Text,
  more: [Selection],
) -> Bool {
  every terms: List<Term> {
    if every term in terms {
      was_told(questions, auditor_id, term.group) or more.has(term.group)
    } {
      every worker: Text { not isolates(places, marks, terms, worker) }
    }
  }
}

// ## What a total is

pub spec fn paisa_paid(payslips: Payslips, month: YearMonth, card: Text) -> Int {
  valid = Card.of(card) else return 0
  stored = payslips.row((month, valid)) else return 0
  stored.read(private_rows.read_as(stored.owner))?.pay.units else 0
}

// It's that month's pay of everyone who is ticked, once each, and of nobody else.
pub spec fn is_total(places: Places, payslips: Payslips, asked: Selection, total: Taka) -> Bool {
  any group: Set<Text> {
    is_group(places, asked, group)
      and total.units == group.keys().sum(card => paisa_paid(payslips, asked.month, card))
  }
}

// ## What's due

// These are all of the auditor's minimums, and nobody else's.
pub spec fn are_minimums_of(db: State, auditor_id: Text, minimums: [Minimum]) -> Bool {
  (every it in minimums {
    minimum_saved(db, auditor_id, it.grade, it.first_month) == it.amount
  })
    and every grade: Grade {
      every month: YearMonth {
        db.minimums.row((auditor_id, grade, month)) is none
          or any it in minimums { it.grade == grade and it.first_month == month }
      }
    }
}

spec fn minimum_saved(db: State, auditor_id: Text, grade: Grade, month: YearMonth) -> Pay? {
  stored = try db.minimums.row((auditor_id, grade, month))
  stored.read(private_rows.read_as(auditor_id))
}

// ## All that's saved

// This is true of a new desk, and `State.rules` proves that every change keeps it true.
pub spec fn are_kept(db: State) -> Bool {
  (every card: Card { is_marked_truly(db, card) }) and every auditor_id: Text {
    hides_everyone(db.places, db.marks, db.questions, auditor_id, [])
      and every number: Int { is_answered_truly(db, auditor_id, number) }
  }
}

// Just the answered questions have a total. It's their group's pay, on a list that's locked.
pub spec fn is_answered_truly(db: State, auditor_id: Text, number: Int) -> Bool {
  stored = db.totals.row((auditor_id, number))
  asked = answer(db.questions, auditor_id, number) else return stored is none
  is_locked(db, asked.month)
    and stored is some(row)
    and row.read(private_rows.read_as(auditor_id)) is some(total)
    and is_total(db.places, db.payslips, asked, total)
}

pub spec fn is_locked(db: State, month: YearMonth) -> Bool {
  db.payrolls.row(month) is some(payroll) and payroll.lock is not none
}

// It's the latest locked month that's earlier than `later`.
pub spec fn is_month_before(db: State, month: YearMonth, later: YearMonth) -> Bool {
  is_locked(db, month) and month < later and every other: YearMonth {
    not (is_locked(db, other) and month < other and other < later)
  }
}

pub spec fn has_month_before(db: State, later: YearMonth) -> Bool {
  any month: YearMonth { is_locked(db, month) and month < later }
}

pub spec fn is_on_locked_list(db: State, card: Card) -> Bool {
  any month: YearMonth {
    is_locked(db, month) and db.places.row((month, card)) is not none
  }
}

pub proof fn new_desk_keeps_them() { claim are_kept(State {}) }
