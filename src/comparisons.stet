// Finds an answer's group in the month before. Its total there could complete a combination like
// any other, so it's asked for as an ordinary question, and read back from the auditor's history.
import calls
import time { YearMonth }
import server/backend { Tx }
import server/private_rows
import ../share/named_group { NamedGroup }
import ../share/report_plan { Scope }
import ../share/selection { Selection }
import ../share/wages { Card }
import ./access
import ./desk
import ./promises
import ./roles { Role }
import ./spellings { line_key }
import ./state { Place, Question, State }

// The month before, and the number of the auditor's question about the group then. There's no
// question if nobody was in it.
pub data Earlier { month: YearMonth, number: Int? }

// `part` is the report's part that the answer was opened from, if any. Several parts may share one
// answer, as in a month with one line, and yet name different groups in the month before.
export mutation ask(
  edit db: State,
  edit tx: Tx,
  auditor_id: Text,
  number: Int,
  part: Scope? = none,
) -> Earlier {
  // Only the auditor who was given the answer compares it.
  claim if succeeds { auditor_id == tx.user_id and tx.role < Role.clerk.rank() }

  claim if succeeds {
    (old db).questions.row((auditor_id, number)) is some(later)
      and later.verdict is :answered
      and promises.is_month_before(db, result.month, later.selection.month)
      and is_about_same_group(db, auditor_id, later, part, result)
  }

  // If there's a month before, and the answer is that part's, only the desk can turn them away.
  claim if fails and desk.ask never failed {
    tx.role >= Role.clerk.rank()
      or auditor_id != tx.user_id
      or promises.answer((old db).questions, auditor_id, number) is none
      or promises.answer((old db).questions, auditor_id, number) is some(later)
        and not promises.has_month_before(old db, later.month)
      or (old db).questions.row((auditor_id, number)) is some(question)
        and part is some(scope)
        and not is_answer_to(question, scope)
  }

  // It asks just what `earlier_ticks` gives, which privacy.stet proves that no amount changes.
  claim before desk.ask(ticked: asked) {
    last earlier_ticks(_, (old tx).user_id, auditor_id, number, part) returned (_, some(asked))
  }

  claim after earlier_ticks returned (_, some(chosen)) { desk.ask(ticked: chosen) called }
  claim desk.ask.calls.size <= 1
  claim never uses private_rows.read_as except [desk.ask]

  access.check_is_auditor(tx.role)
  (month, found) = earlier_ticks(db, tx.user_id, auditor_id, number, part)
  ticks = found else return Earlier { month, number: none }
  Earlier { month, number: desk.ask(edit db, edit tx, ticks).number }
}

// Gives the month before, and the ticks for the same group then, unless nobody was in it.
pub fn earlier_ticks(
  db: State,
  user_id: Str,
  auditor_id: Str,
  number: Int,
  part: Scope?,
) -> (YearMonth, Selection?) {
  later = access.own_answer(db, user_id, auditor_id, number)
  if part is some(scope) and not is_answer_to(later, scope) {
    fail calls.invalid("That answer isn't for that part of a report.")
  }

  group = if part is some(scope) { scope.group() } else { later.group() }
  month = db.locked_month_before(later.selection.month)
    else fail calls.invalid("No earlier month is locked.")
  counts = access.headcount(db, month)
  keys = group.lines?.map(line => line_key(line))
  ticks = Selection {
    month,
    lines: counts.lines().filter(line => keys?.has(line_key(line)) else true),
    grades: group.grades else counts.grades,
  }

  (month, if counts.count(ticks) == 0 { none } else { ticks })
}

fn is_answer_to(question: Question, scope: Scope) -> Bool {
  NamedGroup { lines, grades } = scope.group()
  has_lines = if lines is none {
    question.has_every_line
  } else {
    lines == question.selection.lines
  }

  has_grades = if grades is none {
    question.has_every_grade
  } else {
    grades == question.selection.grades
  }

  has_lines and has_grades
}

// The earlier question is about just those who were then in the group that the part names, or else
// on the later question's lines and in its grades. If there's no earlier question, nobody was.
spec fn is_about_same_group(
  db: State,
  auditor_id: Text,
  later: Question,
  part: Scope?,
  earlier: Earlier,
) -> Bool {
  number = earlier.number else return every card: Card {
    if db.places.row((earlier.month, card)) is some(place) { not is_covered(later, part, place) }
  }

  db.questions.row((auditor_id, number)) is some(saved)
    and saved.selection.month == earlier.month
    and every card: Card {
      if db.places.row((earlier.month, card)) is some(place) {
        promises.is_ticked(db.places, saved.selection, card) == is_covered(later, part, place)
      }
    }
}

spec fn is_covered(question: Question, part: Scope?, place: Place) -> Bool {
  if part is some(scope) { return is_named_by(scope, place) }
  (question.has_every_grade or question.selection.grades.has(place.grade))
    and (question.has_every_line
      or any line in question.selection.lines { line_key(line) == line_key(place.line) })
}

spec fn is_named_by(scope: Scope, place: Place) -> Bool {
  match scope {
    :factory => true
    :grade(grade) => place.grade == grade
    :line(line) => line_key(line) == line_key(place.line)
    :cell(line, grade) => line_key(line) == line_key(place.line) and place.grade == grade
    :rest(line, grades) => line_key(line) == line_key(place.line) and grades.has(place.grade)
  }
}
