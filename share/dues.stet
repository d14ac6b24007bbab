// Sets a group's total against an auditor's minimums. That only takes head counts, so it tells them
// nothing that they couldn't have worked out.
import time { YearMonth }
import ./headcount { Headcount }
import ./selection { Selection }
import ./wages { Grade, Minimum, Pay, Taka }

// `unjudged` has the group's grades that have no minimum.
pub type Standing = unjudged(List<Grade>) | reached(due: Taka) | short(due: Taka, shortfall: Taka)

pub fn Standing.of(
  total: Taka,
  asked: Selection,
  counts: Headcount,
  minimums: [Minimum],
) -> Standing {
  var due: Taka = 0, missing = List<Grade>()
  for grade in counts.grades {
    if not asked.grades.has(grade) { continue }
    head_count = counts.count(Selection { ..asked, lines: copy asked.lines, grades: [grade] })
    if head_count == 0 { continue }
    match minimum_in(minimums, grade, asked.month) {
      some(amount) => due += Taka(amount) * head_count
      none => missing.push(grade)
    }
  }

  if not missing.is_empty() { return :unjudged(missing) }
  if total < due { :short(due, due - total) } else { :reached(due) }
}

pub fn Standing.due(self) -> Taka? {
  match self {
    :unjudged(_) => none
    :reached(due) | :short(due, _) => due
  }
}

pub fn Standing.shortfall(self) -> Taka? {
  if self is :short(_, shortfall) { shortfall } else { none }
}

fn minimum_in(minimums: [Minimum], grade: Grade, month: YearMonth) -> Pay? {
  started = minimums.filter(it => it.grade == grade and it.first_month <= month)
  started.max_by(it => it.first_month)?.amount
}
