// Sets a group's total against an auditor's minimums. That only takes head counts, so it tells them
// nothing that they couldn't have worked out.
import time { YearMonth }
import ./headcount { Headcount }
import ./selection { Selection }
import ./wages { Grade, Minimum, Pay, Taka }

// `unjudged` has the group's grades that have no minimum.
pub type Standing = unjudged(List<Grade>) | reached(due: Taka) | short(due: Taka, shortfall: Taka)

pub fn Standing.of(
  total: Taka,
  asked: Selection,
  counts: Headcount,
  minimums: [Minimum],
) -> Standing {
  claim (result is :unjudged(_)) == any grade in counts.grades {
    workers_in(grade, asked, counts) != 0 and minimum_in(minimums, grade, asked.month) is none
  }

  spec owed = counts.grades.sum(grade => paisa_due(grade, asked, counts, minimums))
  claim if result is :reached(due) { due.units == owed and total >= due }
  claim if result is :short(due, shortfall) {
    due.units == owed and total < due and shortfall.units == owed - total.units
  }

  var due: Taka = 0, missing = List<Grade>()
  for done, grade in counts.grades {
    invariant due.units == counts.grades[..done].sum(it => paisa_due(it, asked, counts, minimums))
    invariant (missing.size > 0) == any it in counts.grades[..done] {
      workers_in(it, asked, counts) != 0 and minimum_in(minimums, it, asked.month) is none
    }

    head_count = workers_in(grade, asked, counts)
    if head_count == 0 { continue }
    match minimum_in(minimums, grade, asked.month) {
      some(amount) => due += Taka(amount) * head_count
      none => missing.push(grade)
    }
  }

  if not missing.is_empty() { return :unjudged(missing) }
  if total < due { :short(due, due - total) } else { :reached(due) }
}

pub fn Standing.due(self) -> Taka? {
  match self {
    :unjudged(_) => none
    :reached(due) | :short(due, _) => due
  }
}

pub fn Standing.shortfall(self) -> Taka? {
  if self is :short(_, shortfall) { shortfall } else { none }
}

spec fn paisa_due(grade: Grade, asked: Selection, counts: Headcount, minimums: [Minimum]) -> Int {
  workers_in(grade, asked, counts) * (minimum_in(minimums, grade, asked.month)?.units else 0)
}

fn workers_in(grade: Grade, asked: Selection, counts: Headcount) -> Int {
  if asked.grades.has(grade) { counts.count(Selection { ..asked, grades: [grade] }) } else { 0 }
}

fn minimum_in(minimums: [Minimum], grade: Grade, month: YearMonth) -> Pay? {
  claim (result is none) == every it in minimums { it.grade != grade or it.first_month > month }

  // It holds until its grade's next one starts.
  claim if result is some(amount) {
    any it in minimums {
      it.grade == grade
        and it.amount == amount
        and it.first_month <= month
        and every next in minimums {
          next.grade != grade or next.first_month <= it.first_month or next.first_month > month
        }
    }
  }

  started = minimums.filter(it => it.grade == grade and it.first_month <= month)
  started.max_by(it => it.first_month)?.amount
}
