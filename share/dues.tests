import ./wages { Line }

type Three = Int where 0 <= it <= 2
data Hire { line: Three, grade: Three, pay: Three }
data Figure { grade: Three, month: Three, amount: Three }

const lines: List<Line> = ["Cutting", "Packing", "Sewing"]
const grades: List<Grade> = [2, 3, 7]
const amounts: List<Pay> = [12_499.99, 12_500, 10_000_000]

// These span a new year.
const months = [
  YearMonth { year: 2025, month: 12 },
  YearMonth { year: 2026, month: 1 },
  YearMonth { year: 2026, month: 2 },
]

test "a standing agrees with going through the workers one at a time" (
  hires: [Hire; 6],
  figures: [Figure; 6],
  month: Three,
  ticked_lines: [Three; 2],
  ticked_grades: [Three; 3],
) {
  entered = Map.of(figures, it => ((it.grade, it.month), amounts[it.amount]))
  minimums = entered.map((key, amount) => Minimum {
    grade: grades[key.0],
    first_month: months[key.1],
    amount,
  })

  var total: Taka = 0, due: Taka = 0, missing = Set<Grade>()
  for hire in hires {
    if not (ticked_lines.has(hire.line) and ticked_grades.has(hire.grade)) { continue }
    var in_force: Pay? = none
    for earlier in 0..=month {
      if entered.get((hire.grade, Three(earlier))) is some(amount) { in_force = amount }
    }

    total += amounts[hire.pay]
    if in_force is some(amount) { due += amount } else { missing.add(grades[hire.grade]) }
  }

  asked = Selection {
    month: months[month],
    lines: ticked_lines.map(i => lines[i]),
    grades: ticked_grades.map(i => grades[i]),
  }

  counts = Headcount.of(hires.map(it => (lines[it.line], grades[it.grade])))
  found = Standing.of(total, asked, counts, minimums)
  if not missing.is_empty() {
    expect found == :unjudged(missing.keys().sorted())
  } else if total >= due {
    expect found == :reached(due)
  } else {
    expect found == :short(due, due - total)
  }
}

test "equal isn't short, and a paisa less is" {
  counts = Headcount.of([("Cutting", 4), ("Cutting", 4)])
  asked = Selection { month: months[0], lines: ["Cutting"], grades: [4] }
  minimums = [Minimum { grade: 4, first_month: months[0], amount: 12_500 }]
  expect Standing.of(25_000, asked, counts, minimums) == :reached(25_000)
  expect Standing.of(24_999.99, asked, counts, minimums) == :short(25_000, 0.01)
}
