// How many workers a month has in each line and grade. This is all that auditors see of its list.
import extra/text_order
import ./selection { Selection }
import ./wages { Grade, Line }

// It has just the lines and grades that someone is in, in order.
pub data Headcount { grades: List<Grade>, rows: List<LineCounts> }

// `counts` has a number for each of the Headcount's grades.
pub data LineCounts { key line: Line, counts: List<Int> }

// `places` has each worker's line and grade.
pub fn Headcount.of(places: [(Line, Grade)]) -> Headcount {
  var counts = Map<(Line, Grade), Int>()
  for place in places { counts.get_or_insert(place, 0) += 1 }

  grades = Set.of(places.map(place => place.1)).keys().sorted()
  var lines = Set.of(places.map(place => place.0)).keys()
  text_order.sort_by(edit lines, line => line)
  rows = lines.map(line => LineCounts {
    line,
    counts: grades.map(grade => counts.get((line, grade)) else 0),
  })

  Headcount { grades, rows }
}

pub fn Headcount.lines(self) -> List<Line> { @rows.map(row => row.line) }

pub fn Headcount.count(self, asked: Selection) -> Int {
  var sum = 0
  for row in @rows {
    for i, grade in @grades {
      if asked.includes(row.line, grade) { sum += row.counts[i] }
    }
  }

  sum
}

expect Headcount.of([("Line 10", 4), ("Line 2", 4), ("Line 10", 1), ("Line 10", 4)]) == Headcount {
  grades: [1, 4],
  rows: [
    LineCounts { line: "Line 2", counts: [0, 1] },
    LineCounts { line: "Line 10", counts: [1, 2] },
  ],
}
