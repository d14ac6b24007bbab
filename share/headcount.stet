// How many workers a month has in each line and grade. This is all that auditors see of its list.
import extra/text_order
import ./selection { Selection }
import ./wages { Grade, Line }

// It has just the lines and grades that someone is in, in order.
pub data Headcount { grades: List<Grade>, rows: List<LineCounts> }

// `counts` has a number for each of the Headcount's grades.
pub data LineCounts { key line: Line, counts: List<Int> }

// `places` has each worker's line and grade.
pub fn Headcount.of(places: [(Line, Grade)]) -> Headcount {
  claim result.is_well_formed()
  claim every (line, grade) in places { result.has(line, grade) }

  var counts = Map<(Line, Grade), Int>()
  for done, place in places {
    invariant every key: (Line, Grade) { (counts.get(key) else 0) == places[..done].count_of(key) }

    counts.get_or_insert(place, 0) += 1
  }

  grades = Set.of(places.map(place => place.1)).keys().sorted()
  var lines = Set.of(places.map(place => place.0)).keys()
  lines.sort_by(line => text_order.sort_key(line))
  prove every (_, grade) in places { grades.has(grade) }
  prove every (line, _) in places { lines.has(line) }
  prove every place in places { (counts.get(place) else 0) > 0 }
  rows = lines.map(line => LineCounts {
    line,
    counts: grades.map(grade => counts.get((line, grade)) else 0),
  })

  Headcount { grades, rows }
}

pub spec fn Headcount.is_well_formed(self) -> Bool {
  every row in @rows {
    row.counts.size == @grades.size and every count in row.counts { count >= 0 }
  }
}

// It counts someone on this line and in this grade.
pub spec fn Headcount.has(self, line: Line, grade: Grade) -> Bool {
  any row in @rows {
    row.line == line and any i in 0..@grades.size {
      @grades[i] == grade and row.counts.get(i) is some(count) and count > 0
    }
  }
}

pub fn Headcount.lines(self) -> List<Line> { @rows.map(row => row.line) }

pub fn Headcount.count(self, asked: Selection) -> Int {
  claim if @is_well_formed() and result == 0 {
    every line in asked.lines {
      every grade in asked.grades { not @has(line, grade) }
    }
  }

  var sum = 0
  for done, row in @rows {
    invariant if @is_well_formed() {
      sum >= 0 and (sum > 0 or every j in 0..done { @ticks_nobody(asked, @rows[j], @grades.size) })
    }

    spec earlier = sum
    for i, grade in @grades {
      invariant if @is_well_formed() {
        sum >= earlier and (sum > 0 or @ticks_nobody(asked, row, i))
      }

      if asked.includes(row.line, grade) { sum += row.counts[i] }
    }
  }

  sum
}

// Nobody is ticked in the row's first `width` cells.
spec fn Headcount.ticks_nobody(self, asked: Selection, row: LineCounts, width: Int) -> Bool {
  every i in 0..width {
    if @grades.get(i) is some(grade) and asked.includes(row.line, grade) { row.counts.get(i) == 0 }
  }
}

expect Headcount.of([("Line 10", 4), ("Line 2", 4), ("Line 10", 1), ("Line 10", 4)]) == Headcount {
  grades: [1, 4],
  rows: [
    LineCounts { line: "Line 2", counts: [0, 1] },
    LineCounts { line: "Line 10", counts: [1, 2] },
  ],
}
