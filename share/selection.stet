// The lines and grades that an auditor has ticked.
import time { YearMonth }
import ./wages { Grade, Line }

pub data Selection { month: YearMonth, lines: List<Line>, grades: List<Grade> }

// A worker is in the group if both their line and their grade are ticked.
pub fn Selection.includes(self, line: Line, grade: Grade) -> Bool {
  @grades.has(grade) and @lines.has(line)
}
