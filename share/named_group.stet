// A group as it's named to people. Ticks belong to one month, but a name fits any: "All lines" is
// whichever lines a month has.
import ./wages { Grade, Line }

// none means every line, or every grade.
pub data NamedGroup { lines: List<Line>?, grades: List<Grade>? }

pub const all_lines = "All lines"
pub const all_grades = "All grades"

// Gives "All lines" or "Cutting, Sewing".
pub fn NamedGroup.lines_label(self) -> Text { @lines?.join(", ") else all_lines }

// Gives "All grades", "Grade 2" or "Grades 2, 3".
pub fn NamedGroup.grades_label(self) -> Text {
  if @grades is some(grades) { listed("Grade", grades) } else { all_grades }
}

// Gives "grade 2" or "grades 2, 3", for the middle of a sentence.
pub fn grade_names(grades: [Grade]) -> Text { listed("grade", grades) }

fn listed(noun: Str, grades: [Grade]) -> Text {
  "{noun}{if grades.size == 1 { "" } else { "s" }} {grades.map(grade => "{grade}").join(", ")}"
}

test "a group's labels list its lines and grades, unless it has them all" {
  everyone = NamedGroup { lines: none, grades: none }
  expect everyone.lines_label() == "All lines" and everyone.grades_label() == "All grades"

  named = NamedGroup { lines: ["Cutting", "Sewing"], grades: [2, 3] }
  expect named.lines_label() == "Cutting, Sewing" and named.grades_label() == "Grades 2, 3"
  expect NamedGroup { ..named, grades: [2] }.grades_label() == "Grade 2"
  expect grade_names([2]) == "grade 2" and grade_names([2, 3]) == "grades 2, 3"
}
