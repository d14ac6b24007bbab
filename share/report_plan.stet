// What a month's report asks, and in what order. That follows from head counts and verdicts alone.
import time { YearMonth }
import ./headcount { Headcount }
import ./named_group { NamedGroup }
import ./selection { Selection }
import ./wages { Grade, Line }

pub type Kind = summary | full

// A line's rest is the grades of its refused cells, together.
pub type Scope = factory | grade(Grade) | line(Line) | cell(Line, Grade) | rest(Line, List<Grade>)

pub fn Scope.group(self) -> NamedGroup {
  match self {
    :factory => NamedGroup { lines: none, grades: none }
    :grade(grade) => NamedGroup { lines: none, grades: [grade] }
    :line(line) => NamedGroup { lines: [line], grades: none }
    :cell(line, grade) => NamedGroup { lines: [line], grades: [grade] }
    :rest(line, refused) => NamedGroup { lines: [line], grades: refused }
  }
}

// The number is the question's in the auditor's history, and is none if it has only been previewed.
pub data Ruling { is_given: Bool, number: Int? = none }
pub type Rulings = Map<Selection, Ruling>

// A part with no ruling hasn't been tested.
pub data Part { scope: Scope, ticks: Selection, head_count: Int, ruling: Ruling? = none }

// `fixed` has all the parts but the rests, which depend on what's refused.
pub type Plan { month: YearMonth, pub readonly counts: Headcount, fixed: List<Part> = [] }

pub fn Plan.new(month: YearMonth, counts: Headcount, kind: Kind) -> Plan {
  var plan = Plan { month, counts }
  plan.fixed.push(plan.part(:factory))
  for grade in counts.grades { plan.fixed.push(plan.part(:grade(grade))) }
  for row in counts.rows { plan.fixed.push(plan.part(:line(row.line))) }
  if kind is :full {
    cells =
      counts.rows.flat_map(row => counts.grades.map(grade => plan.part(:cell(row.line, grade))))

    // The sort is stable, so ties stay by line and then by grade.
    plan.fixed.append(cells.filter(cell => cell.head_count > 0).sorted_by(cell => -cell.head_count))
  }

  plan
}

// Gives the first ticks that have no ruling, or none if the report is finished.
pub fn Plan.next(self, rulings: Rulings) -> Selection? {
  if @fixed.first_where(part => not rulings.has(part.ticks)) is some(part) { return part.ticks }
  @rests(rulings).first_where(part => not rulings.has(part.ticks))?.ticks
}

// Gives them in asking order. There are no rests until all the others have a ruling.
pub fn Plan.parts(self, rulings: Rulings) -> List<Part> {
  claim every part in result { part.ruling == rulings.get(part.ticks) }

  rests = if @fixed.all(part => rulings.has(part.ticks)) { @rests(rulings) } else { [] }
  (@fixed + rests).map(part => Part { ..part, ruling: rulings.get(part.ticks) })
}

fn Plan.rests(self, rulings: Rulings) -> List<Part> {
  var rests = List<Part>()
  for whole in @fixed {
    :line(line) = whole.scope else continue
    if not is_given(whole, rulings) { continue }
    var has_given = false, refused = List<Grade>()
    for cell in @fixed {
      if cell.scope is :cell(on, grade) and on == line {
        if is_given(cell, rulings) { has_given = true } else { refused.push(grade) }
      }
    }

    if has_given and not refused.is_empty() { rests.push(@part(:rest(line, refused.sorted()))) }
  }

  rests
}

fn is_given(part: Part, rulings: Rulings) -> Bool { rulings.get(part.ticks)?.is_given == true }

// Its ticks are in the order that the desk saves them in, so they can be found in a history.
fn Plan.part(self, scope: Scope) -> Part {
  NamedGroup { lines, grades } = scope.group()
  ticks = Selection {
    month: @month,
    lines: lines else @counts.lines(),
    grades: grades else @counts.grades,
  }

  Part { scope, ticks, head_count: @counts.count(ticks) }
}
