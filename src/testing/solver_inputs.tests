// Groups and numbers, in the forms that the solver and its checks take.
import big { Integer }
import ../../share/selection { Selection }
import ../../share/wages { Line }
import ../rosters { Rosters }
import ../state { Place }
import ./factories { january }
import ./model { Group }

// Each letter is a worker.
pub fn groups_of(members: [Str]) -> List<Group> {
  members.map(letters => Set.of(letters.bytes.map(letter => "{Char(letter)}")))
}

// Two ways to get any groups: by ticking workers who each have a line to themselves, or by ticking
// one line in a month for each group.
pub type Layout = by_line | by_month

pub fn lay_out(groups: [Group], layout: Layout) -> (Rosters, List<Selection>) {
  var rosters = Rosters(), selections = List<Selection>()
  for i, group in groups {
    month = january.plus_months(if layout is :by_month { i } else { 0 }) else panic("that's soon")
    var lines = Set<Line>()
    for worker in group {
      line = Line(if layout is :by_line { worker } else { "Sewing" })
      _ = rosters.put(month, worker, Place { line, grade: 4 })
      lines.add(line)
    }

    selections.push(Selection { month, lines: lines.keys(), grades: [4] })
  }

  (rosters, selections)
}

pub fn whole(numbers: [Int]) -> List<Integer> { numbers.map(n => Integer.from_int(n)) }
