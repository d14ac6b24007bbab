// The claims only say that bad evidence is turned down, so these show that good evidence isn't.
import ../share/wages { Line }
import ./testing/factories { january }

pub type Group = Set<Text>

// Each letter is a worker.
pub fn groups_of(members: [Str]) -> List<Group> {
  members.map(letters => Set.of(letters.bytes.map(letter => "{Char(letter)}")))
}

// Two ways to get any groups: by ticking workers who each have a line to themselves, or by ticking
// one line in a month for each group.
pub type Layout = by_line | by_month

pub fn lay_out(groups: [Group], layout: Layout) -> (Rosters, List<Selection>) {
  var rosters = Rosters(), selections = List<Selection>()
  for i, group in groups {
    month = january.plus_months(if layout is :by_month { i } else { 0 }) else panic("that's soon")
    var lines = Set<Line>()
    for worker in group {
      line = Line(if layout is :by_line { worker } else { "Sewing" })
      _ = rosters.put(month, worker, Place { line, grade: 4 })
      lines.add(line)
    }

    selections.push(Selection { month, lines: lines.keys(), grades: [4] })
  }

  (rosters, selections)
}

pub fn whole(numbers: [Int]) -> List<Integer> { numbers.map(n => Integer.from_int(n)) }

test "a recipe has to leave exactly one worker" {
  (rosters, pairs) = lay_out(groups_of(["ab", "bc", "ac"]), each(Layout.by_line, :by_month))
  expect is_recipe(rosters, pairs, Recipe { worker: "a", weights: whole([1, -1, 1]) })
  expect not is_recipe(rosters, pairs, Recipe { worker: "b", weights: whole([1, -1, 1]) })
  expect not is_recipe(rosters, pairs, Recipe { worker: "z", weights: whole([1, -1, 1]) })
  expect not is_recipe(rosters, pairs, Recipe { worker: "a", weights: whole([1, -1, 0]) })
  expect not is_recipe(rosters, pairs, Recipe { worker: "a", weights: whole([0, 0, 0]) })
}

test "a cover has to change everyone's pay, and no total" {
  layout = each(Layout.by_line, :by_month)
  (rosters, chain) = lay_out(groups_of(["ab", "bc"]), layout)
  expect is_cover(rosters, chain, whole([5, -5, 5]))
  expect not is_cover(rosters, chain, whole([5, -5, 4]))

  (others, nested) = lay_out(groups_of(["ab", "abc"]), layout)
  expect not is_cover(others, nested, whole([5, -5, 0]))
  expect not is_cover(others, nested, whole([5, -5]))
}
