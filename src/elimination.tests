import ../share/wages { Grade, Line }
import ./testing/factories { april, february, january, march }
import ./testing/model { Group, model_finds_leak, ticked }
import ./testing/solver_inputs { Layout, groups_of, lay_out }

// It has to come to the same verdict whichever way the groups are laid out.
fn leak_in(groups: [Group]) -> Recipe? {
  [by_line, by_month] = Layout.all.map(layout => {
    (rosters, selections) = lay_out(groups, layout)
    find_leak(rosters, selections)
  }) else panic("there are two layouts")

  expect (by_line is none) == (by_month is none)
  by_line
}

fn exposed(members: [Str]) -> Text? { leak_in(groups_of(members))?.worker }

test "totals that hide everyone" {
  expect exposed([]) is none
  expect exposed([""]) is none
  expect exposed(["ab", "ab"]) is none
  expect exposed(["ab", "bc", "cd", "ad"]) is none
  expect exposed(["abcd", "ab"]) is none
}

test "totals that give someone away" {
  expect exposed(["a"]) == "a"
  expect exposed(["abc", "ab"]) == "c"
  expect exposed(["ab", "cd", "ab", "abcde"]) == "e"

  // These need halves and thirds, so adding and subtracting whole totals wouldn't find them.
  expect exposed(["ab", "bc", "ac"]) is not none
  expect exposed(["abc", "abd", "acd", "bcd"]) is not none
}

test "a line or a grade that's ticked twice counts once" {
  (rosters, asked) = lay_out(groups_of(["abc", "ab"]), :by_line)
  doubled = asked.map(it => Selection { ..it, lines: it.lines + it.lines[..1], grades: [4, 4] })
  expect find_leak(rosters, doubled)?.worker == "c"
}

// ## Against a plain model

// Each mask is a group of up to eight workers, so sixteen are enough to use up every safe total.
test "it agrees with the model as a history grows" (masks: [u8; 16]) {
  var groups = List<Group>()
  for mask in masks {
    workers = [0, 1, 2, 3, 4, 5, 6, 7].filter(bit => (Int(mask) >> bit) & 1 == 1)
    groups.push(Set.of(workers.map(worker => "{worker}")))
    leaks = leak_in(groups) is not none
    expect leaks == model_finds_leak(groups)
    if leaks { _ = groups.pop() }
  }
}

// With just two lines and two grades, six workers often share a cell.
type OneOfFour = Int where 0 <= it <= 3
type SomeOfTwo = Int where 1 <= it <= 3
data SmallTicks { month: OneOfFour, lines: SomeOfTwo, grades: SomeOfTwo }

// `cells` says where each worker is in each month, if they're on its list.
test "it agrees with the model as workers join, move, leave and return" (
  cells: [[OneOfFour?; 6]; 4],
  questions: [SmallTicks; 16],
) {
  months = [january, february, march, april]
  (lines, grades): (List<Line>, List<Grade>) = (["A", "B"], [1, 2])
  var rosters = Rosters(), asked = List<Selection>(), groups = List<Group>()
  for i, month in reverse months {
    for worker, cell in cells[i] {
      at = cell else continue
      expect rosters.put(month, "{worker}", Place { line: lines[at / 2], grade: grades[at % 2] })
    }
  }

  for ticks in questions {
    selection = Selection {
      month: months[ticks.month],
      lines: ticked(lines, ticks.lines),
      grades: ticked(grades, ticks.grades),
    }

    members = [0, 1, 2, 3, 4, 5].filter(worker => {
      cells[ticks.month][worker] is some(at) and selection.includes(lines[at / 2], grades[at % 2])
    })

    groups.push(Set.of(members.map(worker => "{worker}")))
    asked.push(selection)
    leaks = find_leak(rosters, asked) is not none
    expect leaks == model_finds_leak(groups)
    if leaks { _ = (groups.pop(), asked.pop()) }
  }
}

// ## Large numbers

fn random_groups(count: Int, workers: Int) -> List<Group> {
  var rng = random.new(7), groups = List.filled(count, Group())
  for edit group in groups {
    for worker in 0..workers {
      if rng.below(2) == 0 { group.add("{worker}") }
    }
  }

  groups
}

test "it stays exact when the weights outgrow 64 bits" {
  expect leak_in(random_groups(59, 60)) is none
  recipe = leak_in(random_groups(60, 60)) else panic("60 independent totals give all 60 away")
  expect recipe.weights.any(weight => weight.to_int() is none)
}
