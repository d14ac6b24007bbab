// Decides whether some totals give away a worker's pay, by asking how everyone's pay could shift
// without changing any of them.
//
// The elimination only proposes evidence. The proved checks in disclosure.stet have the last word.
import big { Integer }
import random
import time { YearMonth }
import ../share/selection { Selection }
import ./disclosure { Recipe, Roster, Rosters, Shifts }
import ./equations { Equation }
import ./state { Place }

// Returns a way to work out one worker's pay from these groups' totals, or none if there isn't any.
pub fn find_leak(rosters: Rosters, groups: [Selection]) -> Recipe? {
  claim if succeeds and result is some(recipe) {
    disclosure.isolates(rosters, groups, recipe.weights, recipe.worker)
  }

  claim if succeeds and result is none { disclosure.has_cover(rosters, groups) }

  match find_evidence(rosters, groups) {
    :cover(shifts) if disclosure.is_cover(rosters, groups, shifts) => none
    :leak(recipe) if disclosure.is_recipe(rosters, groups, recipe) => recipe
    else => panic("the elimination's evidence is wrong")
  }
}

type Evidence = cover(Shifts) | leak(Recipe)

// A worker whose pay can be worked out gets no shift in any solution. The guesses are too large to
// leave anyone else without one by chance. Their seed is fixed, so the evidence never varies.
fn find_evidence(rosters: Rosters, groups: [Selection]) -> Evidence {
  system = System(rosters, groups)
  var rng = random.new(1), shifts = Shifts()
  guesses = List.filled_by(system.unknown_count, _ => Integer.from_int(1 + rng.below(1 << 56)))
  solution = equations.solve(copy system.equations, guesses)
  for worker, unknown in system.workers {
    if solution[unknown].is_zero() {
      return :leak(Recipe { worker, weights: system.weights_leaving(unknown)[..groups.size] })
    }

    shifts[worker] = solution[unknown]
  }

  :cover(shifts)
}

// The first equations say that each group's total doesn't shift. They would be long if they listed
// its workers, so they add up subtotals, one for each line and grade. The other equations say that
// a subtotal is what it was before, with those who came and without those who went. So a worker is
// only counted in the months when they join, move or leave.
type System {
  equations: List<Equation>,
  unknown_count: Int = 0,
  workers: Map<Text, Int> = Map(),     // each one's unknown
  subtotals: Map<Place, Int> = Map(),  // each one's latest unknown
}

fn System.new(rosters: Rosters, groups: [Selection]) -> System {
  var system = System { equations: List.filled(groups.size, Equation()) }
  var previous: YearMonth? = none
  for month in rosters.keys().sorted() {
    match previous {
      some(earlier) => system.add_subtotals(rosters[earlier], rosters[month])
      none => system.add_subtotals(Roster(), rosters[month])
    }

    previous = month
    for position, group in groups {
      if group.month == month { system.equations[position] = system.total_of(group) }
    }
  }

  system
}

fn System.add_subtotals(edit self, before: Roster, after: Roster) {
  var changes = Map<Place, Equation>()
  @note_moves(edit changes, after, before, 1)
  @note_moves(edit changes, before, after, -1)
  for (place, change) in take changes.into_list() {
    var equation = change
    subtotal = @new_unknown()
    equation[subtotal] = Integer.from_int(-1)
    if @subtotals.put(place, subtotal) is some(earlier) { equation[earlier] = Integer.from_int(1) }
    @equations.push(equation)
  }
}

// Counts each worker who has a place on one roster that they don't have on the other.
fn System.note_moves(
  edit self,
  edit changes: Map<Place, Equation>,
  roster: Roster,
  other: Roster,
  times: Int,
) {
  for worker, place in roster {
    if other.get(worker) == place { continue }
    if not @workers.has(worker) { @workers[worker] = @new_unknown() }
    changes.get_or_insert(place, Equation())[@workers[worker]] = Integer.from_int(times)
  }
}

fn System.new_unknown(edit self) -> Int {
  @unknown_count += 1
  @unknown_count - 1
}

fn System.total_of(self, group: Selection) -> Equation {
  var total = Equation()
  for place, subtotal in @subtotals {
    if group.includes(place.line, place.grade) { total[subtotal] = Integer.from_int(1) }
  }

  total
}

// Gives a weight for each equation, so that their sum counts this unknown a positive number of
// times, and no other. That's the same matrix turned on its side. Most weights stay 0.
fn System.weights_leaving(self, left: Int) -> List<Integer> {
  var columns = List.filled(@unknown_count, Equation())
  for position, equation in @equations {
    for unknown, times in equation { columns[unknown][position] = times }
  }

  times_left = @equations.size
  columns[left][times_left] = Integer.from_int(-1)
  guesses = List.filled(times_left, Integer.from_int(0)) + [Integer.from_int(1)]
  equations.solve(columns, guesses, kept: times_left)
}
