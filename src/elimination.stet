// Decides whether some totals give away a worker's pay, by asking how everyone's pay could shift
// without changing any of them.
//
// The elimination only proposes evidence. The proved checks in disclosure.stet have the last word.
import big { Integer }
import random
import ../share/selection { Selection }
import ./disclosure { Recipe, Shifts }
import ./peeling { Sign, SignedEquation, SignedUnknown }
import ./rosters { PlaceIndex, Roster, Rosters, WorkerIndex }
import ./state { Place }

// Returns a way to work out one worker's pay from these groups' totals, or none if there isn't any.
pub fn find_leak(rosters: Rosters, groups: [Selection]) -> Recipe? {
  claim if succeeds and result is some(recipe) {
    disclosure.isolates(rosters, groups, recipe.weights, recipe.worker)
  }

  claim if succeeds and result is none { disclosure.has_cover(rosters, groups) }

  match find_evidence(rosters, groups) {
    :cover(shifts) if disclosure.is_cover(rosters, groups, shifts) => none
    :leak(recipe) if disclosure.is_recipe(rosters, groups, recipe) => recipe
    else => panic("the elimination's evidence is wrong")
  }
}

type Evidence = cover(Shifts) | leak(Recipe)

// A worker whose pay can be worked out gets no shift in any solution. The guesses are too large to
// leave anyone else without one by chance. Their seed is fixed, so the evidence never varies.
fn find_evidence(rosters: Rosters, groups: [Selection]) -> Evidence {
  system = System(rosters, groups)
  var rng = random.new(1)
  guesses = List.filled_by(system.unknown_count, _ => Integer.from_int(1 + rng.below(1 << 56)))
  var shifts = peeling.solve(system.equations, guesses)
  shifts.truncate(rosters.workers.size)
  left = shifts.find_where(shift => shift.is_zero()) else return :cover(shifts)
  :leak(Recipe {
    worker: rosters.workers.key_at(left),
    weights: system.weights_leaving(left)[..groups.size],
  })
}

// The first equations say that each group's total doesn't shift. They would be long if they listed
// its workers, so they add up subtotals, one for each line and grade. The other equations say that
// a subtotal is what it was before, with those who came and without those who went. So a worker is
// only counted in the months when they join, move or leave.
type System {
  equations: List<SignedEquation>,
  unknown_count: Int,  // Each worker's unknown is their index, and the subtotals' come after.
  subtotals: Map<Place, Int> = Map(),  // each one's latest unknown
}

fn System.new(rosters: Rosters, groups: [Selection]) -> System {
  var system = System {
    equations: List.filled(groups.size, SignedEquation()),
    unknown_count: rosters.workers.size,
  }

  months = rosters.by_month.keys().sorted()
  for i, month in months {
    if i == 0 {
      system.add_subtotals(Roster {}, rosters.by_month[month])
    } else {
      system.add_subtotals(rosters.by_month[months[i - 1]], rosters.by_month[month])
    }

    for position, group in groups {
      if group.month == month { system.equations[position] = system.total_of(group) }
    }
  }

  system
}

fn System.add_subtotals(edit self, before: Roster, after: Roster) {
  var changes = Map<Place, SignedEquation>()
  note_moves(edit changes, after, other: before, sign: :plus)
  note_moves(edit changes, before, other: after, sign: :minus)
  for (place, change) in take changes.into_list() {
    var equation = change
    subtotal = @unknown_count
    @unknown_count += 1
    equation.push(SignedUnknown { unknown: subtotal, sign: :minus })
    if @subtotals.put(place, subtotal) is some(earlier) {
      equation.push(SignedUnknown { unknown: earlier, sign: :plus })
    }

    @equations.push(equation)
  }
}

// Adds or subtracts each worker who has a place on one roster that they don't have on the other.
fn note_moves(edit changes: Map<Place, SignedEquation>, roster: Roster, other: Roster, sign: Sign) {
  // Each roster has its own order of places.
  on_other = roster.places.map(place => other.places.position(place).map(i => PlaceIndex(i)))
  for unknown, found in roster.place_indexes {
    here = found else continue
    if other.place_index(WorkerIndex(unknown)) is some(there) and on_other[Int(here)] == there {
      continue
    }

    place = roster.places.key_at(Int(here))
    changes.get_or_insert(place, SignedEquation()).push(SignedUnknown { unknown, sign })
  }
}

fn System.total_of(self, group: Selection) -> SignedEquation {
  var total = SignedEquation()
  for line in Set.of(group.lines) {
    for grade in Set.of(group.grades) {
      subtotal = @subtotals.get(Place { line, grade }) else continue
      total.push(SignedUnknown { unknown: subtotal, sign: :plus })
    }
  }

  total
}

// Gives a weight for each equation, so that their sum counts this unknown a positive number of
// times, and no other. Most weights stay 0.
//
// That's the same matrix turned on its side. The weights are now what's unknown, each by its
// equation's position, and each of this system's unknowns gets an equation that cancels it.
fn System.weights_leaving(self, left: Int) -> List<Integer> {
  var cancellations = List.filled(@unknown_count, SignedEquation())
  for position, equation in @equations {
    for it in equation {
      cancellations[it.unknown].push(SignedUnknown { ..it, unknown: position })
    }
  }

  // One more unknown says how many times `left` is counted.
  times_left = @equations.size
  cancellations[left].push(SignedUnknown { unknown: times_left, sign: :minus })
  guesses = List.filled(times_left, Integer.from_int(0)) + [Integer.from_int(1)]
  peeling.solve(cancellations, guesses, kept: times_left)
}
