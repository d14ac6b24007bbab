// What it means for some totals to give away a worker's pay, and two short checks that settle it
// either way. Nothing here knows an amount, only who was where in each month.
part proofs/disclosure

import big { Integer }
import time { YearMonth }
import ../share/selection { Selection }
import ./state { Place }

// Each worker's line and grade in one month.
pub type Roster = Map<Text, Place>
pub type Rosters = Map<YearMonth, Roster>

spec fn is_on(roster: Roster, group: Selection, worker: Text) -> Bool {
  roster.get(worker) is some(place) and group.includes(place.line, place.grade)
}

pub spec fn is_in(rosters: Rosters, group: Selection, worker: Text) -> Bool {
  rosters.get(group.month) is some(roster) and is_on(roster, group, worker)
}

// Multiply each group's total by its weight, and add them up. This is how many times one worker's
// pay is in the result. Fractions need no weights of their own, since they can be multiplied out.
pub spec fn times_counted(
  rosters: Rosters,
  groups: [Selection],
  weights: [Integer],
  worker: Text,
) -> Int {
  require weights.size == groups.size

  range_list(0, groups.size)
    .sum(i => if is_in(rosters, groups[i], worker) { weights[i].value() } else { 0 })
}

// The result is a multiple of this worker's pay, and has nobody else's in it.
pub spec fn isolates(
  rosters: Rosters,
  groups: [Selection],
  weights: [Integer],
  worker: Text,
) -> Bool {
  weights.size == groups.size
    and times_counted(rosters, groups, weights, worker) != 0
    and every other: Text {
      other == worker or times_counted(rosters, groups, weights, other) == 0
    }
}

// ## The evidence for a refusal

// A way to work out one worker's pay, with a weight for each group.
pub data Recipe { worker: Text, weights: List<Integer> }

pub fn is_recipe(rosters: Rosters, groups: [Selection], recipe: Recipe) -> Bool {
  claim if result { isolates(rosters, groups, recipe.weights, recipe.worker) }

  if recipe.weights.size != groups.size { return false }
  var counts = Map<Text, Integer>()
  for i, group in groups {
    invariant every worker: Text {
      value_for(counts, worker) == times_counted(rosters, groups[..i], recipe.weights[..i], worker)
    }

    if not recipe.weights[i].is_zero() and rosters.get(group.month) is some(roster) {
      add_to_members(edit counts, roster, group, recipe.weights[i])
    }
  }

  counts.has(recipe.worker)
    and counts.all((worker, count) => count.is_zero() != (worker == recipe.worker))
}

fn add_to_members(
  edit counts: Map<Text, Integer>,
  roster: Roster,
  group: Selection,
  weight: Integer,
) {
  claim every worker: Text {
    value_for(counts, worker)
      == value_for(old counts, worker)
        + if is_on(roster, group, worker) { weight.value() } else { 0 }
  }

  for worker, place in roster {
    if group.includes(place.line, place.grade) {
      edit count = counts.get_or_insert(worker, Integer.from_int(0))
      count = count.add(weight)
    }
  }
}

// ## The evidence for an answer

// A rise or a cut in each worker's pay.
pub type Shifts = Map<Text, Integer>

// Returns true if the shifts change everyone's pay, and yet no group's total. The totals then fit
// two payrolls that differ for every worker, so they can't settle what any of them was paid.
pub fn is_cover(rosters: Rosters, groups: [Selection], shifts: Shifts) -> Bool {
  claim if result { covers(rosters, groups, shifts) }

  for month, roster in rosters {
    invariant every group in groups { _rest.has(group.month) or is_covered(rosters, group, shifts) }

    if not roster.all((worker, _) => shifts.get(worker)?.is_zero() == false) { return false }
    changes = changes_by_place(roster, shifts)
    for group in groups {
      if group.month == month and not change_in_total(changes, group).is_zero() { return false }
    }
  }

  true
}

fn changes_by_place(roster: Roster, shifts: Shifts) -> Map<Place, Integer> {
  claim every group: Selection {
    change_within(result, group) == shift_on(roster, group, shifts, shifts.keys())
  }

  var changes = Map<Place, Integer>()
  workers = shifts.keys()
  for done, worker in workers {
    invariant every group: Selection {
      change_within(changes, group) == shift_on(roster, group, shifts, workers[..done])
    }

    place = roster.get(worker) else continue
    edit change = changes.get_or_insert(place, Integer.from_int(0))
    change = change.add(shifts[worker])
  }

  changes
}

fn change_in_total(changes: Map<Place, Integer>, group: Selection) -> Integer {
  claim result.value() == change_within(changes, group)

  var sum = Integer.from_int(0)
  for place, change in changes {
    if group.includes(place.line, place.grade) { sum = sum.add(change) }
  }

  sum
}
