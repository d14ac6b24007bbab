// What it means for some totals to give away a worker's pay, and two short checks that settle it
// either way. Nothing here knows an amount, only who was where in each month.
part proofs/disclosure

import big { Integer }
import time { YearMonth }
import ../share/selection { Selection }
import ./rosters { Roster, Rosters, WorkerIndex }
import ./state { Place }

pub spec fn is_in(rosters: Rosters, group: Selection, worker: Text) -> Bool {
  rosters.place_of(group.month, worker) is some(place) and group.includes(place.line, place.grade)
}

// Multiply each group's total by its weight, and add them up. This is how many times one worker's
// pay is in the result. Fractions need no weights of their own, since they can be multiplied out.
pub spec fn times_counted(
  rosters: Rosters,
  groups: [Selection],
  weights: [Integer],
  worker: Text,
) -> Int {
  require weights.size == groups.size

  range_list(0, groups.size)
    .sum(i => if is_in(rosters, groups[i], worker) { weights[i].value() } else { 0 })
}

// The result is a multiple of this worker's pay, and has nobody else's in it.
pub spec fn isolates(
  rosters: Rosters,
  groups: [Selection],
  weights: [Integer],
  worker: Text,
) -> Bool {
  weights.size == groups.size
    and times_counted(rosters, groups, weights, worker) != 0
    and every other: Text {
      other == worker or times_counted(rosters, groups, weights, other) == 0
    }
}

// ## The evidence for a refusal

// A way to work out one worker's pay, with a weight for each group.
pub data Recipe { worker: Text, weights: List<Integer> }

pub fn is_recipe(rosters: Rosters, groups: [Selection], recipe: Recipe) -> Bool {
  claim if result { isolates(rosters, groups, recipe.weights, recipe.worker) }

  if recipe.weights.size != groups.size { return false }
  left = rosters.worker_index(recipe.worker) else return false
  for i, count in counts_of(rosters, groups, recipe.weights) {
    if count.is_zero() == (WorkerIndex(i) == left) { return false }
  }

  true
}

// How many times each worker is counted, by `WorkerIndex`.
fn counts_of(rosters: Rosters, groups: [Selection], weights: [Integer]) -> List<Integer> {
  require weights.size == groups.size
  claim result.size == rosters.workers.size
  claim every worker: Text {
    value_for(rosters, result, worker) == times_counted(rosters, groups, weights, worker)
  } by {
    all_months_count(rosters, groups, weights, worker)
  }

  var counts = List.filled(rosters.workers.size, Integer.from_int(0))
  months = rosters.by_month.keys()
  for done, month in months {
    invariant counts.size == rosters.workers.size
    invariant every worker: Text {
      value_for(rosters, counts, worker)
        == times_in(rosters, groups, weights, worker, months[..done])
    }

    roster = rosters.by_month[month]
    add_to_members(edit counts, roster, weights_by_place(roster, month, groups, weights))
    prove every worker: Text {
      value_for(rosters, counts, worker)
        == times_in(rosters, groups, weights, worker, months[..done + 1])
    } by {
      month_adds(rosters, groups, weights, worker, months, done)
    }
  }

  counts
}

fn add_to_members(edit counts: List<Integer>, roster: Roster, by_place: [Integer]) {
  proved require roster.fits(counts.size) and by_place.size == roster.places.size
  claim counts.size == old counts.size
  claim every i, count in counts {
    count.value()
      == (old counts)[i].value()
        + if roster.place_index(WorkerIndex(i)) is some(place_index) {
          by_place[Int(place_index)].value()
        } else {
          0
        }
  }

  for i in 0..counts.size {
    if roster.place_index(WorkerIndex(i)) is some(place_index) {
      counts[i] = counts[i].add(by_place[Int(place_index)])
    }
  }
}

// How many times the month's groups count a worker in each of its places, by `PlaceIndex`.
fn weights_by_place(
  roster: Roster,
  month: YearMonth,
  groups: [Selection],
  weights: [Integer],
) -> List<Integer> {
  require weights.size == groups.size
  claim result.size == roster.places.size
  claim every i, sum in result {
    sum.value() == times_at(groups, weights, month, roster.places.key_at(i))
  }

  var sums = List.filled(roster.places.size, Integer.from_int(0))
  for done, group in groups {
    invariant every i, sum in sums {
      sum.value() == times_at(groups[..done], weights[..done], month, roster.places.key_at(i))
    }

    if group.month != month or weights[done].is_zero() { continue }
    for i, edit sum in sums {
      place = roster.places.key_at(i)
      if group.includes(place.line, place.grade) { sum = sum.add(weights[done]) }
    }
  }

  sums
}

// ## The evidence for an answer

// A rise or a cut in each worker's pay, by `WorkerIndex`.
pub type Shifts = List<Integer>

// Returns true if the shifts change everyone's pay, and yet no group's total. The totals then fit
// two payrolls that differ for every worker, so they can't settle what any of them was paid.
pub fn is_cover(rosters: Rosters, groups: [Selection], shifts: Shifts) -> Bool {
  claim if result { covers(rosters, groups, shifts) }

  if shifts.size != rosters.workers.size or shifts.any(shift => shift.is_zero()) { return false }
  for month, _ in rosters.by_month {
    invariant every group in groups { _rest.has(group.month) or is_covered(rosters, group, shifts) }

    changes = changes_by_place(rosters, month, shifts)
    for group in groups {
      if group.month == month and not change_in_total(changes, group).is_zero() { return false }
    }
  }

  true
}

// What the shifts of one place's workers add up to.
data Change { place: Place, sum: Integer }

fn changes_by_place(rosters: Rosters, month: YearMonth, shifts: Shifts) -> List<Change> {
  require rosters.by_month.has(month) and shifts.size == rosters.workers.size
  claim every group: Selection {
    group.month != month
      or change_within(result, group)
        == shift_within(rosters, group, shifts, rosters.workers.keys())
  }

  roster = rosters.by_month[month]
  var changes = roster.places.map(place => Change { place, sum: Integer.from_int(0) })
  for done, shift in shifts {
    invariant changes.size == roster.places.size
    invariant every i, it in changes { it.place == roster.places.key_at(i) }
    invariant every group: Selection {
      group.month != month
        or change_within(changes, group)
          == shift_within(rosters, group, shifts, rosters.workers.keys()[..done])
    }

    place_index = roster.place_index(WorkerIndex(done)) else continue
    edit change = changes[Int(place_index)]
    change.sum = change.sum.add(shift)
  }

  changes
}

fn change_in_total(changes: [Change], group: Selection) -> Integer {
  claim result.value() == change_within(changes, group)

  var total = Integer.from_int(0)
  for Change { place, sum } in changes {
    if group.includes(place.line, place.grade) { total = total.add(sum) }
  }

  total
}
