// Why a cover hides everyone. The shifts change no total, so they don't change any combination of
// totals. But they would change one that had only a single worker's pay in it.
part of disclosure

spec fn value_for(numbers: Map<Text, Integer>, worker: Text) -> Int {
  if numbers.get(worker) is some(number) { number.value() } else { 0 }
}

spec fn change_within(changes: Map<Place, Integer>, group: Selection) -> Int {
  changes.entry_list()
    .sum(it => if group.includes(it.key.line, it.key.grade) { it.value.value() } else { 0 })
}

spec fn shift_on(roster: Roster, group: Selection, shifts: Shifts, workers: [Text]) -> Int {
  workers.sum(worker => if is_on(roster, group, worker) { value_for(shifts, worker) } else { 0 })
}

spec fn shift_within(rosters: Rosters, group: Selection, shifts: Shifts, workers: [Text]) -> Int {
  if rosters.get(group.month) is some(roster) {
    shift_on(roster, group, shifts, workers)
  } else {
    0
  }
}

spec fn is_covered(rosters: Rosters, group: Selection, shifts: Shifts) -> Bool {
  shift_within(rosters, group, shifts, shifts.keys()) == 0 and every worker: Text {
    not is_in(rosters, group, worker) or value_for(shifts, worker) != 0
  }
}

pub spec fn covers(rosters: Rosters, groups: [Selection], shifts: Shifts) -> Bool {
  every group in groups { is_covered(rosters, group, shifts) }
}

pub spec fn has_cover(rosters: Rosters, groups: [Selection]) -> Bool {
  any shifts: Shifts { covers(rosters, groups, shifts) }
}

pub proof fn cover_hides(
  rosters: Rosters,
  groups: [Selection],
  shifts: Shifts,
  weights: [Integer],
  worker: Text,
) {
  require covers(rosters, groups, shifts)
  claim not isolates(rosters, groups, weights, worker)

  if isolates(rosters, groups, weights, worker) {
    combination_is_unchanged(rosters, groups, shifts, weights)
    prove any group in groups { is_in(rosters, group, worker) }
    prove value_for(shifts, worker) != 0
    workers = shifts.keys()
    if workers.find(worker) is some(at) {
      sum_differs_at(workers, at, other => effect(rosters, groups, shifts, weights, other), _ => 0)
    }
  }
}

// How much one worker's shift changes the combination.
spec fn effect(
  rosters: Rosters,
  groups: [Selection],
  shifts: Shifts,
  weights: [Integer],
  worker: Text,
) -> Int {
  require weights.size == groups.size

  value_for(shifts, worker) * times_counted(rosters, groups, weights, worker)
}

// No combination of the totals is changed. This goes by induction on the number of groups.
proof fn combination_is_unchanged(
  rosters: Rosters,
  groups: [Selection],
  shifts: Shifts,
  weights: [Integer],
) {
  require covers(rosters, groups, shifts) and weights.size == groups.size
  claim shifts.keys().sum(worker => effect(rosters, groups, shifts, weights, worker)) == 0

  last = groups.size - 1
  if last >= 0 {
    combination_is_unchanged(rosters, groups[..last], shifts, weights[..last])
    last_group_adds(rosters, groups, shifts, weights, shifts.keys())
  }
}

proof fn last_group_adds(
  rosters: Rosters,
  groups: [Selection],
  shifts: Shifts,
  weights: [Integer],
  workers: [Text],
) {
  require weights.size == groups.size > 0

  spec last = groups.size - 1
  claim workers.sum(worker => effect(rosters, groups, shifts, weights, worker))
    == workers.sum(worker => effect(rosters, groups[..last], shifts, weights[..last], worker))
      + weights[last].value() * shift_within(rosters, groups[last], shifts, workers)

  if workers.last() is some(worker) {
    last_group_adds(rosters, groups, shifts, weights, workers[..workers.size - 1])
    last_group_counts(rosters, groups, weights, worker)
  }
}

pub proof fn last_group_counts(
  rosters: Rosters,
  groups: [Selection],
  weights: [Integer],
  worker: Text,
) {
  require weights.size == groups.size > 0

  spec last = groups.size - 1
  claim times_counted(rosters, groups, weights, worker)
    == times_counted(rosters, groups[..last], weights[..last], worker)
      + if is_in(rosters, groups[last], worker) { weights[last].value() } else { 0 }
}
