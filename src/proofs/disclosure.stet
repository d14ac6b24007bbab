// Why a cover hides everyone. The shifts change no total, so they don't change any combination of
// totals. But they would change one that had only a single worker's pay in it.
part of disclosure

spec fn value_for(rosters: Rosters, by_worker: [Integer], worker: Text) -> Int {
  index = rosters.worker_index(worker) else return 0
  if by_worker.get(Int(index)) is some(found) { found.value() } else { 0 }
}

spec fn change_within(changes: [Change], group: Selection) -> Int {
  changes.sum(it => if group.includes(it.place.line, it.place.grade) { it.sum.value() } else { 0 })
}

spec fn shift_within(rosters: Rosters, group: Selection, shifts: Shifts, workers: [Text]) -> Int {
  workers.sum(worker => if is_in(rosters, group, worker) {
    value_for(rosters, shifts, worker)
  } else {
    0
  })
}

spec fn is_covered(rosters: Rosters, group: Selection, shifts: Shifts) -> Bool {
  shift_within(rosters, group, shifts, rosters.workers.keys()) == 0 and every worker: Text {
    not is_in(rosters, group, worker) or value_for(rosters, shifts, worker) != 0
  }
}

pub spec fn covers(rosters: Rosters, groups: [Selection], shifts: Shifts) -> Bool {
  every group in groups { is_covered(rosters, group, shifts) }
}

pub spec fn has_cover(rosters: Rosters, groups: [Selection]) -> Bool {
  any shifts: Shifts { covers(rosters, groups, shifts) }
}

pub proof fn cover_hides(
  rosters: Rosters,
  groups: [Selection],
  shifts: Shifts,
  weights: [Integer],
  worker: Text,
) {
  require covers(rosters, groups, shifts)
  claim not isolates(rosters, groups, weights, worker)

  if isolates(rosters, groups, weights, worker) {
    combination_is_unchanged(rosters, groups, shifts, weights)
    prove any group in groups { is_in(rosters, group, worker) }
    prove value_for(rosters, shifts, worker) != 0
    workers = rosters.workers.keys()
    if workers.find(worker) is some(at) {
      sum_differs_at(workers, at, other => effect(rosters, groups, shifts, weights, other), _ => 0)
    }
  }
}

// How much one worker's shift changes the combination.
spec fn effect(
  rosters: Rosters,
  groups: [Selection],
  shifts: Shifts,
  weights: [Integer],
  worker: Text,
) -> Int {
  require weights.size == groups.size

  value_for(rosters, shifts, worker) * times_counted(rosters, groups, weights, worker)
}

// No combination of the totals is changed. This goes by induction on the number of groups.
proof fn combination_is_unchanged(
  rosters: Rosters,
  groups: [Selection],
  shifts: Shifts,
  weights: [Integer],
) {
  require covers(rosters, groups, shifts) and weights.size == groups.size
  claim rosters.workers.keys().sum(worker => effect(rosters, groups, shifts, weights, worker)) == 0

  last = groups.size - 1
  if last >= 0 {
    combination_is_unchanged(rosters, groups[..last], shifts, weights[..last])
    last_group_adds(rosters, groups, shifts, weights, rosters.workers.keys())
  }
}

proof fn last_group_adds(
  rosters: Rosters,
  groups: [Selection],
  shifts: Shifts,
  weights: [Integer],
  workers: [Text],
) {
  require weights.size == groups.size > 0

  spec last = groups.size - 1
  claim workers.sum(worker => effect(rosters, groups, shifts, weights, worker))
    == workers.sum(worker => effect(rosters, groups[..last], shifts, weights[..last], worker))
      + weights[last].value() * shift_within(rosters, groups[last], shifts, workers)

  if workers.last() is some(worker) {
    last_group_adds(rosters, groups, shifts, weights, workers[..workers.size - 1])
    last_group_counts(rosters, groups, weights, worker)
  }
}

pub proof fn last_group_counts(
  rosters: Rosters,
  groups: [Selection],
  weights: [Integer],
  worker: Text,
) {
  require weights.size == groups.size > 0

  spec last = groups.size - 1
  claim times_counted(rosters, groups, weights, worker)
    == times_counted(rosters, groups[..last], weights[..last], worker)
      + if is_in(rosters, groups[last], worker) { weights[last].value() } else { 0 }
}

// ## Counting a month at a time

// How many times the month's groups count someone who is in this place.
spec fn times_at(groups: [Selection], weights: [Integer], month: YearMonth, place: Place) -> Int {
  require weights.size == groups.size

  range_list(0, groups.size).sum(i => {
    if groups[i].month == month and groups[i].includes(place.line, place.grade) {
      weights[i].value()
    } else {
      0
    }
  })
}

// How many times these months' groups count the worker.
spec fn times_in(
  rosters: Rosters,
  groups: [Selection],
  weights: [Integer],
  worker: Text,
  months: [YearMonth],
) -> Int {
  require weights.size == groups.size

  range_list(0, groups.size).sum(i => {
    if months.has(groups[i].month) and is_in(rosters, groups[i], worker) {
      weights[i].value()
    } else {
      0
    }
  })
}

proof fn month_adds(
  rosters: Rosters,
  groups: [Selection],
  weights: [Integer],
  worker: Text,
  months: [YearMonth],
  done: Int,
) {
  require weights.size == groups.size and 0 <= done < months.size
  require not months[..done].has(months[done])
  claim times_in(rosters, groups, weights, worker, months[..done + 1])
    == times_in(rosters, groups, weights, worker, months[..done])
      + if rosters.place_of(months[done], worker) is some(place) {
        times_at(groups, weights, months[done], place)
      } else {
        0
      }

  last = groups.size - 1
  if last >= 0 {
    month_adds(rosters, groups[..last], weights[..last], worker, months, done)
  }
}

proof fn all_months_count(rosters: Rosters, groups: [Selection], weights: [Integer], worker: Text) {
  require weights.size == groups.size
  claim times_in(rosters, groups, weights, worker, rosters.by_month.keys())
    == times_counted(rosters, groups, weights, worker)
}
