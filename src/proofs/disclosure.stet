// Why a cover hides everyone. The shifts change no total, so they don't change any combination of
// totals. But they would change one that had only a single worker's pay in it.
part of disclosure

spec fn shift_of(shifts: Shifts, card: Text) -> Int {
  if shifts.get(card) is some(shift) { shift.value() } else { 0 }
}

spec fn shift_within(group: Group, shifts: Shifts, cards: [Text]) -> Int {
  cards.sum(card => if group.has(card) { shift_of(shifts, card) } else { 0 })
}

pub spec fn covers(groups: [Group], shifts: Shifts) -> Bool {
  every group in groups {
    shift_within(group, shifts, shifts.keys()) == 0
      and every card in group { shift_of(shifts, card) != 0 }
  }
}

pub spec fn has_cover(groups: [Group]) -> Bool {
  any shifts: Shifts { covers(groups, shifts) }
}

proof fn cover_hides_everyone(groups: [Group], shifts: Shifts) {
  require covers(groups, shifts)
  claim hides_everyone(groups)

  prove every weights: List<Integer> {
    every card: Text { not isolates(groups, weights, card) }
  } by {
    cover_hides(groups, shifts, weights, card)
  }
}

pub proof fn cover_hides(groups: [Group], shifts: Shifts, weights: [Integer], card: Text) {
  require covers(groups, shifts)
  claim not isolates(groups, weights, card)

  if isolates(groups, weights, card) {
    combination_is_unchanged(groups, shifts, weights)
    prove any group in groups { group.has(card) }
    prove shift_of(shifts, card) != 0
    cards = shifts.keys()
    if cards.find(card) is some(at) {
      sum_differs_at(cards, at, other => effect(groups, shifts, weights, other), _ => 0)
    }
  }
}

// How much one worker's shift changes the combination.
spec fn effect(groups: [Group], shifts: Shifts, weights: [Integer], card: Text) -> Int {
  require weights.size == groups.size

  shift_of(shifts, card) * times_counted(groups, weights, card)
}

// No combination of the totals is changed. This goes by induction on the number of groups.
proof fn combination_is_unchanged(groups: [Group], shifts: Shifts, weights: [Integer]) {
  require covers(groups, shifts) and weights.size == groups.size
  claim shifts.keys().sum(card => effect(groups, shifts, weights, card)) == 0

  last = groups.size - 1
  if last >= 0 {
    combination_is_unchanged(groups[..last], shifts, weights[..last])
    last_group_adds(groups, shifts, weights, shifts.keys())
  }
}

proof fn last_group_adds(groups: [Group], shifts: Shifts, weights: [Integer], cards: [Text]) {
  require weights.size == groups.size > 0

  spec last = groups.size - 1
  claim cards.sum(card => effect(groups, shifts, weights, card))
    == cards.sum(card => effect(groups[..last], shifts, weights[..last], card))
      + weights[last].value() * shift_within(groups[last], shifts, cards)

  if cards.last() is some(card) {
    last_group_adds(groups, shifts, weights, cards[..cards.size - 1])
    last_group_counts(groups, weights, card)
  }
}

pub proof fn last_group_counts(groups: [Group], weights: [Integer], card: Text) {
  require weights.size == groups.size > 0

  spec last = groups.size - 1
  claim times_counted(groups, weights, card)
    == times_counted(groups[..last], weights[..last], card)
      + if groups[last].has(card) { weights[last].value() } else { 0 }
}

proof fn outsider_is_not_counted(groups: [Group], weights: [Integer], card: Text) {
  require weights.size == groups.size
  require every group in groups { not group.has(card) }
  claim times_counted(groups, weights, card) == 0
}
