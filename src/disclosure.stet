// What it means for some totals to give away a worker's pay, and two short checks that settle it
// either way. Nothing here knows an amount: a group is just the card numbers of those in it.
part proofs/disclosure

import big { Integer }

pub type Group = Set<Text>

// Multiply each group's total by its weight, and add them up. This is how many times one worker's
// pay is in the result. Fractions need no weights of their own, since they can be multiplied out.
pub spec fn times_counted(groups: [Group], weights: [Integer], card: Text) -> Int {
  require weights.size == groups.size

  range_list(0, groups.size).sum(i => if groups[i].has(card) { weights[i].value() } else { 0 })
}

// The result is a multiple of this worker's pay, and has nobody else's in it.
pub spec fn isolates(groups: [Group], weights: [Integer], card: Text) -> Bool {
  weights.size == groups.size
    and times_counted(groups, weights, card) != 0
    and every other: Text { other == card or times_counted(groups, weights, other) == 0 }
}

pub spec fn hides_everyone(groups: [Group]) -> Bool {
  every weights: List<Integer> {
    every card: Text { not isolates(groups, weights, card) }
  }
}

// ## The evidence for a refusal

// A way to work out one worker's pay, with a weight for each group.
pub data Recipe { card: Text, weights: List<Integer> }

pub fn is_recipe(groups: [Group], recipe: Recipe) -> Bool {
  claim if result { isolates(groups, recipe.weights, recipe.card) }

  if recipe.weights.size != groups.size { return false }
  if count(groups, recipe.weights, recipe.card).is_zero() { return false }
  cards = everyone_in(groups)
  for card in cards {
    if card != recipe.card and not count(groups, recipe.weights, card).is_zero() { return false }
  }

  prove every card: Text {
    if not cards.has(card) { times_counted(groups, recipe.weights, card) == 0 }
  } by {
    outsider_is_not_counted(groups, recipe.weights, card)
  }

  true
}

pub fn count(groups: [Group], weights: [Integer], card: Text) -> Integer {
  require weights.size == groups.size
  claim result.value() == times_counted(groups, weights, card)

  var sum = Integer.from_int(0)
  for i in 0..groups.size {
    if groups[i].has(card) { sum = sum.add(weights[i]) }
  }

  sum
}

fn everyone_in(groups: [Group]) -> Set<Text> {
  claim every group in groups {
    every card in group { result.has(card) }
  }

  var cards = Set<Text>()
  for group in groups {
    for card in group { cards.add(card) }
  }

  cards
}

// ## The evidence for an answer

// A rise or a cut in each worker's pay, by card number.
pub type Shifts = Map<Text, Integer>

// Returns true if the shifts change everyone's pay, and yet no group's total. The totals then fit
// two payrolls that differ for every worker, so they can't settle what any of them was paid.
pub fn is_cover(groups: [Group], shifts: Shifts) -> Bool {
  claim if result { covers(groups, shifts) and hides_everyone(groups) }

  for card in everyone_in(groups) {
    shift = shifts.get(card) else return false
    if shift.is_zero() { return false }
  }

  for group in groups {
    if not change_in_total(group, shifts).is_zero() { return false }
  }

  proof cover_hides_everyone(groups, shifts)
  true
}

fn change_in_total(group: Group, shifts: Shifts) -> Integer {
  claim result.value() == shift_within(group, shifts, shifts.keys())

  var sum = Integer.from_int(0)
  for card in shifts.keys() {
    if group.has(card) and shifts.get(card) is some(shift) { sum = sum.add(shift) }
  }

  sum
}
