// Decides whether some totals give away a worker's pay, by Gaussian elimination. It uses integers
// of any size, so nothing is ever rounded.
//
// The elimination only proposes evidence. The proved checks in disclosure.stet have the last word.
import big { Integer, Nat }
import random
import ./disclosure { Group, Recipe, Shifts }

// Returns a way to work out one worker's pay from these groups' totals, or none if there isn't any.
pub fn find_leak(groups: [Group]) -> Recipe? {
  claim if result is some(recipe) {
    disclosure.isolates(groups, recipe.weights, recipe.card)
  } else {
    disclosure.has_cover(groups) and disclosure.hides_everyone(groups)
  }

  match find_evidence(groups) {
    :cover(shifts) if disclosure.is_cover(groups, shifts) => none
    :leak(recipe) if disclosure.is_recipe(groups, recipe) => recipe
    else => panic("the elimination's evidence is wrong")
  }
}

type Evidence = cover(Shifts) | leak(Recipe)

// A worker whose pay can be worked out gets no shift in any attempt at a cover. Another worker may
// get none by chance, and then we try again with larger shifts.
fn find_evidence(groups: [Group]) -> Evidence {
  echelon = Echelon(groups)
  for bits in 2..=62 by 20 {
    shifts = echelon.balanced_shifts(1 << bits)
    unmoved = shifts.find_where(shift => shift.is_zero()) else {
      var by_card = Shifts()
      for worker, card in echelon.cards { by_card[card] = shifts[worker] }
      return :cover(by_card)
    }

    if echelon.recipe_for(unmoved) is some(recipe) { return :leak(recipe) }
  }

  panic("shifts that large don't cancel by chance")
}

// A combination of totals, with a weight for each group. It counts the worker `pivot` this many
// times, which isn't 0, and doesn't count the pivot of any earlier row.
type Row { weights: List<Integer>, pivot: Int, pivot_count: Integer }

// The groups in row echelon form. Workers and groups go by their positions here. A row has only its
// weights and not its count of each worker, since there are far fewer groups than workers.
type Echelon {
  group_count: Int,
  cards: List<Text> = [],
  memberships: List<List<Int>> = [],  // for each worker, the groups that they're in
  rows: List<Row> = [],
}

fn Echelon.new(groups: [Group]) -> Echelon {
  var by_card = Map<Text, List<Int>>()
  for position, group in groups {
    for card in group { by_card.get_or_insert(card, []).push(position) }
  }

  var echelon = Echelon {
    group_count: groups.size,
    cards: by_card.keys(),
    memberships: by_card.values(),
  }

  // Workers who are in just the same groups are always counted alike, so one stands for them all.
  var one_of_each = Map<List<Int>, Int>()
  for worker, membership in echelon.memberships { one_of_each[membership] = worker }
  candidates = one_of_each.values()
  for group in 0..groups.size { echelon.add_row(group, candidates) }
  echelon
}

// A group adds no row if its total follows from the earlier ones.
fn Echelon.add_row(edit self, group: Int, candidates: [Int]) {
  weights = @reduce(group)
  pivot = candidates.first_where(worker => not @count(weights, worker).is_zero()) else return
  @rows.push(Row { pivot_count: @count(weights, pivot), weights, pivot })
}

// Takes multiples of the rows from a group's total, until it counts none of their pivots.
fn Echelon.reduce(self, group: Int) -> List<Integer> {
  var weights = List.filled(group, Integer.from_int(0))
  weights.push(Integer.from_int(1))
  for row in @rows {
    count = @count(weights, row.pivot)
    if count.is_zero() { continue }
    (scale, multiple) = lowest_terms(row.pivot_count, count)
    scale_all(edit weights, scale)
    for i, weight in row.weights {
      if not weight.is_zero() { weights[i] = weights[i].sub(weight.mul(multiple)) }
    }

    if scale.magnitude != one { cancel_common_factor(edit weights) }
  }

  weights
}

// How many times a combination counts a worker. Groups beyond its weights have a weight of 0.
fn Echelon.count(self, weights: [Integer], worker: Int) -> Integer {
  var sum = Integer.from_int(0)
  for group in @memberships[worker] {
    if group >= weights.size { break }
    if not weights[group].is_zero() { sum = sum.add(weights[group]) }
  }

  sum
}

// Asks for the total of a group that has just this worker. If that follows from the other totals,
// the weights that cancel it are the recipe.
fn Echelon.recipe_for(self, worker: Int) -> Recipe? {
  var extended = copy self
  extended.memberships[worker].push(@group_count)
  weights = extended.reduce(@group_count)
  for other in 0..@cards.size {
    if not extended.count(weights, other).is_zero() { return none }
  }

  Recipe { card: @cards[worker], weights: weights[..@group_count] }
}

// Gives each worker a shift from 1 to `limit`, and then corrects the pivots' until no total
// changes. The seed is fixed, so the same groups always get the same evidence.
fn Echelon.balanced_shifts(self, limit: Int) -> List<Integer> {
  var rng = random.new(1)
  var shifts = List<Integer>(), changes = List.filled(@group_count, Integer.from_int(0))
  for membership in @memberships {
    shift = Integer.from_int(1 + rng.below(limit))
    for group in membership { changes[group] = changes[group].add(shift) }
    shifts.push(shift)
  }

  // Later rows don't count this row's pivot, so going backward leaves them balanced.
  for row in reverse @rows {
    var excess = Integer.from_int(0)
    for group, weight in row.weights { excess = excess.add(weight.mul(changes[group])) }
    (scale, correction) = lowest_terms(row.pivot_count, excess)
    scale_all(edit shifts, scale)
    scale_all(edit changes, scale)
    shifts[row.pivot] = shifts[row.pivot].sub(correction)
    for group in @memberships[row.pivot] { changes[group] = changes[group].sub(correction) }
  }

  shifts
}

// ## Keeping the numbers small

const one = Nat.from_u64(1)

// Returns the same ratio with no common factor, and with the first number positive. `a` isn't 0.
fn lowest_terms(a: Integer, b: Integer) -> (Integer, Integer) {
  factor = Integer.from_sign_and_magnitude(a.negative, a.magnitude.gcd(b.magnitude))
  (divide(a, factor), divide(b, factor))
}

fn scale_all(edit numbers: List<Integer>, scale: Integer) {
  if scale.magnitude == one { return }
  for edit number in numbers {
    if not number.is_zero() { number = number.mul(scale) }
  }
}

fn cancel_common_factor(edit numbers: List<Integer>) {
  var factor = Nat.zero()
  for number in numbers {
    factor = factor.gcd(number.magnitude)
    if factor == one { return }
  }

  divisor = factor.to_integer()
  for edit number in numbers { number = divide(number, divisor) }
}

fn divide(number: Integer, factor: Integer) -> Integer {
  number.div_rem_truncated(factor)?.quotient else panic("a common factor isn't 0")
}
