// Solves equations whose unknowns are each added or subtracted once. Most of an audit's can be
// peeled off one by one, just by counting, and only the core that's left needs elimination.
import big { Integer }
import ./equations { Equation }

// These have to come to 0, and no unknown is among them twice. It says what an `Equation` of ones
// and minus ones would. But that's a map of big integers, which elimination needs, and building one
// for each of an audit's equations would take longer than peeling them.
pub type SignedEquation = List<SignedUnknown>
pub data SignedUnknown { unknown: Int, sign: Sign }

pub table Sign | times: Int {
  plus         | 1
  minus        | -1
}

// Does what `equations.solve` would.
pub fn solve(
  signed: [SignedEquation],
  take guesses: List<Integer>,
  kept: Int? = none,
) -> List<Integer> {
  var peeler = Peeler(signed, guesses.size), peeled = List<(Int, Int)>()
  while peeler.next_pivot(signed, kept) is some((position, pivot)) {
    peeler.peel(signed[position], position, pivot)
    peeled.push((position, pivot))
    guesses[pivot] = Integer.from_int(0)
  }

  var values = equations.solve(peeler.core(signed), guesses, kept: kept)

  // An equation that was peeled later only counts this pivot if it's 0, so it stays balanced.
  for (position, pivot) in reverse peeled {
    var excess = Integer.from_int(0), pivot_sign = Sign.minus
    for SignedUnknown { unknown, sign } in signed[position] {
      if unknown == pivot {
        pivot_sign = sign
      } else {
        value = values[unknown]
        excess = if sign is :plus { excess.add(value) } else { excess.sub(value) }
      }
    }

    values[pivot] = if pivot_sign is :plus { excess.neg() } else { excess }
  }

  values
}

type Peeler {
  uses: List<List<Int>>,      // for each unknown, the positions of the equations that count it
  unknowns_left: Countdowns,  // in each equation, by its position
  uses_left: Countdowns,      // of each unknown
}

fn Peeler.new(signed: [SignedEquation], unknown_count: Int) -> Peeler {
  var uses = List.filled(unknown_count, List<Int>())
  for position, equation in signed {
    for it in equation { uses[it.unknown].push(position) }
  }

  Peeler {
    unknowns_left: Countdowns(signed.map(equation => equation.size)),
    uses_left: Countdowns(uses.map(positions => positions.size)),
    uses,
  }
}

// Gives an equation's position, and one of its unknowns. An unknown that's alone in an equation is
// 0. One that's only in one equation can balance it, whatever the others are.
fn Peeler.next_pivot(edit self, signed: [SignedEquation], kept: Int?) -> (Int, Int)? {
  if @unknowns_left.next_at_one() is some(position) {
    alone = signed[position].first_where(it => @uses_left.has_any(it.unknown))
    return (position, alone?.unknown else panic("one unknown is left"))
  }

  while @uses_left.next_at_one() is some(unknown) {
    if unknown == kept { continue }
    only_use = @uses[unknown].first_where(position => @unknowns_left.has_any(position))
    return (only_use else panic("one use is left"), unknown)
  }

  none
}

fn Peeler.peel(edit self, equation: SignedEquation, position: Int, pivot: Int) {
  @unknowns_left.clear(position)
  @uses_left.clear(pivot)
  for it in equation { @uses_left.count_down(it.unknown) }
  for other in @uses[pivot] { @unknowns_left.count_down(other) }
}

fn Peeler.core(self, signed: [SignedEquation]) -> List<Equation> {
  var core = List<Equation>()
  for position, whole in signed {
    if not @unknowns_left.has_any(position) { continue }
    var equation = Equation()
    for SignedUnknown { unknown, sign } in whole {
      if @uses_left.has_any(unknown) { equation[unknown] = Integer.from_int(sign.times) }
    }

    core.push(equation)
  }

  core
}

// Some counts that only go down, and the indexes of those that may be down to one.
type Countdowns { counts: List<Int>, to_try: List<Int> }

fn Countdowns.new(take counts: List<Int>) -> Countdowns {
  Countdowns { to_try: List.filled_by(counts.size, index => index), counts }
}

fn Countdowns.has_any(self, index: Int) -> Bool { @counts[index] > 0 }

fn Countdowns.clear(edit self, index: Int) { @counts[index] = 0 }

fn Countdowns.count_down(edit self, index: Int) {
  if @counts[index] == 0 { return }
  @counts[index] -= 1
  if @counts[index] == 1 { @to_try.push(index) }
}

fn Countdowns.next_at_one(edit self) -> Int? {
  while @to_try.pop() is some(index) {
    if @counts[index] == 1 { return index }
  }

  none
}
