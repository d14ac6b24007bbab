// Solves linear equations by Gaussian elimination. It uses integers of any size, so nothing is ever
// rounded, and it's meant for many thousands of equations that have a few unknowns each.
import big { Integer, Nat }

// How many times each unknown is counted, which is never 0. Their sum has to be 0.
pub type Equation = Map<Int, Integer>

// The equations need more arithmetic than `Budget` allows.
pub data TooHard {}

// Makes the equations hold, given a guess at each unknown. Those that the equations leave free keep
// their guesses, all multiplied by one positive number. `kept` is one of them, unless it has to
// be 0.
pub fn solve(
  take equations: List<Equation>,
  take guesses: List<Integer>,
  kept: Int? = none,
) -> List<Integer> {
  var matrix = Matrix(equations, guesses.size, kept), rows = List<Row>(), budget = Budget {}
  while matrix.next_pivot() is some((position, pivot)) {
    rows.push(matrix.eliminate(position, pivot, edit budget))
    guesses[pivot] = Integer.from_int(0)
  }

  // Later rows don't count this row's pivot, so going backward leaves them balanced.
  for Row { pivot, terms } in reverse rows {
    var excess = Integer.from_int(0)
    for unknown, times in terms {
      excess = excess.add(budget.multiply(times, guesses[unknown]))
    }

    (scale, correction) = budget.lowest_terms(terms[pivot], excess)
    if scale.magnitude != one {
      for edit guess in guesses { guess = budget.multiply(guess, scale) }
    }

    guesses[pivot] = correction.neg()
  }

  guesses
}

// An equation that settles its pivot, and doesn't count the pivot of any earlier row.
type Row { pivot: Int, terms: Equation }

// The equations that aren't rows yet.
type Matrix {
  equations: List<Equation>,
  uses: List<Set<Int>>,  // for each unknown, the positions of the equations that count it
  kept: Int?,

  // Each stripe, with every size that it has had.
  queue: Heap<(Int, Stripe)> = Heap(),
}

// A row or a column of the matrix.
type Stripe = equation(Int) | unknown(Int)

fn Matrix.new(take equations: List<Equation>, unknown_count: Int, kept: Int?) -> Matrix {
  var uses = List.filled(unknown_count, Set<Int>())
  for position, equation in equations {
    for unknown, _ in equation { uses[unknown].add(position) }
  }

  var matrix = Matrix { equations, uses, kept }
  for position in 0..matrix.equations.size { matrix.enqueue(:equation(position)) }
  for unknown in 0..unknown_count { matrix.enqueue(:unknown(unknown)) }
  matrix
}

// `kept` counts as the longest, so it's only a pivot when it's alone in an equation.
fn Matrix.size_of(self, stripe: Stripe) -> Int {
  match stripe {
    :equation(position) => @equations[position].size
    :unknown(unknown) => if unknown == @kept { Int.max_value() } else { @uses[unknown].size }
  }
}

fn Matrix.enqueue(edit self, stripe: Stripe) {
  size = @size_of(stripe)
  if size > 0 { @queue.push((size, stripe), is_shorter) }
}

fn is_shorter(a: (Int, Stripe), b: (Int, Stripe)) -> Bool { a.0 < b.0 }

// Gives an equation and one of its unknowns, where the shortest stripe meets the shortest that
// crosses it. That keeps the other equations short, and in any fixed order they'd soon fill up.
fn Matrix.next_pivot(edit self) -> (Int, Int)? {
  while @queue.pop(is_shorter) is some((size, stripe)) {
    if size != @size_of(stripe) { continue }
    crossings = match stripe {
      :equation(position) => @equations[position].map((unknown, _) => (position, unknown))
      :unknown(unknown) => @uses[unknown].map(position => (position, unknown))
    }

    return crossings.min_by(
      ((position, unknown)) => (
        @size_of(:unknown(unknown)),
        @size_of(:equation(position)),
        @equations[position][unknown].magnitude.bit_length(),
      )
    )
  }

  none
}

// Takes an equation out, and uses it to cancel the pivot in all the others.
fn Matrix.eliminate(edit self, position: Int, pivot: Int, edit budget: Budget) -> Row {
  row = Row { pivot, terms: replace(edit @equations[position], Equation()) }
  for unknown, _ in row.terms { @uses[unknown].swap_remove(position) }
  for other in @uses[pivot].keys() {
    @cancel_pivot(row, other, edit budget)
    @enqueue(:equation(other))
  }

  for unknown, _ in row.terms { @enqueue(:unknown(unknown)) }
  row
}

fn Matrix.cancel_pivot(edit self, row: Row, position: Int, edit budget: Budget) {
  edit equation = @equations[position]
  (scale, multiple) = budget.lowest_terms(row.terms[row.pivot], equation[row.pivot])
  is_scaled = scale.magnitude != one
  if is_scaled {
    for _, edit times in equation { times = budget.multiply(times, scale) }
  }

  for unknown, times in row.terms {
    product = budget.multiply(times, multiple)
    left = equation.get_or_insert(unknown, Integer.from_int(0)).sub(product)
    if left.is_zero() {
      equation.swap_remove(unknown)
      @uses[unknown].swap_remove(position)
    } else {
      equation[unknown] = left
      @uses[unknown].add(position)
    }
  }

  if is_scaled { budget.cancel_common_factor(edit equation) }
}

// ## Arithmetic

// Other saves wait while a question is tested, which solves two sets of equations. So each gets
// about a second and a half, in steps of about a nanosecond. A clock would make the outcome vary.
type Budget { steps_left: Int = 1_500_000_000 }

const steps_per_operation = 60

fn Budget.spend(edit self, operations: Int, a: Nat, b: Nat) {
  @steps_left -= operations * steps_per_operation + a.limbs.size * b.limbs.size
  if @steps_left < 0 { fail TooHard {} }
}

fn Budget.multiply(edit self, a: Integer, b: Integer) -> Integer {
  @spend(1, a.magnitude, b.magnitude)
  a.mul(b)
}

fn Budget.divide(edit self, number: Integer, factor: Integer) -> Integer {
  @spend(1, number.magnitude, factor.magnitude)
  number.div_rem_truncated(factor)?.quotient else panic("a common factor isn't 0")
}

// This takes about one division for each two bits that it gets rid of.
fn Budget.common_factor(edit self, a: Nat, b: Nat) -> Nat {
  factor = a.gcd(b)
  @spend(1 + max(0, min(a.bit_length(), b.bit_length()) - factor.bit_length()) / 2, a, b)
  factor
}

const one = Nat.from_u64(1)

// Returns the same ratio with no common factor, and with the first number positive. `a` isn't 0.
fn Budget.lowest_terms(edit self, a: Integer, b: Integer) -> (Integer, Integer) {
  factor = Integer.from_sign_and_magnitude(a.negative, @common_factor(a.magnitude, b.magnitude))
  (@divide(a, factor), @divide(b, factor))
}

fn Budget.cancel_common_factor(edit self, edit equation: Equation) {
  var factor = Nat.zero()
  for _, times in equation {
    factor = @common_factor(factor, times.magnitude)
    if factor == one { return }
  }

  divisor = factor.to_integer()
  for _, edit times in equation { times = @divide(times, divisor) }
}
