// Solves equations whose unknowns are each added or subtracted once. Most of an audit's can be
// peeled off one by one, just by counting, and only the core that's left needs elimination.
import big { Integer }
import ./equations { Equation }

// An unknown is only in one of a sum's terms. They have to come to 0.
pub type Sum = List<Term>
pub data Term { unknown: Int, is_added: Bool }

// Does what `equations.solve` would.
pub fn solve(sums: [Sum], take guesses: List<Integer>, kept: Int? = none) -> List<Integer> {
  var peeler = Peeler(sums, guesses.size), peeled = List<(Int, Int)>()
  while peeler.next_pivot(sums, kept) is some((position, pivot)) {
    peeler.peel(sums[position], position, pivot)
    peeled.push((position, pivot))
    guesses[pivot] = Integer.from_int(0)
  }

  var values = equations.solve(peeler.core(sums), guesses, kept: kept)

  // A sum that was peeled later only counts this pivot if it's 0, so it stays balanced.
  for (position, pivot) in reverse peeled {
    var excess = Integer.from_int(0), is_pivot_added = false
    for Term { unknown, is_added } in sums[position] {
      if unknown == pivot {
        is_pivot_added = is_added
      } else {
        excess = if is_added { excess.add(values[unknown]) } else { excess.sub(values[unknown]) }
      }
    }

    values[pivot] = if is_pivot_added { excess.neg() } else { excess }
  }

  values
}

// Turns the matrix on its side. Each unknown gets a sum, whose unknowns are the sums' positions.
pub fn columns_of(sums: [Sum], unknown_count: Int) -> List<Sum> {
  var columns = List.filled(unknown_count, Sum())
  for position, sum in sums {
    for term in sum {
      columns[term.unknown].push(Term { ..term, unknown: position })
    }
  }

  columns
}

// How many terms each sum and each unknown's column has left. Those that are peeled have none.
type Peeler {
  columns: List<Sum>,
  sum_sizes: List<Int>,
  column_sizes: List<Int>,

  // Those that may be down to one term.
  sums_to_try: List<Int>,
  columns_to_try: List<Int>,
}

fn Peeler.new(sums: [Sum], unknown_count: Int) -> Peeler {
  columns = columns_of(sums, unknown_count)
  Peeler {
    sum_sizes: sums.map(sum => sum.size),
    column_sizes: columns.map(column => column.size),
    sums_to_try: List.filled_by(sums.size, position => position),
    columns_to_try: List.filled_by(unknown_count, unknown => unknown),
    columns,
  }
}

// An unknown that's alone in a sum is 0. One that's only in one sum can balance it, whatever the
// others are.
fn Peeler.next_pivot(edit self, sums: [Sum], kept: Int?) -> (Int, Int)? {
  while @sums_to_try.pop() is some(position) {
    if @sum_sizes[position] == 1 { return (position, last_left(sums[position], @column_sizes)) }
  }

  while @columns_to_try.pop() is some(unknown) {
    if @column_sizes[unknown] == 1 and unknown != kept {
      return (last_left(@columns[unknown], @sum_sizes), unknown)
    }
  }

  none
}

fn last_left(terms: Sum, sizes: [Int]) -> Int {
  terms.first_where(term => sizes[term.unknown] > 0)?.unknown else panic("one is left")
}

fn Peeler.peel(edit self, sum: Sum, position: Int, pivot: Int) {
  @sum_sizes[position] = 0
  @column_sizes[pivot] = 0
  shorten(sum, edit @column_sizes, edit @columns_to_try)
  shorten(@columns[pivot], edit @sum_sizes, edit @sums_to_try)
}

// Takes one term from each of the sums or columns that cross these.
fn shorten(terms: Sum, edit sizes: List<Int>, edit to_try: List<Int>) {
  for Term { unknown, .. } in terms {
    if sizes[unknown] == 0 { continue }
    sizes[unknown] -= 1
    if sizes[unknown] == 1 { to_try.push(unknown) }
  }
}

fn Peeler.core(self, sums: [Sum]) -> List<Equation> {
  var core = List<Equation>()
  for position, sum in sums {
    if @sum_sizes[position] == 0 { continue }
    var equation = Equation()
    for Term { unknown, is_added } in sum {
      if @column_sizes[unknown] == 0 { continue }
      equation[unknown] = Integer.from_int(if is_added { 1 } else { -1 })
    }

    core.push(equation)
  }

  core
}
