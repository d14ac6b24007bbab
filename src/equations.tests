import ./testing/model { rank }
import ./testing/solver_inputs { whole }

fn equation_of(row: [Int]) -> Equation {
  Map
    .of(List.filled_by(row.size, i => i), i => (i, Integer.from_int(row[i])))
    .filter((_, times) => not times.is_zero())
}

test "the guesses are scaled up to avoid a fraction" {
  expect solve([equation_of([2, -3, 0])], whole([7, 1, 5]), kept: 1) == whole([3, 2, 10])
  expect solve([], whole([7, 0])) == whole([7, 0])
}

type Small = Int where -3 <= it <= 3
type Unknown = Int where 0 <= it <= 5

test "every equation holds, and the kept unknown is only 0 if it has to be" (
  rows: [[Small; 6]?; 7],
  kept: Unknown,
) {
  matrix = rows.filter_map(row => row.map(it => it.map(times => Int(times))))
  values = solve(matrix.map(row => equation_of(row)), whole([1, 2, 3, 4, 5, 6]), kept: kept)
  for row in matrix {
    var sum = Integer.from_int(0)
    for i, times in row { sum = sum.add(values[i].mul_int(times)) }
    expect sum.is_zero()
  }

  only_kept = List.filled_by(6, i => if i == kept { 1 } else { 0 })
  is_settled = rank(matrix + [only_kept]) == rank(copy matrix)
  expect values[kept].sign() == if is_settled { 0 } else { 1 }
}
