import ./testing/model { rank }
import ./testing/solver_inputs { whole }

type Unknown = Int where 0 <= it <= 6

// The equations are short, so that some are peeled and others are left in the core.
test "every equation comes to 0, and the kept unknown is only 0 if it has to be" (
  drawn: [[(Unknown, Sign); 3]?; 8],
  kept: Unknown,
) {
  signed = drawn.filter_map(it => it).map(terms => {
    Map.of(terms, term => term).map((unknown, sign) => SignedUnknown { unknown, sign })
  })

  matrix = signed.map(equation => {
    var row = List.filled(7, 0)
    for it in equation {
      row[it.unknown] = if it.sign is :plus { 1 } else { -1 }
    }

    row
  })

  values = solve(signed, whole([1, 2, 3, 4, 5, 6, 7]), kept: kept)
  for row in matrix {
    var total = Integer.from_int(0)
    for i, times in row { total = total.add(values[i].mul_int(times)) }
    expect total.is_zero()
  }

  only_kept = List.filled_by(7, i => if i == kept { 1 } else { 0 })
  is_settled = rank(matrix + [only_kept]) == rank(copy matrix)
  expect values[kept].sign() == if is_settled { 0 } else { 1 }
}
