// The claims only say that bad evidence is turned down, so these show that good evidence isn't.
import ./testing/solver_inputs { Layout, groups_of, lay_out, whole }

test "a recipe has to leave exactly one worker" {
  (rosters, pairs) = lay_out(groups_of(["ab", "bc", "ac"]), each(Layout.by_line, :by_month))
  expect is_recipe(rosters, pairs, Recipe { worker: "a", weights: whole([1, -1, 1]) })
  expect not is_recipe(rosters, pairs, Recipe { worker: "b", weights: whole([1, -1, 1]) })
  expect not is_recipe(rosters, pairs, Recipe { worker: "z", weights: whole([1, -1, 1]) })
  expect not is_recipe(rosters, pairs, Recipe { worker: "a", weights: whole([1, -1, 0]) })
  expect not is_recipe(rosters, pairs, Recipe { worker: "a", weights: whole([0, 0, 0]) })
}

test "a cover has to change everyone's pay, and no total" {
  layout = each(Layout.by_line, :by_month)
  (rosters, chain) = lay_out(groups_of(["ab", "bc"]), layout)
  expect is_cover(rosters, chain, whole([5, -5, 5]))
  expect not is_cover(rosters, chain, whole([5, -5, 4]))

  (others, nested) = lay_out(groups_of(["ab", "abc"]), layout)
  expect not is_cover(others, nested, whole([5, -5, 0]))
  expect not is_cover(others, nested, whole([5, -5]))
}
