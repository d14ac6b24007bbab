// The claims only say that bad evidence is turned down, so these show that good evidence isn't.

// Each letter is a worker.
pub fn groups_of(members: [Str]) -> List<Group> {
  members.map(letters => Set.of(letters.bytes.map(letter => "{Char(letter)}")))
}

pub fn whole(numbers: [Int]) -> List<Integer> { numbers.map(n => Integer.from_int(n)) }

fn shifts_of(pairs: [(Str, Int)]) -> Shifts {
  Map.of(pairs, ((card, shift)) => (Text(card), Integer.from_int(shift)))
}

test "a recipe has to leave exactly one worker" {
  pairs = groups_of(["ab", "bc", "ac"])
  expect is_recipe(pairs, Recipe { card: "a", weights: whole([1, -1, 1]) })
  expect not is_recipe(pairs, Recipe { card: "b", weights: whole([1, -1, 1]) })
  expect not is_recipe(pairs, Recipe { card: "a", weights: whole([1, -1, 0]) })
  expect not is_recipe(pairs, Recipe { card: "a", weights: whole([0, 0, 0]) })
}

test "a cover has to change everyone's pay, and no total" {
  chain = groups_of(["ab", "bc"])
  expect is_cover(chain, shifts_of([("a", 5), ("b", -5), ("c", 5)]))
  expect not is_cover(chain, shifts_of([("a", 5), ("b", -5), ("c", 4)]))
  expect not is_cover(groups_of(["ab", "abc"]), shifts_of([("a", 5), ("b", -5), ("c", 0)]))
  expect not is_cover(groups_of(["ab", "abc"]), shifts_of([("a", 5), ("b", -5)]))
}
