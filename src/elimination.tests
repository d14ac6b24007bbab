import ./disclosure { groups_of }

fn exposed(members: [Str]) -> Text? { find_leak(groups_of(members))?.card }

test "totals that hide everyone" {
  expect exposed([]) is none
  expect exposed([""]) is none
  expect exposed(["ab", "ab"]) is none
  expect exposed(["ab", "bc", "cd", "ad"]) is none
  expect exposed(["abcd", "ab"]) is none
}

test "totals that give someone away" {
  expect exposed(["a"]) == "a"
  expect exposed(["abc", "ab"]) == "c"
  expect exposed(["ab", "cd", "ab", "abcde"]) == "e"

  // These need halves and thirds, so adding and subtracting whole totals wouldn't find them.
  expect exposed(["ab", "bc", "ac"]) is not none
  expect exposed(["abc", "abd", "acd", "bcd"]) is not none
}

// ## Against a plain model

// The rank of a small matrix, by the textbook's elimination.
pub fn rank(take rows: List<List<Int>>) -> Int {
  var found = 0, divisor = 1
  while rows.pop() is some(row) {
    column = row.find_where(n => n != 0) else continue
    for edit other in rows {
      times = other[column]
      for i in 0..row.size {
        other[i] = (other[i] * row[column] - row[i] * times) / divisor
      }
    }

    divisor = row[column]
    found += 1
  }

  found
}

// A worker is given away if being told their pay would be nothing new.
pub fn model_finds_leak(groups: [Group]) -> Bool {
  cards = Set.of(groups.flat_map(group => group.keys())).keys()
  matrix = groups.map(group => cards.map(card => if group.has(card) { 1 } else { 0 }))
  cards.any(card => {
    rank(matrix + [cards.map(other => if other == card { 1 } else { 0 })]) == rank(copy matrix)
  })
}

// Each mask is a group of up to eight workers, so sixteen are enough to use up every safe total.
test "it agrees with the model as a history grows" (masks: [u8; 16]) {
  var groups = List<Group>()
  for mask in masks {
    workers = [0, 1, 2, 3, 4, 5, 6, 7].filter(bit => (Int(mask) >> bit) & 1 == 1)
    groups.push(Set.of(workers.map(worker => "{worker}")))
    leaks = find_leak(groups) is not none
    expect leaks == model_finds_leak(groups)
    if leaks { _ = groups.pop() }
  }
}

// ## Large numbers

pub fn random_groups(count: Int, workers: Int) -> List<Group> {
  var rng = random.new(7), groups = List.filled(count, Group())
  for edit group in groups {
    for worker in 0..workers {
      if rng.below(2) == 0 { group.add("{worker}") }
    }
  }

  groups
}

test "it stays exact when the weights outgrow 64 bits" {
  expect find_leak(random_groups(59, 60)) is none
  recipe = find_leak(random_groups(60, 60)) else panic("60 independent totals give all 60 away")
  expect recipe.weights.any(weight => weight.to_int() is none)
}
