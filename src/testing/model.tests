// A slow, plain model of what the desk gives and refuses, and the small factories that are drawn
// for it. It mustn't call the code that it checks.
import ../../share/wages { Card, Grade, Line, Pay, Taka, Worker }
import ./factories { worker }

// The cards of some workers.
pub type Group = Set<Text>

pub fn cards_of(workers: [Worker]) -> Group { Set.of(workers.map(it => Text(it.card))) }

// The rank of a small matrix, by the textbook's elimination.
pub fn rank(take rows: List<List<Int>>) -> Int {
  var found = 0, divisor = 1
  while rows.pop() is some(row) {
    column = row.find_where(n => n != 0) else continue
    for edit other in rows {
      times = other[column]
      for i in 0..row.size {
        other[i] = (other[i] * row[column] - row[i] * times) / divisor
      }
    }

    divisor = row[column]
    found += 1
  }

  found
}

// A worker is given away if being told their pay would be nothing new.
pub fn model_finds_leak(groups: [Group]) -> Bool {
  cards = Set.of(groups.flat_map(group => group.keys())).keys()
  matrix = groups.map(group => cards.map(card => if group.has(card) { 1 } else { 0 }))
  cards.any(card => {
    rank(matrix + [cards.map(other => if other == card { 1 } else { 0 })]) == rank(copy matrix)
  })
}

// The groups whose totals one auditor has been given, by their questions' numbers.
pub data ModelHistory { given: Map<Int, Group> = Map() }

// Expects the desk to have told the auditor what the model would, of a question about `members`.
// Call this in the order of the questions' numbers.
pub fn ModelHistory.replay(
  edit self,
  number: Int,
  members: [Worker],
  head_count: Int,
  total: Taka?,
) {
  expect head_count == members.size
  if model_finds_leak(@given.values() + [cards_of(members)]) {
    expect total is none
  } else {
    expect total == members.sum(it => it.pay)
    @given[number] = cards_of(members)
  }
}

// ## Factories of three lines and three grades

pub const model_grades: List<Grade> = [1, 4, 7]

pub type OneOfThree = Int where 0 <= it <= 2
pub data GridCell { line: OneOfThree, grade: OneOfThree }

// Puts a worker in each of these cells, with a card that goes by their position. No two groups of
// the same size have the same total.
pub fn workers_at(cells: [GridCell?], lines: [Line], least_pay: Int) -> List<Worker> {
  var workers = List<Worker>()
  for i, found in cells {
    cell = found else continue
    pay = Pay(Taka(1) * (least_pay + (1 << i)))
    workers.push(worker(Card("W{i}"), lines[cell.line], model_grades[cell.grade], pay))
  }

  workers
}

// A bit for each line that's ticked, or for each grade.
pub type SomeOfThree = Int where 1 <= it <= 7

pub fn ticked<T: Copy + Owned>(choices: [T], bits: Int) -> List<T> {
  [0, 1, 2].filter(i => (bits >> i) & 1 == 1).map(i => choices[i])
}
