// Decides whether a question may be answered. It's only given who is where and what was asked
// before, and neither of those tables holds an amount.
import time { YearMonth }
import ../share/selection { Selection }
import ../share/wages { Card }
import ./disclosure { Group, Recipe }
import ./elimination
import ./state { Place, Places, Questions, Step, Verdict }

pub fn verdict(places: Places, questions: Questions, auditor_id: Str, asked: Selection) -> Verdict {
  spec with_asked = groups_of(places, answered(questions, auditor_id).values() + [asked])
  claim (result is :answered) == disclosure.hides_everyone(with_asked)

  earlier = answered(questions, auditor_id)
  groups = groups_of(places, earlier.values() + [asked])
  recipe = elimination.find_leak(groups) else return :answered
  :refused(steps_of(recipe, groups, earlier.keys()))
}

// `State.rules` asks this of whatever is about to be saved.
pub fn is_safe(places: Places, questions: Questions, auditor_id: Str) -> Bool {
  spec groups = groups_of(places, answered(questions, auditor_id).values())
  claim result == disclosure.hides_everyone(groups)

  elimination.find_leak(groups_of(places, answered(questions, auditor_id).values())) is none
}

// The auditor's answered questions from every month, by number. A card stands for the same pay in
// each month, so two months that differ by one newcomer can't be subtracted either.
fn answered(questions: Questions, auditor_id: Str) -> Map<Int, Selection> {
  var found = Map<Int, Selection>()
  for row in questions.all().under(auditor_id) {
    question = row.value()
    if question.verdict is :answered { found[row.key().1] = question.selection }
  }

  found
}

pub fn group_of(places: Places, asked: Selection) -> Group {
  members(roster(places, asked.month), asked)
}

// This reads each month's list just once.
fn groups_of(places: Places, selections: [Selection]) -> List<Group> {
  var rosters = Map<YearMonth, List<(Card, Place)>>(), groups = List<Group>()
  for asked in selections {
    if not rosters.has(asked.month) { rosters[asked.month] = roster(places, asked.month) }
    groups.push(members(rosters.get(asked.month) else panic("it was just added"), asked))
  }

  groups
}

fn roster(places: Places, month: YearMonth) -> List<(Card, Place)> {
  places.all().under(month).map(row => (row.key().1, row.value()))
}

fn members(workers: [(Card, Place)], asked: Selection) -> Group {
  var group = Group()
  for (card, place) in workers {
    if asked.includes(place.line, place.grade) { group.add(card) }
  }

  group
}

// Puts a recipe in terms of the auditor's questions, which `numbers` lists up to the refused one.
// To read as a sum would, the steps come to a positive multiple, and those that add go first.
fn steps_of(recipe: Recipe, groups: [Group], numbers: [Int]) -> List<Step> {
  sign = disclosure.count(groups, recipe.weights, recipe.card).sign()
  var steps = List<Step>()
  for i, weight in reverse recipe.weights {
    if weight.is_zero() { continue }
    steps.push(Step { earlier_number: numbers.get(i), times: weight.mul_int(sign) })
  }

  steps.sort_by(step => step.times.negative)
  steps
}
