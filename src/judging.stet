// Decides whether a question may be answered. It's only given who is where and what was asked
// before, and neither of those tables holds an amount.
part proofs/judging

import time { YearMonth }
import ../share/selection { Selection }
import ../share/wages { Card }
import ./disclosure { Group, Recipe }
import ./elimination
import ./promises
import ./state { Place, Places, Questions, Step, Verdict }

pub fn verdict(places: Places, questions: Questions, auditor_id: Str, asked: Selection) -> Verdict {
  claim (result is :answered) == promises.hides_everyone(places, questions, auditor_id, [asked])

  earlier = answered(questions, auditor_id)
  selections = earlier.values() + [asked]
  groups = groups_of(places, selections)
  leak = elimination.find_leak(groups)
  proof evidence_settles(places, questions, auditor_id, [asked], selections, groups, leak)
  recipe = leak else return :answered
  :refused(steps_of(recipe, groups, earlier.keys()))
}

// `State.rules` asks this of whatever is about to be saved.
pub fn is_safe(places: Places, questions: Questions, auditor_id: Str) -> Bool {
  claim result == promises.hides_everyone(places, questions, auditor_id, [])

  selections = answered(questions, auditor_id).values()
  groups = groups_of(places, selections)
  leak = elimination.find_leak(groups)
  proof evidence_settles(places, questions, auditor_id, [], selections, groups, leak)
  leak is none
}

// The auditor's answered questions from every month, by number. A card stands for the same pay in
// each month, so two months that differ by one newcomer can't be subtracted either.
fn answered(questions: Questions, auditor_id: Str) -> Map<Int, Selection> {
  claim every number: Int {
    result.get(number) == promises.answer(questions, auditor_id, number)
  }

  var found = Map<Int, Selection>()
  for row in questions.all().under(auditor_id) {
    invariant every number: Int {
      is_to_come = _rest.rows_left().get((auditor_id, number)) is not none
      found.get(number)
        == if is_to_come { none } else { promises.answer(questions, auditor_id, number) }
    }

    question = row.value()
    if question.verdict is :answered { found[row.key().1] = question.selection }
  }

  found
}

pub fn group_of(places: Places, asked: Selection) -> Group {
  claim promises.is_group(places, asked, result)

  members(roster(places, asked.month), asked)
}

// This reads each month's list just once.
fn groups_of(places: Places, selections: [Selection]) -> List<Group> {
  claim are_groups(places, selections, result)

  var rosters = Map<YearMonth, List<(Card, Place)>>(), groups = List<Group>()
  for done, asked in selections {
    invariant every month, workers in rosters { is_roster(places, month, workers) }
    invariant groups.size == done
    invariant every i in 0..done { promises.is_group(places, selections[i], groups[i]) }

    if not rosters.has(asked.month) { rosters[asked.month] = roster(places, asked.month) }
    groups.push(members(rosters.get(asked.month) else panic("it was just added"), asked))
  }

  groups
}

fn roster(places: Places, month: YearMonth) -> List<(Card, Place)> {
  claim is_roster(places, month, result)

  places.all().under(month).to_list().map(((key, place)) => (key.1, place))
}

fn members(workers: [(Card, Place)], asked: Selection) -> Group {
  claim every card: Text {
    result.has(card) == any (listed, place) in workers {
      listed == card and asked.lines.has(place.line) and asked.grades.has(place.grade)
    }
  }

  var group = Group()
  for (card, place) in workers {
    if asked.includes(place.line, place.grade) { group.add(card) }
  }

  group
}

// Puts a recipe in terms of the auditor's questions, which `numbers` lists up to the refused one.
// To read as a sum would, the steps come to a positive multiple, and those that add go first.
fn steps_of(recipe: Recipe, groups: [Group], numbers: [Int]) -> List<Step> {
  sign = disclosure.count(groups, recipe.weights, recipe.card).sign()
  var steps = List<Step>()
  for i, weight in reverse recipe.weights {
    if weight.is_zero() { continue }
    steps.push(Step { earlier_number: numbers.get(i), times: weight.mul_int(sign) })
  }

  steps.sort_by(step => step.times.negative)
  steps
}
