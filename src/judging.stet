// Decides whether a question may be answered. It's only given who is where and what was asked
// before, and neither of those tables holds an amount.
part proofs/judging

import time { YearMonth }
import ../share/selection { Selection }
import ../share/wages { Card }
import ./disclosure { Recipe }
import ./elimination
import ./promises
import ./rosters { Rosters }
import ./state { Marks, Place, Places, Questions, Step, Verdict }

// Fails with `equations.TooHard` if it gives up.
pub fn verdict(
  places: Places,
  marks: Marks,
  questions: Questions,
  auditor_id: Str,
  asked: Selection,
) -> Verdict {
  claim if succeeds {
    (result is :answered) == promises.hides_everyone(places, marks, questions, auditor_id, [asked])
  }

  leak = leak_with(places, marks, questions, auditor_id, [asked]) else return :answered
  :refused(steps_of(leak))
}

// `State.rules` asks this of whatever is about to be saved.
pub fn is_safe(places: Places, marks: Marks, questions: Questions, auditor_id: Str) -> Bool {
  claim result == promises.hides_everyone(places, marks, questions, auditor_id, [])

  would_be_safe(places, marks, questions, auditor_id, []) catch _ {
    panic("`verdict` has just settled the same groups")
  }
}

// Whether the auditor could be told all of `more` as well.
pub fn would_be_safe(
  places: Places,
  marks: Marks,
  questions: Questions,
  auditor_id: Str,
  more: [Selection],
) -> Bool {
  claim if succeeds {
    result == promises.hides_everyone(places, marks, questions, auditor_id, more)
  }

  leak_with(places, marks, questions, auditor_id, more) is none
}

// The recipe has a weight for each of the auditor's answers, whose numbers these are, and then for
// each group that they haven't been told yet.
type Leak { recipe: Recipe, numbers: List<Int> }

// Finds what the auditor could work out if they were told all of `more` as well. A preview and its
// report both come here, so they do the same work, and give up at the same question.
fn leak_with(
  places: Places,
  marks: Marks,
  questions: Questions,
  auditor_id: Str,
  more: [Selection],
) -> Leak? {
  claim if succeeds {
    (result is none) == promises.hides_everyone(places, marks, questions, auditor_id, more)
  }

  earlier = answered(questions, auditor_id)
  selections = earlier.values() + more
  rosters = rosters_of(places, marks, selections)
  recipe = elimination.find_leak(rosters, selections)
  proof evidence_settles(places, marks, questions, auditor_id, more, selections, rosters, recipe)
  Leak { recipe: try recipe, numbers: earlier.keys() }
}

// The auditor's answered questions from every month, by number. A worker is taken to have the same
// pay in each month, so two months that differ by one newcomer can't be subtracted either.
fn answered(questions: Questions, auditor_id: Str) -> Map<Int, Selection> {
  claim every number: Int {
    result.get(number) == promises.answer(questions, auditor_id, number)
  }

  var found = Map<Int, Selection>()
  for row in questions.all().under(auditor_id) {
    invariant every number: Int {
      is_to_come = _rest.rows_left().get((auditor_id, number)) is not none
      found.get(number)
        == if is_to_come { none } else { promises.answer(questions, auditor_id, number) }
    }

    // A refusal's steps may be many, so they aren't copied.
    asked = row.read(it => if it.verdict is :answered { some(copy it.selection) } else { none })
    if asked is some(selection) { found[row.key().1] = selection }
  }

  found
}

// The cards of those who are ticked.
pub fn group_of(places: Places, asked: Selection) -> Set<Text> {
  claim promises.is_group(places, asked, result)

  var group = Set<Text>()
  for (card, place) in listed_in(places, asked.month) {
    if asked.includes(place.line, place.grade) { group.add(card) }
  }

  group
}

// This reads each month's list just once.
fn rosters_of(places: Places, marks: Marks, selections: [Selection]) -> Rosters {
  claim have_groups(places, marks, selections, result)

  var rosters = Rosters()
  months = Set.of(selections.map(asked => asked.month)).keys()
  for done, month in months {
    invariant has_only_listed(places, marks, rosters)
    invariant every i in 0..done { has_whole_list(places, marks, rosters, months[i]) }

    add_roster(edit rosters, places, marks, month)
  }

  rosters
}

// Each worker is under their first card, so they're the same person on every month's roster.
fn add_roster(edit rosters: Rosters, places: Places, marks: Marks, month: YearMonth) {
  proved require has_only_listed(places, marks, rosters)
  claim has_only_listed(places, marks, rosters) and has_whole_list(places, marks, rosters, month)
  claim keeps_places(old rosters, rosters)

  for row in places.all().under(month) {
    invariant has_only_listed(places, marks, rosters) and keeps_places(old rosters, rosters)
    invariant every card: Card {
      _rest.rows_left().get((month, card)) is not none
        or has_card(places, marks, rosters, month, card)
    }

    worker = state.worker_with(marks, row.key().1)
    if not row.read(place => rosters.put(month, worker, place)) {
      panic("no list is locked with a worker on it twice")
    }
  }
}

fn listed_in(places: Places, month: YearMonth) -> List<(Card, Place)> {
  claim is_list(places, month, result)

  places.all().under(month).to_list().map(((key, place)) => (key.1, place))
}

// To read as a sum would, the steps that add go first.
fn steps_of(leak: Leak) -> List<Step> {
  var steps = List<Step>()
  for i, weight in reverse leak.recipe.weights {
    if weight.is_zero() { continue }
    steps.push(Step { earlier_number: leak.numbers.get(i), times: weight })
  }

  steps.sort_by(step => step.times.negative)
  steps
}
