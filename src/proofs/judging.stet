// Carries what's known about a list of groups over to the saved rows that they were built from.
part of judging

import big { Integer }
import ../disclosure { Shifts }
import ../promises { Term }

// `workers` has just those who are on the month's list.
spec fn is_roster(places: Places, month: YearMonth, workers: [(Card, Place)]) -> Bool {
  (every (card, place) in workers { places.row((month, card)) == place }) and every card: Card {
    places.row((month, card)) is none or any worker in workers { worker.0 == card }
  }
}

spec fn are_groups(places: Places, selections: [Selection], groups: [Group]) -> Bool {
  groups.size == selections.size
    and every i in 0..groups.size { promises.is_group(places, selections[i], groups[i]) }
}

// Terms and weighted groups are two ways to write the same sum.
proof fn counts_agree(
  places: Places,
  terms: [Term],
  groups: [Group],
  weights: [Integer],
  card: Text,
) {
  require groups.size == terms.size and weights.size == terms.size
  require every i in 0..terms.size {
    promises.is_group(places, terms[i].group, groups[i]) and terms[i].times == weights[i]
  }

  claim promises.times_counted(places, terms, card)
    == disclosure.times_counted(groups, weights, card)

  last = terms.size - 1
  if last >= 0 {
    counts_agree(places, terms[..last], groups[..last], weights[..last], card)
    disclosure.last_group_counts(groups, weights, card)
  }
}

// A cover of the groups also covers any choice of them, in any order and with repeats.
proof fn cover_hides(places: Places, selections: [Selection], groups: [Group], terms: [Term]) {
  require are_groups(places, selections, groups) and disclosure.has_cover(groups)
  require every term in terms { selections.has(term.group) }
  claim every card: Text { not promises.isolates(places, terms, card) }

  chosen = terms.map(term => groups[selections.find(term.group) else 0])
  weights = terms.map(term => term.times)
  prove disclosure.has_cover(chosen)
  prove every card: Text {
    promises.times_counted(places, terms, card) == disclosure.times_counted(chosen, weights, card)
  } by {
    counts_agree(places, terms, chosen, weights, card)
  }

  prove every card: Text { not disclosure.isolates(chosen, weights, card) } by {
    prove every shifts: Shifts {
      if disclosure.covers(chosen, shifts) { not disclosure.isolates(chosen, weights, card) }
    } by {
      disclosure.cover_hides(chosen, shifts, weights, card)
    }
  }
}

// `selections` has just what the auditor was told, and `more`.
spec fn is_all_known(
  questions: Questions,
  auditor_id: Text,
  more: [Selection],
  selections: [Selection],
) -> Bool {
  every group: Selection {
    selections.has(group) == (promises.was_told(questions, auditor_id, group) or more.has(group))
  }
}

// What the elimination finds in the groups is true of the auditor's saved history.
proof fn evidence_settles(
  places: Places,
  questions: Questions,
  auditor_id: Text,
  more: [Selection],
  selections: [Selection],
  groups: [Group],
  leak: Recipe?,
) {
  require is_all_known(questions, auditor_id, more, selections)
  require are_groups(places, selections, groups)
  require if leak is some(recipe) {
    disclosure.isolates(groups, recipe.weights, recipe.card)
  } else {
    disclosure.has_cover(groups)
  }

  claim (leak is none) == promises.hides_everyone(places, questions, auditor_id, more)

  if leak is some(recipe) {
    terms =
      range_list(0, groups.size).map(i => Term { group: selections[i], times: recipe.weights[i] })
    prove every card: Text {
      promises.times_counted(places, terms, card)
        == disclosure.times_counted(groups, recipe.weights, card)
    } by {
      counts_agree(places, terms, groups, recipe.weights, card)
    }

    prove promises.isolates(places, terms, recipe.card)
    prove every term in terms { selections.has(term.group) }
  } else {
    prove every terms: List<Term> {
      if every term in terms { selections.has(term.group) } {
        every card: Text { not promises.isolates(places, terms, card) }
      }
    } by {
      cover_hides(places, selections, groups, terms)
    }
  }
}
