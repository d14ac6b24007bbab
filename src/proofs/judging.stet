// Carries what's known about some rosters over to the saved rows that they were built from.
part of judging

import big { Integer }
import ../disclosure { Shifts }
import ../promises { Term }

// `workers` has just those who are on the month's list.
spec fn is_list(places: Places, month: YearMonth, workers: [(Card, Place)]) -> Bool {
  (every (card, place) in workers { places.row((month, card)) == place }) and every card: Card {
    places.row((month, card)) is none or any worker in workers { worker.0 == card }
  }
}

spec fn has_card(
  places: Places,
  marks: Marks,
  rosters: Rosters,
  month: YearMonth,
  card: Card,
) -> Bool {
  place = places.row((month, card)) else return true
  rosters.place_of(month, promises.worker_with(marks, card)) == place
}

spec fn has_whole_list(places: Places, marks: Marks, rosters: Rosters, month: YearMonth) -> Bool {
  every card: Card { has_card(places, marks, rosters, month, card) }
}

spec fn has_only_listed(places: Places, marks: Marks, rosters: Rosters) -> Bool {
  every month: YearMonth {
    every worker: Text {
      rosters.place_of(month, worker) is none or any card: Card {
        places.row((month, card)) is not none and promises.worker_with(marks, card) == worker
      }
    }
  }
}

spec fn keeps_places(before: Rosters, after: Rosters) -> Bool {
  every month: YearMonth {
    every worker: Text {
      if before.place_of(month, worker) is some(place) { after.place_of(month, worker) == place }
    }
  }
}

spec fn have_groups(
  places: Places,
  marks: Marks,
  selections: [Selection],
  rosters: Rosters,
) -> Bool {
  every group in selections {
    every worker: Text {
      disclosure.is_in(rosters, group, worker) == promises.is_counted(places, marks, group, worker)
    }
  }
}

// Terms and weighted groups are two ways to write the same sum.
proof fn counts_agree(
  places: Places,
  marks: Marks,
  terms: [Term],
  rosters: Rosters,
  groups: [Selection],
  weights: [Integer],
  worker: Text,
) {
  require groups.size == terms.size and weights.size == terms.size
  require have_groups(places, marks, groups, rosters)
  require every i in 0..terms.size { terms[i].group == groups[i] and terms[i].times == weights[i] }
  claim promises.times_counted(places, marks, terms, worker)
    == disclosure.times_counted(rosters, groups, weights, worker)

  last = terms.size - 1
  if last >= 0 {
    counts_agree(places, marks, terms[..last], rosters, groups[..last], weights[..last], worker)
    disclosure.last_group_counts(rosters, groups, weights, worker)
  }
}

// A cover of the groups also covers any choice of them, in any order and with repeats.
proof fn cover_hides(
  places: Places,
  marks: Marks,
  selections: [Selection],
  rosters: Rosters,
  terms: [Term],
) {
  require have_groups(places, marks, selections, rosters)
    and disclosure.has_cover(rosters, selections)
  require every term in terms { selections.has(term.group) }
  claim every worker: Text { not promises.isolates(places, marks, terms, worker) }

  chosen = terms.map(term => term.group)
  weights = terms.map(term => term.times)
  prove disclosure.has_cover(rosters, chosen)
  prove every worker: Text {
    promises.times_counted(places, marks, terms, worker)
      == disclosure.times_counted(rosters, chosen, weights, worker)
  } by {
    counts_agree(places, marks, terms, rosters, chosen, weights, worker)
  }

  prove every worker: Text { not disclosure.isolates(rosters, chosen, weights, worker) } by {
    prove every shifts: Shifts {
      if disclosure.covers(rosters, chosen, shifts) {
        not disclosure.isolates(rosters, chosen, weights, worker)
      }
    } by {
      disclosure.cover_hides(rosters, chosen, shifts, weights, worker)
    }
  }
}

// `selections` has just what the auditor was told, and `more`.
spec fn is_all_known(
  questions: Questions,
  auditor_id: Text,
  more: [Selection],
  selections: [Selection],
) -> Bool {
  every group: Selection {
    selections.has(group) == (promises.was_told(questions, auditor_id, group) or more.has(group))
  }
}

// What the elimination finds in the groups is true of the auditor's saved history.
proof fn evidence_settles(
  places: Places,
  marks: Marks,
  questions: Questions,
  auditor_id: Text,
  more: [Selection],
  selections: [Selection],
  rosters: Rosters,
  leak: Recipe?,
) {
  require is_all_known(questions, auditor_id, more, selections)
  require have_groups(places, marks, selections, rosters)
  require if leak is some(recipe) {
    disclosure.isolates(rosters, selections, recipe.weights, recipe.worker)
  } else {
    disclosure.has_cover(rosters, selections)
  }

  claim (leak is none) == promises.hides_everyone(places, marks, questions, auditor_id, more)

  if leak is some(recipe) {
    terms = range_list(0, selections.size)
      .map(i => Term { group: selections[i], times: recipe.weights[i] })
    prove every worker: Text {
      promises.times_counted(places, marks, terms, worker)
        == disclosure.times_counted(rosters, selections, recipe.weights, worker)
    } by {
      counts_agree(places, marks, terms, rosters, selections, recipe.weights, worker)
    }

    prove promises.isolates(places, marks, terms, recipe.worker)
    prove every term in terms { selections.has(term.group) }
  } else {
    prove every terms: List<Term> {
      if every term in terms { selections.has(term.group) } {
        every worker: Text { not promises.isolates(places, marks, terms, worker) }
      }
    } by {
      cover_hides(places, marks, selections, rosters, terms)
    }
  }
}
