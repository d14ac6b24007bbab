// Why a change only has to answer for the questions that it adds. The older ones are about locked
// lists, which it leaves alone.
part of promises

spec fn has_same_list(before: State, after: State, month: YearMonth) -> Bool {
  every card: Card {
    after.places.row((month, card)) == before.places.row((month, card))
      and identical(after.payslips.row((month, card)), before.payslips.row((month, card)))
  }
}

spec fn keeps_locked_lists(before: State, after: State) -> Bool {
  every month: YearMonth {
    if is_locked(before, month) {
      is_locked(after, month) and has_same_list(before, after, month)
    }
  }
}

spec fn has_same_answer(before: State, after: State, auditor_id: Text, number: Int) -> Bool {
  answer(after.questions, auditor_id, number) == answer(before.questions, auditor_id, number)
    and identical(after.totals.row((auditor_id, number)), before.totals.row((auditor_id, number)))
}

spec fn adds_only_good_answers(before: State, after: State) -> Bool {
  every auditor_id: Text {
    every number: Int {
      has_same_answer(before, after, auditor_id, number)
        or (is_answered_truly(after, auditor_id, number)
          and hides_everyone(after.places, after.questions, auditor_id, []))
    }
  }
}

pub proof fn outlast_change(before: State, after: State) {
  claim if are_kept(before)
      and keeps_locked_lists(before, after)
      and adds_only_good_answers(before, after) {
    are_kept(after)
  }

  if are_kept(before)
      and keeps_locked_lists(before, after)
      and adds_only_good_answers(before, after) {
    prove every auditor_id: Text {
      every number: Int { is_answered_truly(after, auditor_id, number) }
    } by {
      if has_same_answer(before, after, auditor_id, number) {
        answer_stays_true(before, after, auditor_id, number)
      }
    }

    prove every auditor_id: Text {
      hides_everyone(after.places, after.questions, auditor_id, [])
    } by {
      if every number: Int { has_same_answer(before, after, auditor_id, number) } {
        stays_hidden(before, after, auditor_id)
      }
    }
  }
}

proof fn answer_stays_true(before: State, after: State, auditor_id: Text, number: Int) {
  require is_answered_truly(before, auditor_id, number) and keeps_locked_lists(before, after)
  require has_same_answer(before, after, auditor_id, number)
  claim is_answered_truly(after, auditor_id, number)

  if answer(before.questions, auditor_id, number) is some(asked) {
    prove has_same_list(before, after, asked.month)
    prove every card: Text {
      is_ticked(after.places, asked, card) == is_ticked(before.places, asked, card)
    }

    prove every card: Text {
      paisa_paid(after.payslips, asked.month, card)
        == paisa_paid(before.payslips, asked.month, card)
    }

    prove every group: Set<Text> {
      group.keys().sum(card => paisa_paid(after.payslips, asked.month, card))
        == group.keys().sum(card => paisa_paid(before.payslips, asked.month, card))
    } by {
      sum_same(
        group.keys(),
        card => paisa_paid(after.payslips, asked.month, card),
        card => paisa_paid(before.payslips, asked.month, card),
      )
    }
  }
}

proof fn stays_hidden(before: State, after: State, auditor_id: Text) {
  require are_kept(before) and keeps_locked_lists(before, after)
  require every number: Int { has_same_answer(before, after, auditor_id, number) }
  claim hides_everyone(after.places, after.questions, auditor_id, [])

  prove every group: Selection {
    if was_told(after.questions, auditor_id, group) {
      was_told(before.questions, auditor_id, group) and is_locked(before, group.month)
    }
  }

  prove every terms: List<Term> {
    if every term in terms { was_told(after.questions, auditor_id, term.group) } {
      every card: Text {
        times_counted(after.places, terms, card) == times_counted(before.places, terms, card)
      }
    }
  } by {
    prove every card: Text {
      times_counted(after.places, terms, card) == times_counted(before.places, terms, card)
    } by {
      counts_stay(before, after, terms, card)
    }
  }
}

proof fn counts_stay(before: State, after: State, terms: [Term], card: Text) {
  require every term in terms { has_same_list(before, after, term.group.month) }
  claim times_counted(after.places, terms, card) == times_counted(before.places, terms, card)
}
