// Why a change only has to answer for the questions that it adds. The older ones are about locked
// lists, which it leaves alone.
part of promises

spec fn has_same_list(before: State, after: State, month: YearMonth) -> Bool {
  every card: Card {
    after.places.row((month, card)) == before.places.row((month, card))
      and identical(after.payslips.row((month, card)), before.payslips.row((month, card)))
      and (before.places.row((month, card)) is none
        or after.marks.row(card) == before.marks.row(card))
  }
}

spec fn keeps_locked_lists(before: State, after: State) -> Bool {
  every month: YearMonth {
    if is_locked(before, month) {
      is_locked(after, month) and has_same_list(before, after, month)
    }
  }
}

spec fn has_same_answer(before: State, after: State, auditor_id: Text, number: Int) -> Bool {
  answer(after.questions, auditor_id, number) == answer(before.questions, auditor_id, number)
    and identical(after.totals.row((auditor_id, number)), before.totals.row((auditor_id, number)))
}

spec fn adds_only_good_answers(before: State, after: State) -> Bool {
  every auditor_id: Text {
    every number: Int {
      has_same_answer(before, after, auditor_id, number)
        or (is_answered_truly(after, auditor_id, number)
          and hides_everyone(after.places, after.marks, after.questions, auditor_id, []))
    }
  }
}

spec fn adds_only_good_marks(before: State, after: State) -> Bool {
  every card: Card {
    if after.marks.row(card) is some(mark) and before.marks.row(card) != mark {
      is_on_locked_list(before, mark.same_as)
        and mark.first_card == worker_with(before.marks, mark.same_as)
    }
  }
}

pub proof fn outlast_change(before: State, after: State) {
  claim if keeps_locked_lists(before, after) { keeps_groups(before, after) }
  claim if are_kept(before)
      and keeps_locked_lists(before, after)
      and adds_only_good_marks(before, after)
      and adds_only_good_answers(before, after) {
    are_kept(after)
  }

  prove if keeps_locked_lists(before, after) { keeps_groups(before, after) }

  if are_kept(before)
      and keeps_locked_lists(before, after)
      and adds_only_good_marks(before, after)
      and adds_only_good_answers(before, after) {
    prove every card: Card { is_marked_truly(after, card) }
    prove every auditor_id: Text {
      every number: Int { is_answered_truly(after, auditor_id, number) }
    } by {
      if has_same_answer(before, after, auditor_id, number) {
        answer_stays_true(before, after, auditor_id, number)
      }
    }

    prove every auditor_id: Text {
      hides_everyone(after.places, after.marks, after.questions, auditor_id, [])
    } by {
      if every number: Int { has_same_answer(before, after, auditor_id, number) } {
        stays_hidden(before, after, auditor_id)
      }
    }
  }
}

proof fn answer_stays_true(before: State, after: State, auditor_id: Text, number: Int) {
  require is_answered_truly(before, auditor_id, number) and keeps_locked_lists(before, after)
  require has_same_answer(before, after, auditor_id, number)
  claim is_answered_truly(after, auditor_id, number)

  if answer(before.questions, auditor_id, number) is some(asked) {
    prove has_same_list(before, after, asked.month)
    prove every card: Text {
      is_ticked(after.places, asked, card) == is_ticked(before.places, asked, card)
    }

    prove every card: Text {
      paisa_paid(after.payslips, asked.month, card)
        == paisa_paid(before.payslips, asked.month, card)
    }

    prove every group: Set<Text> {
      group.keys().sum(card => paisa_paid(after.payslips, asked.month, card))
        == group.keys().sum(card => paisa_paid(before.payslips, asked.month, card))
    } by {
      sum_same(
        group.keys(),
        card => paisa_paid(after.payslips, asked.month, card),
        card => paisa_paid(before.payslips, asked.month, card),
      )
    }
  }
}

proof fn stays_hidden(before: State, after: State, auditor_id: Text) {
  require are_kept(before) and keeps_groups(before, after)
  require every number: Int { has_same_answer(before, after, auditor_id, number) }
  claim hides_everyone(after.places, after.marks, after.questions, auditor_id, [])

  prove every group: Selection {
    if was_told(after.questions, auditor_id, group) {
      was_told(before.questions, auditor_id, group) and is_locked(before, group.month)
    }
  }

  prove every terms: List<Term> {
    if every term in terms { was_told(after.questions, auditor_id, term.group) } {
      every worker: Text {
        times_counted(after.places, after.marks, terms, worker)
          == times_counted(before.places, before.marks, terms, worker)
      }
    }
  } by {
    prove every worker: Text {
      times_counted(after.places, after.marks, terms, worker)
        == times_counted(before.places, before.marks, terms, worker)
    } by {
      counts_stay(before, after, terms, worker)
    }
  }
}

proof fn counts_stay(before: State, after: State, terms: [Term], worker: Text) {
  require keeps_groups(before, after)
  require every term in terms { is_locked(before, term.group.month) }
  claim times_counted(after.places, after.marks, terms, worker)
    == times_counted(before.places, before.marks, terms, worker)
}
