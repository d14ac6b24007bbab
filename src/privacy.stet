// Proves that an auditor is told nothing about amounts but their totals. Nothing calls this code.
import time { YearMonth }
import server/backend { Tx, User }
import server/private_rows { Private }
import server/store
import ../share/headcount { Headcount }
import ../share/selection { Selection }
import ../share/wages { Taka }
import ./desk
import ./history { Details, Entry }
import ./state { Payslips, State }

type Outcome<T, E> = replied(T) | turned_away(E)

fn outcome<T, E>(call: fn() -> T fails E) -> Outcome<T, E> {
  :replied(call() catch error { return :turned_away(error) })
}

// Replace every payslip and every earlier total with anything at all. The route still sends the
// same reply, and records the same verdict with the same explanation.
pub fn amounts_change_no_verdict(
  edit db: State,
  edit tx: Tx,
  ticked: Selection,
  take other_payslips: Payslips,
  take other_totals: store.Table<(Text, Int), Private<Taka>>,
) -> ProofOnly<Bool> fails nothing {
  claim result

  var other = State { ..copy db, payslips: other_payslips, totals: other_totals }
  reply = outcome(() => desk.ask(edit db, edit tx, ticked))

  // allow(lost-edit): the two runs are only compared.
  other_reply = outcome(() => desk.ask(edit other, edit tx, ticked))
  proof_only(
    identical(reply, other_reply)
      and every key: (Text, Int) { identical(db.questions.row(key), other.questions.row(key)) }
  )
}

// Every query of an auditor's that reads a list or the history. Add a case for each new one.
pub type Query = months | headcount(YearMonth) | history | details(auditor_id: Text, number: Int)

type Reply =
  | months(List<YearMonth>)
  | headcount(Headcount)
  | history(List<Entry>)
  | details(Details)

fn reply_to(db: State, user: User, query: Query) -> Reply {
  match query {
    :months => :months(desk.months(user, db))
    :headcount(month) => :headcount(desk.headcount(user, db, month))
    :history => :history(history.list(user, db))
    :details(auditor_id, number) => :details(history.details(user, db, auditor_id, number))
  }
}

// Replace every payslip, and those queries still reply the same. So pay only reaches an auditor in
// the totals that were saved.
pub fn payslips_change_no_reply(
  edit db: State,
  user: User,
  query: Query,
  take other_payslips: Payslips,
) -> ProofOnly<Bool> fails nothing {
  claim result

  before = outcome(() => reply_to(db, user, query))
  db.payslips = other_payslips
  after = outcome(() => reply_to(db, user, query))
  proof_only(identical(before, after))
}
