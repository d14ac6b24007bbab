// Proves that a refusal has nothing to do with the amounts. Nothing calls this code.
import calls { CallError }
import server/backend { Tx }
import server/private_rows { Private }
import server/store
import ../share/selection { Selection }
import ../share/wages { Taka }
import ./desk
import ./state { Payslips, State }

type Outcome<T, E> = replied(T) | turned_away(E)

fn outcome<T, E>(call: fn() -> T fails E) -> Outcome<T, E> {
  :replied(call() catch error { return :turned_away(error) })
}

// Replace every payslip and every earlier total with anything at all. The route still sends the
// same reply, and records the same verdict with the same explanation.
pub fn amounts_change_no_verdict(
  edit db: State,
  edit tx: Tx,
  ticked: Selection,
  take other_payslips: Payslips,
  take other_totals: store.Table<(Text, Int), Private<Taka>>,
) -> ProofOnly<Bool> fails nothing {
  claim result

  var other = State { ..copy db, payslips: other_payslips, totals: other_totals }
  reply = outcome(() => desk.ask(edit db, edit tx, ticked))

  // allow(lost-edit): the two runs are only compared.
  other_reply = outcome(() => desk.ask(edit other, edit tx, ticked))
  proof_only(
    identical(reply, other_reply)
      and every key: (Text, Int) { identical(db.questions.row(key), other.questions.row(key)) }
  )
}
