// Proves that a refusal has nothing to do with the amounts. Nothing calls this code.
import calls { CallError }
import time { YearMonth }
import server/private_rows { Private }
import server/store
import ../share/selection { Selection }
import ../share/wages { Card, Taka }
import ./desk
import ./state { Payslip, Question, State }

type Outcome = recorded(Question) | turned_away(CallError)

fn outcome(db: State, auditor_id: Str, asked: Selection, now: Moment) -> Outcome {
  :recorded(desk.consider(db, auditor_id, asked, now) catch error { return :turned_away(error) })
}

// Replace every payslip and every earlier total with anything at all. A question still gets the
// same verdict, with the same explanation.
pub fn amounts_change_no_verdict(
  edit db: State,
  auditor_id: Str,
  asked: Selection,
  now: Moment,
  take other_payslips: store.Table<(YearMonth, Card), Private<Payslip>>,
  take other_totals: store.Table<(Text, Int), Private<Taka>>,
) -> ProofOnly<Bool> fails nothing {
  claim result

  before = outcome(db, auditor_id, asked, now)
  db.payslips = other_payslips
  db.totals = other_totals
  after = outcome(db, auditor_id, asked, now)
  proof_only(identical(before, after))
}
