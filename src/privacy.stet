// Proves that an auditor is told nothing about amounts but their totals. Nothing calls this code.
import time { YearMonth }
import server/backend { Tx, User }
import server/private_rows { Private }
import server/store
import ../share/headcount { Headcount }
import ../share/report_plan { Kind, Scope }
import ../share/selection { Selection }
import ../share/wages { Minimum, Taka }
import ./comparisons
import ./desk
import ./history { Details, Entry }
import ./minimums
import ./reports { Progress, Report, Taken }
import ./state { Minimums, Payslips, State }

type Outcome<T, E> = replied(T) | turned_away(E)

fn outcome<T, E>(call: fn() -> T fails E) -> Outcome<T, E> {
  :replied(call() catch error { return :turned_away(error) })
}

// Every amount that's saved.
pub type Amounts {
  payslips: Payslips,
  totals: store.Table<(Text, Int), Private<Taka>>,
  minimums: Minimums,
}

fn with_amounts(db: State, take amounts: Amounts) -> State {
  State {
    ..copy db,
    payslips: amounts.payslips,
    totals: amounts.totals,
    minimums: amounts.minimums,
  }
}

// Replace every payslip, earlier total and minimum with anything at all. The route still sends the
// same reply, and records the same verdict with the same explanation.
pub fn amounts_change_no_verdict(
  edit db: State,
  edit tx: Tx,
  ticked: Selection,
  take others: Amounts,
) -> ProofOnly<Bool> fails nothing {
  claim result

  var other = with_amounts(db, others)
  reply = outcome(() => desk.ask(edit db, edit tx, ticked))

  // allow(lost-edit): the two runs are only compared.
  other_reply = outcome(() => desk.ask(edit other, edit tx, ticked))
  proof_only(
    identical(reply, other_reply)
      and every key: (Text, Int) { identical(db.questions.row(key), other.questions.row(key)) }
  )
}

// A report chooses the same question, which it then leaves to `desk.ask`.
pub fn amounts_change_no_report(
  db: State,
  auditor_id: Str,
  month: YearMonth,
  kind: Kind,
  take others: Amounts,
) -> ProofOnly<Bool> fails nothing {
  claim result

  other = with_amounts(db, others)
  ticks = outcome(() => reports.next_ticks(db, auditor_id, month, kind))
  other_ticks = outcome(() => reports.next_ticks(other, auditor_id, month, kind))
  proof_only(identical(ticks, other_ticks))
}

// A comparison chooses the same month and question too.
pub fn amounts_change_no_comparison(
  db: State,
  user_id: Str,
  auditor_id: Str,
  number: Int,
  part: Scope?,
  take others: Amounts,
) -> ProofOnly<Bool> fails nothing {
  claim result

  other = with_amounts(db, others)
  ticks = outcome(() => comparisons.earlier_ticks(db, user_id, auditor_id, number, part))
  other_ticks = outcome(() => comparisons.earlier_ticks(other, user_id, auditor_id, number, part))
  proof_only(identical(ticks, other_ticks))
}

// So a preview tells no amount, not even one that the auditor has been given.
pub fn amounts_change_no_preview(
  db: State,
  user: User,
  month: YearMonth,
  kind: Kind,
  so_far: Progress,
  take others: Amounts,
) -> ProofOnly<Bool> fails nothing {
  claim result

  other = with_amounts(db, others)
  reply = outcome(() => reports.preview(user, db, month, kind, so_far))
  other_reply = outcome(() => reports.preview(user, other, month, kind, so_far))
  proof_only(identical(reply, other_reply))
}

// Every other query of an auditor's that reads a list, the history or a minimum. Add a case for
// each new one.
pub type Query =
  | months
  | headcount(YearMonth)
  | history
  | details(auditor_id: Text, number: Int)
  | minimums
  | reports
  | report(YearMonth, Kind)

type Reply =
  | months(List<YearMonth>)
  | headcount(Headcount)
  | history(List<Entry>)
  | details(Details)
  | minimums(List<Minimum>)
  | reports(List<Taken>)
  | report(Report?)

fn reply_to(db: State, user: User, query: Query) -> Reply {
  match query {
    :months => :months(desk.months(user, db))
    :headcount(month) => :headcount(desk.headcount(user, db, month))
    :history => :history(history.list(user, db))
    :details(auditor_id, number) => :details(history.details(user, db, auditor_id, number))
    :minimums => :minimums(minimums.list(user, db))
    :reports => :reports(reports.list(user, db))
    :report(month, kind) => :report(reports.read(user, db, month, kind))
  }
}

// Replace every payslip, and those queries still reply the same. So pay only reaches an auditor in
// the totals that were saved.
pub fn payslips_change_no_reply(
  edit db: State,
  user: User,
  query: Query,
  take other_payslips: Payslips,
) -> ProofOnly<Bool> fails nothing {
  claim result

  before = outcome(() => reply_to(db, user, query))
  db.payslips = other_payslips
  after = outcome(() => reply_to(db, user, query))
  proof_only(identical(before, after))
}
