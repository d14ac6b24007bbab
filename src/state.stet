// What the server saves, and the rules that every change has to follow.
import big { Integer }
import time { YearMonth }
import server/members
import server/private_rows { Private }
import server/saved_state
import server/store
import ../share/named_group { NamedGroup }
import ../share/report_plan { Kind }
import ../share/selection { Selection }
import ../share/wages { Card, Grade, Line, Pay, Taka, Worker, WorkerName }
import ./access
import ./judging
import ./promises
import ./roles { Role }

// A form shows the message that follows each `where`.
pub type UserName = Text
  where not it.is_blank() and it.char_count() <= 100, "Enter a name of up to 100 characters."

// One month's list of workers. `version` is new each time that the list changes.
pub data Payroll { version: Text, lock: Lock? = none }
pub data Lock { clerk_id: Text, at: Moment }

// A worker is saved in two halves. Only the place has any part in deciding what's refused.
pub data Place { line: Line, grade: Grade }
pub data Payslip { name: WorkerName, pay: Pay }

// Says that a new card is the same worker's as one on a locked list, which may have a mark itself.
// The desk knows a worker by `first_card`, where that chain ends.
pub data Mark { same_as: Card, first_card: Card }

// The owner of every payslip's row.
pub const payroll_office = "payroll office"

// A question's total is saved apart from it, so that judging later questions never meets an amount.
pub data Question {
  selection: Selection,
  has_every_line: Bool,
  has_every_grade: Bool,
  head_count: Int,
  asked_at: Moment,
  verdict: Verdict,
}

pub fn Question.group(self) -> NamedGroup {
  NamedGroup {
    lines: if @has_every_line { none } else { @selection.lines },
    grades: if @has_every_grade { none } else { @selection.grades },
  }
}

// A refusal keeps the steps that would have led to one worker's pay.
pub type Verdict = answered | refused(List<Step>)

// Add a question's total this many times. The number is none for the refused question itself.
pub data Step { earlier_number: Int?, times: Integer }

pub type Places = store.Table<(YearMonth, Card), Place>
pub type Payslips = store.Table<(YearMonth, Card), Private<Payslip>>
pub type Marks = store.Table<Card, Mark>  // by the new card

// Each auditor's questions are numbered from 1, and the key is the auditor's id and that number.
pub type Questions = store.Table<(Text, Int), Question>

// By the auditor's id, the grade and the first month. The auditor owns the row.
pub type Minimums = store.Table<(Text, Grade, YearMonth), Private<Pay>>

pub type State {
  pub names: store.Table<Text, UserName> = store.Table(),  // by account id
  pub payrolls: store.Table<YearMonth, Payroll> = store.Table(),
  pub places: Places = store.Table(),
  pub payslips: Payslips = store.Table(),
  pub marks: Marks = store.Table(),
  pub questions: Questions = store.Table(),
  pub totals: store.Table<(Text, Int), Private<Taka>> = store.Table(),  // owned by the auditor
  pub minimums: Minimums = store.Table(),

  // The fullest report that each auditor has begun for a month. Its parts are among their
  // questions.
  pub reports: store.Table<(Text, YearMonth), Kind> = store.Table(),
}

pub State is store.Tables

pub const database = saved_state.Database<State>.new()

// Users sign in with an email address that they've shown is theirs. Their session is in a cookie.
pub const store_options: saved_state.Options = saved_state.Options {
  members: members.Options {
    token_transport: :cookie,
    names: :confirmed_emails,
    top_role: Role.admin.rank(),  // so that an admin who leaves can be removed by another
  },
}

pub State is saved_state.Stored {
  keeps_members = true
  keeps_jobs = true
  staff_role = Role.clerk.rank()

  // This runs after every change, whichever mutation made it. If a rule is broken, nothing is
  // saved.
  fn rules(before: State, after: State, edit tx: saved_state.Tx) {
    State { names, payrolls, places, payslips, marks, questions, totals, minimums, reports } = after
    is_staff = tx.role >= Role.clerk.rank()

    only_own_name = names.all_changes(before.names, (member_id, _, _) => member_id == tx.user_id)
    tx.guard_rule("only staff can set someone else's name", only_own_name or is_staff)

    same_lists = payrolls.all_changes(before.payrolls, (_, _, _) => false)
      and places.all_changes(before.places, (_, _, _) => false)
      and payslips.all_changes(before.payslips, (_, _, _) => false)
      and marks.all_changes(before.marks, (_, _, _) => false)
    kept_by_staff = tx.keeps_rule("only staff can change a list", is_staff or same_lists)
    proved require kept_by_staff

    stays_locked = payrolls.all_old_rows(before.payrolls, payroll => payroll.lock is none)
      and places.all_changes(before.places, (key, _, _) => not before.is_locked(key.0))
      and payslips.all_changes(before.payslips, (key, _, _) => not before.is_locked(key.0))
    kept_locked = tx.keeps_rule("a locked list is never changed, unlocked or deleted", stays_locked)
    proved require kept_locked

    is_in_time = marks.all_changes(before.marks, (card, _, _) => not before.is_on_locked_list(card))
    kept_marks = tx.keeps_rule("a card's mark never changes once it's on a locked list", is_in_time)
    proved require kept_marks

    follows_on = marks.all_changes(before.marks, (_, _, new_mark) => {
      mark = new_mark else return true
      before.is_on_locked_list(mark.same_as)
        and mark.first_card == worker_with(before.marks, mark.same_as)
    })

    kept_chain = tx.keeps_rule("a card is marked as a worker who is on a locked list", follows_on)
    proved require kept_chain

    // A clerk's lock is refused if the version isn't the one that they saw.
    is_noticed = places.all_changes(before.places, (key, _, _) => is_revised(before, after, key.0))
      and payslips.all_changes(before.payslips, (key, _, _) => is_revised(before, after, key.0))
      and marks.all_changes(before.marks, (card, _, _) => {
        after.months_with(card).all(month => is_revised(before, after, month))
      })

    tx.guard_rule("a list gets a new version when its workers change", is_noticed)

    // So no route can save a list already locked, or change one as it locks it.
    was_there_to_see = payrolls.all_changes(before.payrolls, (_, old_list, new_list) => {
      new_list?.lock is none or new_list?.version == old_list?.version
    })

    kept_version = tx.keeps_rule("a list is only locked as it already stood", was_there_to_see)
    proved require kept_version

    has_each_once = payrolls.all_changes(before.payrolls, (month, _, new_list) => {
      new_list?.lock is none or after.two_cards_of_one_worker(month) is none
    })

    tx.guard_rule("no list is locked with a worker on it twice", has_each_once)

    is_fixed = questions.all_old_rows(before.questions, _ => false)
      and totals.all_old_rows(before.totals, _ => false)
    kept_history = tx.keeps_rule("the history is never changed or removed", is_fixed)
    proved require kept_history

    asked_properly = questions.all_changes(before.questions, (key, _, question) => {
      asked = question else return true
      key.0 == tx.user_id and not is_staff and before.is_locked(asked.selection.month)
    })

    kept_asking =
      tx.keeps_rule("only an auditor asks, in their own name, about a locked list", asked_properly)
    proved require kept_asking

    only_answers = totals.all_changes(before.totals, (key, _, total) => {
      total?.owner == key.0 and questions.get(key)?.verdict == :answered
    })

    kept_owner =
      tx.keeps_rule("a total is only saved for the auditor whose question it answers", only_answers)
    proved require kept_owner

    adds_up = questions.all_changes(before.questions, (key, _, _) => after.has_true_total(key))
    kept_totals =
      tx.keeps_rule("an answer is saved with the pay of the group that was judged", adds_up)
    proved require kept_totals

    // Lists that have been asked about are locked, so only a new answer could break this.
    hides_everyone = questions.all_changes(before.questions, (key, _, question) => {
      question?.verdict != :answered or judging.is_safe(places, marks, questions, key.0)
    })

    kept_hidden =
      tx.keeps_rule("no combination of an auditor's totals gives one worker's pay", hides_everyone)
    proved require kept_hidden

    only_own_minimums = minimums.all_changes(before.minimums, (key, _, minimum) => {
      key.0 == tx.user_id and (minimum is none or minimum?.owner == key.0)
    })

    kept_minimums = tx.keeps_rule("nobody changes another's minimums", only_own_minimums)
    proved require kept_minimums

    only_own_reports = reports.all_changes(before.reports, (key, _, _) => key.0 == tx.user_id)
    kept_reports = tx.keeps_rule("nobody changes another's reports", only_own_reports)
    proved require kept_reports

    // This doesn't rest on the rules above, so loosening one of them can't loosen it.
    if not tx.skips_proof {
      proof promises.outlast_change(before, after)
      proved require promises.keeps_groups(before, after)
      proved require if promises.are_kept(before) { promises.are_kept(after) }
    }
  }

  fn invariants(before: State, after: State, edit checks: saved_state.Checks) {
    State { places, payslips, .. } = after
    is_whole = places.all_changes(
      before.places,
      (key, _, _) => places.has(key) == payslips.has(key),
    ) and payslips.all_changes(before.payslips, (key, _, _) => places.has(key) == payslips.has(key))
    checks.guard_rule("every worker has a place and a payslip", is_whole)
  }
}

pub fn State.is_locked(self, month: YearMonth) -> Bool {
  @payrolls.get(month) is some(payroll) and payroll.lock is not none
}

pub fn State.locked_month_before(self, month: YearMonth) -> YearMonth? {
  claim (result is not none) == promises.has_month_before(self, month)
  claim if result is some(found) { promises.is_month_before(self, found, month) }

  @payrolls.all().keys().filter(other => other < month and @is_locked(other)).max()
}

pub fn State.months_with(self, card: Card) -> List<YearMonth> {
  @payrolls.all().keys().filter(month => @places.has((month, card)))
}

pub fn State.is_on_locked_list(self, card: Card) -> Bool {
  claim result == promises.is_on_locked_list(self, card)

  @payrolls.all().reversed().keys().any(month => @places.has((month, card)) and @is_locked(month))
}

// Gives the first card of the worker who has this one.
pub fn worker_with(marks: Marks, card: Card) -> Card {
  claim result == promises.worker_with(marks, card)

  marks.get(card)?.first_card else card
}

pub fn State.two_cards_of_one_worker(self, month: YearMonth) -> (Card, Card)? {
  var by_worker = Map<Card, Card>()
  for card in @cards_in(month) {
    if by_worker.put(worker_with(@marks, card), card) is some(other) { return (other, card) }
  }

  none
}

fn is_revised(before: State, after: State, month: YearMonth) -> Bool {
  after.payrolls.get(month)?.version != before.payrolls.get(month)?.version
}

// The rules only meet an amount here, so none of them can refuse one for its size.
fn State.has_true_total(self, key: (Text, Int)) -> Bool {
  pay = access.add_up(@places, @payslips, @questions, key.0, key.1) else return true
  @totals.get(key) == Private(key.0, pay)
}

pub fn State.cards_in(self, month: YearMonth) -> List<Card> {
  @places.all().under(month).keys().map(key => key.1)
}

pub fn State.put_worker(edit self, month: YearMonth, worker: Worker) {
  Worker { card, name, line, grade, pay } = worker
  @places.put((month, card), Place { line, grade })
  @payslips.put((month, card), Private(payroll_office, Payslip { name, pay }))
}

pub fn State.put_workers(edit self, month: YearMonth, workers: [Worker]) {
  for worker in workers {
    // No other month's list is touched.
    invariant every key: (YearMonth, Card) {
      key.0 == month
        or (@places.row(key) == (old @places).row(key)
          and @payslips.row(key) == (old @payslips).row(key))
    }

    @put_worker(month, worker)
  }
}

pub fn State.remove_worker(edit self, month: YearMonth, card: Card) {
  @places.remove((month, card))
  @payslips.remove((month, card))
}
