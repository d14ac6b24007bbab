// What people do in a scene, which `play` in main.tests starts.
//
// `Server.FILE.NAME(…)` makes the call that the page would. A client's `send` sends it and returns
// the result, or fails as it would on the page. `post_call` returns the whole reply.
import calls { Edit, Seen }
import csv
import test_tabs { BrowserTab, css }
import time { YearMonth }
import server/scenarios {
  Checkpoint, TestClient, anonymous, as_user, becomes_true, checkpoint, last_as_reply,
}
import ../../share/report_plan { Kind }
import ../../share/selection { Selection }
import ../../share/wages { Minimum, Worker }
import ../account
import ../comparisons
import ../desk
import ../history { Details }
import ../marks { ShownMark }
import ../minimums
import ../months { MonthSummary }
import ../people
import ../reports { Finding, Progress }
import ../reset
import ../roles { Role }
import ../sample
import ../wage_sheet
import ../workers
import ./factories { february, february_workers, january, january_workers, ticks }

// ## Accounts

// The settings in `play` add an admin, who is `signed_in("admin")`.
pub fn signed_in(name: Str) -> TestClient { signed_in_at("{name}@example.com") }

fn signed_in_at(email: Str) -> TestClient {
  as_user(email).with_login(anonymous().post_call(Server.account.sign_in(email, "a-password")))
}

pub fn new_auditor(name: Str) -> TestClient {
  invite(signed_in("admin"), name, "{name}@example.com", :auditor)
}

pub fn new_clerk(name: Str = "rina") -> TestClient {
  invite(signed_in("admin"), name, "{name}@example.com", :clerk)
}

// They choose a password by the mailed link, and sign in.
pub fn invite(staff: TestClient, name: Str, email: Str, role: Role) -> TestClient {
  since = checkpoint()
  staff.send(Server.people.invite(name, email, role))
  anonymous().send(Server.reset.set_password(code_mailed_to(email, since), "a-password"))
  signed_in_at(email)
}

// The newest mail to them starts with a link, which ends in the code.
pub fn code_mailed_to(email: Str, since: Checkpoint) -> Text {
  to_them: Text = "MAIL {email}"
  expect becomes_true(20s, () => not since.outgoing_calls(to_them).is_empty())
  link = copy last_as_reply(since.outgoing_calls(to_them)).body.lines()[0]
  Text(link.cut('#').1 else panic("the link has a code"))
}

pub fn id_of(user: TestClient) -> Text { user.send(Server.account.me()).id }

// ## Lists

// This imports the workers, and leaves the list open.
pub fn start_with(clerk: TestClient, month: YearMonth, workers: [Worker]) {
  clerk.send(Server.months.start(month, none))
  if not workers.is_empty() { import_into(clerk, month, workers) }
}

pub fn lock_with(clerk: TestClient, month: YearMonth, workers: [Worker]) {
  start_with(clerk, month, workers)
  lock_list(clerk, month)
}

pub fn lock_both_months() {
  admin = signed_in("admin")
  lock_with(admin, january, january_workers())
  lock_with(admin, february, february_workers())
}

pub fn import_into(clerk: TestClient, month: YearMonth, workers: [Worker]) {
  _ = clerk.send(Server.wage_sheet.add(month, sheet_of(workers)))
}

fn sheet_of(workers: [Worker]) -> Text {
  lines = workers.map(it => "{it.card},{it.name},{it.line},{it.grade},{it.pay}")
  "card,name,line,grade,pay\n{lines.join("\n")}"
}

// This adds them one at a time, as the form does.
pub fn type_into(clerk: TestClient, month: YearMonth, workers: [Worker]) {
  for typed in workers { clerk.send(Server.workers.add(month, typed)) }
}

pub fn lock_list(clerk: TestClient, month: YearMonth) {
  clerk.send(Server.months.lock(seen_by(clerk, month)))
}

pub fn seen_by(clerk: TestClient, month: YearMonth) -> Seen<MonthSummary> {
  Seen.of(clerk.send(Server.months.summary(month)))
}

// ## Questions

pub fn ask_for(auditor: TestClient, ticked: Selection) -> Details {
  number = auditor.send(Server.desk.ask(ticked)).number
  auditor.send(Server.history.details(id_of(auditor), number))
}

pub fn history_size(user: TestClient) -> Int { user.send(Server.history.list()).size }

pub fn enter_all(auditor: TestClient, entered: [Minimum]) {
  for it in entered { auditor.send(Server.minimums.enter(it)) }
}

pub fn take_report(auditor: TestClient, month: YearMonth, kind: Kind = :full) -> List<Finding> {
  while auditor.send(Server.reports.ask_next(month, kind)) {}
  findings_of(auditor, month, kind)
}

pub fn findings_of(auditor: TestClient, month: YearMonth, kind: Kind = :full) -> List<Finding> {
  auditor.send(Server.reports.read(month, kind))?.findings else panic("it has been begun")
}

// two_worlds can't make these calls up. `guess` is right in one world, if a worker is the secret.
pub fn pry(outsider: TestClient, month: YearMonth, guess: Worker) {
  Worker { card, name, line, grade, pay } = guess
  summary = Seen.of(MonthSummary { month, version: "", head_count: 2, total: pay, lock: none })
  mark = ShownMark { card, name, same_as: "1", earlier_name: name, is_final: false }
  own_id = id_of(outsider) catch _ { "" }
  _ = [
    outsider.post_call(Server.desk.headcount(month)),
    outsider.post_call(Server.desk.ask(ticks([line], [grade], month))),
    outsider.post_call(Server.comparisons.ask(own_id, 1)),
    outsider.post_call(Server.reports.preview(month, :summary, Progress {})),
    outsider.post_call(Server.reports.read(month, :summary)),
    outsider.post_call(Server.wage_sheet.add(month, sheet_of([guess]))),
    outsider.post_call(Server.workers.add(month, guess)),
    outsider.post_call(Server.workers.update(month, card, Edit.of(guess, guess))),
    outsider.post_call(Server.workers.remove(month, Seen.of(guess))),
    outsider.post_call(Server.marks.turnover(month)),
    outsider.post_call(Server.marks.make(month, card, "1")),
    outsider.post_call(Server.marks.take_back(Seen.of(mark))),
    outsider.post_call(Server.months.start(month, none)),
    outsider.post_call(Server.months.lock(summary)),
    outsider.post_call(Server.months.delete(summary)),
    outsider.post_call(Server.sample.load()),
  ]
}

// ## Through the page

pub fn sign_in_by_form(tab: BrowserTab, name: Str, password: Str) {
  tab.type("Email", "{name}@example.com")
  tab.type("Password", password)
  tab.click("Sign in")
}

pub fn add_by_form(tab: BrowserTab, card: Str, name: Str, pay: Str) {
  tab.type("Card number", card)
  tab.type(css("[name=name]"), name)
  tab.type(css("[name=pay]"), pay)
  tab.click("Add worker")
}

// Clicks each of these boxes, and then asks.
pub fn toggle_and_ask(tab: BrowserTab, boxes: [Str]) {
  for box in boxes { tab.click(box) }
  tab.click("Ask for their total")
}

// What a table shows, with a text such as "Cutting | 4" for each row. Empty cells are left out.
pub fn rows(tab: BrowserTab, table: Str = "main") -> List<Text> {
  cells = tab.texts(css("{table} tbody :is(th, td)"))
  width = tab.count(css("{table} thead th"))
  cells.chunks(max(width, 1)).map(row => row.filter(cell => not cell.is_empty()).join(" | "))
}

pub const compare_button = "Compare with the month before"

// Presses the button, and gives each month's figures and then the changes.
pub fn compare_in(tab: BrowserTab) -> List<Text> {
  tab.click(compare_button)
  tab.texts(css(".comparison :is(h3, dd)")).chunks(4).map(texts => texts.join(" | "))
}

// Presses Download, and gives the rows under the headings.
pub fn downloaded(tab: BrowserTab) -> List<Text> {
  tab.click("Download")
  csv.rows(tab.downloads().last()?.text() else "", ',')[1..].map(row => row.join("|"))
}
