import calls { Edit, Seen }
import time { YearMonth }
import server/access_test { Customer }
import server/scenarios { TestClient, anonymous }
import server/two_worlds
import ../share/wages { Grade, Minimum, Worker }
import ./account { new_auditor, signed_in }
import ./comparisons
import ./desk
import ./main { play }
import ./marks { ShownMark }
import ./minimums
import ./months { MonthSummary, lock_with, seen_by }
import ./people { invited }
import ./reports { Progress }
import ./sample
import ./wage_sheet
import ./workers { start_with }
import ./testing/factories { february, january, long_ago, ticks, two_cutters }

// This fails if an auditor can see or change what's another's, or use what's only for staff. It
// finds each export by itself.
test "each route keeps users apart" with scenarios {
  set_time_limit(5m)
  access_test.run(play_with_lists, set_up_users, [
    :shared("/_calls/account/join"),
    :shared("/_calls/reset/*"),
    :shared("/_calls/desk/months"),
    :shared("/_calls/desk/headcount"),
  ])
}

// The test above lets a `:shared` route send anything. This one plays a scene twice, changing only
// a secret, and fails if any route then sends an outsider something different. privacy.tests
// does the same for pay.
test "only staff can tell what a member's email address is" with scenarios {
  set_time_limit(5m)
  two_worlds.run(play, worlds => {
    (admin, (bo, _)) = (signed_in("admin"), invited("bo"))
    for month in [long_ago, january] { lock_with(admin, month, two_cutters()) }
    _ = worlds.secretly_either(
      owner: admin,
      outsiders: [bo, anonymous()],
      () => admin.post_call(Server.people.invite("Ann", "ann@example.com", :auditor)),
      () => admin.post_call(Server.people.invite("Ann", "amy@example.com", :auditor)),
    )

    for outsider in [bo, anonymous()] { pry(outsider, january, two_cutters()[0]) }
  })
}

// two_worlds can't make these calls up. `guess` is right in one world, if a worker is the secret.
pub fn pry(outsider: TestClient, month: YearMonth, guess: Worker) {
  Worker { card, name, line, grade, pay } = guess
  sheet: Text = "card,name,line,grade,pay\n{card},{name},{line},{grade},{pay}"
  summary = Seen.of(MonthSummary { month, version: "", head_count: 2, total: pay, lock: none })
  mark = ShownMark { card, name, same_as: "1", earlier_name: name, is_final: false }
  own_id = outsider.send(Server.account.me()).id catch _ { "" }
  _ = [
    outsider.post_call(Server.desk.headcount(month)),
    outsider.post_call(Server.desk.ask(ticks([line], [grade], month))),
    outsider.post_call(Server.comparisons.ask(own_id, 1)),
    outsider.post_call(Server.reports.preview(month, :summary, Progress {})),
    outsider.post_call(Server.reports.read(month, :summary)),
    outsider.post_call(Server.wage_sheet.add(month, sheet)),
    outsider.post_call(Server.workers.add(month, guess)),
    outsider.post_call(Server.workers.update(month, card, Edit.of(guess, guess))),
    outsider.post_call(Server.workers.remove(month, Seen.of(guess))),
    outsider.post_call(Server.marks.turnover(month)),
    outsider.post_call(Server.marks.make(month, card, "1")),
    outsider.post_call(Server.marks.take_back(Seen.of(mark))),
    outsider.post_call(Server.months.start(month, none)),
    outsider.post_call(Server.months.lock(summary)),
    outsider.post_call(Server.months.delete(summary)),
    outsider.post_call(Server.sample.load()),
  ]
}

// List what a lower role may use after `except`, so that a route that's added later is refused too.
const only_for_admins = """
  /_calls/people/* except /_calls/people/list /_calls/people/invite /_calls/people/withdraw
  /_calls/people/set_disabled
  """

fn play_with_lists(scene: fn()) {
  play(() => {
    // With an earlier month locked, January's answers can be compared.
    admin = signed_in("admin")
    for month in [long_ago, january] { lock_with(admin, month, two_cutters()) }
    start_with(admin, february, two_cutters())
    scene()
  })
}

// This is called for each of two users, on one server. If the test can't make an export work, it
// prints a line to add here, and a release waits for that.
fn set_up_users(name: Str) -> Customer {
  (user, signed_out, admin) = (new_auditor(name), new_auditor("old-{name}"), signed_in("admin"))
  expect signed_out.post("/_calls/sign_out", "").status() == 204
  _ = user.send(Server.desk.ask(ticks(["Cutting"], [4])))
  _ = user.send(Server.comparisons.ask(user.send(Server.account.me()).id, 1))
  _ = user.send(Server.reports.ask_next(january, :summary))
  minimum = Minimum { grade: 4, first_month: january, amount: 12_500 }
  for grade in [Grade(3), 4] {
    user.send(Server.minimums.enter(Minimum { ..minimum, grade }))
  }

  user.send(Server.minimums.remove(Seen.of(minimum)))
  ((clerk, _), (leaver, leaver_id)) =
    (invited("clerk-{name}", :clerk), invited("left-{name}", :clerk))
  use_the_lists(admin, year: if name == access_test.names[0] { 2024 } else { 2025 })
  Customer {
    people: [user],
    staff: [copy admin, copy clerk],  // They may see every user's data.
    staff_only: [
      "/_calls/people/*", "/_calls/months/*", "/_calls/workers/*", "/_calls/wage_sheet/*",
      "/_calls/marks/*", "/_calls/sample/*",
    ],
    refused: [(signed_out, "/_calls/account/me"), (clerk, only_for_admins)],
    leavers: [(leaver, admin.new_call(Server.people.set_disabled(leaver_id, true)))],
  }
}

// The test can't make these calls up, so it copies them. Some only work once, so they come last.
fn use_the_lists(admin: TestClient, year: time.Year) {
  (month, cutter) = (YearMonth { year, month: 12 }, copy two_cutters()[0])
  start_with(admin, month, two_cutters())
  _ = admin.send(Server.workers.update(month, cutter.card, Edit.of(cutter, cutter)))
  admin.send(Server.workers.remove(month, Seen.of(cutter)))
  admin.send(Server.workers.add(month, Worker { ..cutter, card: "9" }))
  _ = admin.send(Server.wage_sheet.add(month, "card,name,line,grade,pay\n8,Rumi,Cutting,4,12500"))
  admin.send(Server.marks.make(month, "9", cutter.card))
  admin.send(Server.marks.take_back(Seen.of(admin.send(Server.marks.turnover(month)).marks[0])))
  admin.send(Server.months.delete(seen_by(admin, month)))
  lock_with(admin, month, two_cutters())
}
