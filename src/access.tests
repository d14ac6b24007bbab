import calls { Edit, Seen }
import time { YearMonth }
import server/access_test { Customer }
import server/scenarios { TestClient, anonymous }
import server/two_worlds
import ../share/wages { Worker }
import ./comparisons
import ./desk
import ./main { play }
import ./marks
import ./minimums
import ./months
import ./people
import ./reports
import ./workers
import ./testing/factories { february, january, long_ago, minimum, ticks, two_cutters }
import ./testing/scenes {
  enter_all, id_of, import_into, lock_with, new_auditor, new_clerk, pry, seen_by, signed_in,
  start_with,
}

// This fails if an auditor can see or change what's another's, or use what's only for staff. It
// finds each export by itself.
test "each route keeps users apart" with scenarios {
  set_time_limit(5m)
  access_test.run(play_with_lists, set_up_users, [
    :shared("/_calls/account/join"),
    :shared("/_calls/reset/*"),
    :shared("/_calls/desk/months"),
    :shared("/_calls/desk/headcount"),
  ])
}

// The test above lets a `:shared` route send anything. This one plays a scene twice, changing only
// a secret, and fails if any route then sends an outsider something different. privacy.tests
// does the same for pay.
test "only staff can tell what a member's email address is" with scenarios {
  set_time_limit(5m)
  two_worlds.run(play, worlds => {
    (admin, bo) = (signed_in("admin"), new_auditor("bo"))
    for month in [long_ago, january] { lock_with(admin, month, two_cutters()) }
    _ = worlds.secretly_either(
      owner: admin,
      outsiders: [bo, anonymous()],
      () => admin.post_call(Server.people.invite("Ann", "ann@example.com", :auditor)),
      () => admin.post_call(Server.people.invite("Ann", "amy@example.com", :auditor)),
    )

    for outsider in [bo, anonymous()] { pry(outsider, january, two_cutters()[0]) }
  })
}

// List what a lower role may use after `except`, so that a route that's added later is refused too.
const only_for_admins = """
  /_calls/people/* except /_calls/people/list /_calls/people/invite /_calls/people/withdraw
  /_calls/people/set_disabled
  """

fn play_with_lists(scene: fn()) {
  play(() => {
    // With an earlier month locked, January's answers can be compared.
    admin = signed_in("admin")
    for month in [long_ago, january] { lock_with(admin, month, two_cutters()) }
    start_with(admin, february, two_cutters())
    scene()
  })
}

// This is called for each of two users, on one server. If the test can't make an export work, it
// prints a line to add here, and a release waits for that.
fn set_up_users(name: Str) -> Customer {
  (user, signed_out, admin) = (new_auditor(name), new_auditor("old-{name}"), signed_in("admin"))
  expect signed_out.post("/_calls/sign_out", "").status() == 204
  _ = user.send(Server.desk.ask(ticks(["Cutting"], [4])))
  _ = user.send(Server.comparisons.ask(id_of(user), 1))
  _ = user.send(Server.reports.ask_next(january, :summary))
  enter_all(user, [minimum(3, 12_500, january), minimum(4, 12_500, january)])
  user.send(Server.minimums.remove(Seen.of(minimum(4, 12_500, january))))
  (clerk, leaver) = (new_clerk("clerk-{name}"), new_clerk("left-{name}"))
  leaver_id = id_of(leaver)
  use_the_lists(admin, year: if name == access_test.names[0] { 2024 } else { 2025 })
  Customer {
    people: [user],
    staff: [copy admin, copy clerk],  // They may see every user's data.
    staff_only: [
      "/_calls/people/*", "/_calls/months/*", "/_calls/workers/*", "/_calls/wage_sheet/*",
      "/_calls/marks/*", "/_calls/sample/*",
    ],
    refused: [(signed_out, "/_calls/account/me"), (clerk, only_for_admins)],
    leavers: [(leaver, admin.new_call(Server.people.set_disabled(leaver_id, true)))],
  }
}

// The test can't make these calls up, so it copies them. Some only work once, so they come last.
fn use_the_lists(admin: TestClient, year: time.Year) {
  (month, cutter) = (YearMonth { year, month: 12 }, copy two_cutters()[0])
  start_with(admin, month, two_cutters())
  _ = admin.send(Server.workers.update(month, cutter.card, Edit.of(cutter, cutter)))
  admin.send(Server.workers.remove(month, Seen.of(cutter)))
  admin.send(Server.workers.add(month, Worker { ..cutter, card: "9" }))
  import_into(admin, month, [Worker { ..cutter, card: "8" }])
  admin.send(Server.marks.make(month, "9", cutter.card))
  admin.send(Server.marks.take_back(Seen.of(admin.send(Server.marks.turnover(month)).marks[0])))
  admin.send(Server.months.delete(seen_by(admin, month)))
  lock_with(admin, month, two_cutters())
}
