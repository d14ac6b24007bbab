import test_tabs { css }
import server/scenarios { anonymous, stored_rows, wait }
import server/two_worlds
import ../share/wages { Grade, Pay }
import ./main { play }
import ./testing/factories { february, january, long_ago, minimum, small_factory, ticks }
import ./testing/scenes {
  ask_for, enter_all, lock_with, new_auditor, new_clerk, pry, rows, signed_in, toggle_and_ask,
}

with scenarios

test "the same grade and month replaces a minimum, and an out-of-date screen can't remove it" {
  play(() => {
    ann = new_auditor("ann")
    others: List<Minimum> = [minimum(3, 13_550), minimum(4, 12_500)]
    enter_all(ann, [minimum(4, 13_000, february)] + others + [minimum(4, 13_100, february)])
    expect ann.send(Server.minimums.list()) == others + [minimum(4, 13_100, february)]
    expect ann.send(Server.minimums.remove(Seen.of(minimum(4, 13_000, february)))) fails _

    for _ in 0..2 {
      ann.send(Server.minimums.remove(Seen.of(minimum(4, 13_100, february))))
    }

    expect ann.send(Server.minimums.list()) == others
  })
}

test "a minimum is within pay's limits" {
  play(() => {
    ann = new_auditor("ann")
    statuses = ["0", "0.01", "10000000", "10000000.01"].map(amount => {
      body = "\{\"minimum\": \{\"grade\": 4, \"first_month\": \"2023-12\", \"amount\": {amount}}}"
      ann.post("/_calls/minimums/enter", body).status()
    })

    expect statuses == [400, 200, 200, 400]
  })
}

test "only an auditor keeps minimums, and nobody else can remove theirs" {
  play(() => {
    (ann, bo, rina) = (new_auditor("ann"), new_auditor("bo"), new_clerk())
    enter_all(ann, [minimum(4, 12_500)])
    bo.send(Server.minimums.remove(Seen.of(minimum(4, 12_500))))
    expect bo.send(Server.minimums.list()).is_empty()
    expect rina.send(Server.minimums.list()) fails e and e.kind is :forbidden
    expect rina.send(Server.minimums.enter(minimum(3, 1))) fails e and e.kind is :forbidden
    expect stored_rows("minimums").size == 1
  })
}

test "nobody else can tell that an auditor has a minimum" {
  set_time_limit(5m)
  two_worlds.run(play, worlds => {
    (ann, bo, admin) = (new_auditor("ann"), new_auditor("bo"), signed_in("admin"))
    for month in [long_ago, january] { lock_with(admin, month, small_factory()[..3]) }
    for auditor in [copy ann, copy bo] { _ = ask_for(auditor, ticks(["Cutting"], [4])) }
    _ = worlds.secretly(
      owner: ann,
      outsiders: [copy bo, copy admin, anonymous()],
      () => ann.post_call(Server.minimums.enter(minimum(4, 13_000))),
    )

    for outsider in [bo, admin, anonymous()] { pry(outsider, january, small_factory()[1]) }
  })
}

test "an auditor enters, replaces and removes minimums on the page" with test_tabs {
  play(() => {
    tab = new_auditor("ann").open_tab("/")
    tab.click("Minimums")
    expect tab.is_visible("You haven't entered a minimum yet.")
    tab.type("First month", "2023-12")
    for (grade, amount) in [("4", "12000"), ("3", "13,550"), ("4", "12500")] {
      tab.type(css("input[name=grade]"), grade)
      tab.type("Minimum pay (Tk)", amount)
      tab.click("Save minimum")
    }

    for amount in ["0", "10000000.01"] {
      tab.type("Minimum pay (Tk)", amount)
      tab.click("Save minimum")
      expect tab.is_visible("Enter pay of more than 0, up to 10,000,000 taka.")
    }

    expect rows(tab)
      == ["Grade 3 | December 2023 | 13,550.00", "Grade 4 | December 2023 | 12,500.00"]
    tab.click("Remove grade 3's minimum from December 2023")
    tab.click("Remove")
    expect rows(tab) == ["Grade 4 | December 2023 | 12,500.00"]
  })
}

test "an answer shows its auditor what's due by their current minimums, and staff nothing of it"
    with test_tabs {
  play(() => {
    (ann, rina) = (new_auditor("ann"), new_clerk())
    lock_with(rina, january, small_factory())
    enter_all(ann, [minimum(4, 12_950), minimum(3, 14_000, february)])
    tab = ann.open_tab("/")
    toggle_and_ask(tab, ["Packing"])
    expect tab.has_text(css(".due"), "isn't judged, since you have no minimum for grade 3 in that")

    for (amount, words) in [
      (Pay(14_100), "It reaches the Tk 40,000.00 that's due by your minimums"),
      (Pay(14_100.01), "Short by Tk 0.01. By your minimums, Tk 40,000.01 is due."),
    ] {
      enter_all(ann, [minimum(3, amount, january)])
      wait(5s)
      expect tab.has_text(css(".due"), words)
    }

    office = rina.open_tab("/history")
    office.click("Open ann (ann@example.com)'s question 1")
    expect office.is_visible("Tk 40,000.00") and office.count(css(".due")) == 0

    toggle_and_ask(tab, ["Grade 3"])
    expect tab.is_visible("Question 2 was refused") and tab.count(css(".due")) == 0
  })
}
