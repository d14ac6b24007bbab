import csv
import test_tabs { css }
import server/scenarios { kill, start, wait }
import ../share/wages { Line }
import ./account { UserName }
import ./main { play }
import ./people
import ./testing/factories { february, january, small_factory, ticks, worker }
import ./testing/scenes {
  ask_for, id_of, invite, lock_list, lock_with, new_auditor, new_clerk, rows, signed_in, start_with,
  type_into,
}

with scenarios

// Each term's weight and question number.
fn recipe(refusal: Details) -> List<(Text, Int)> {
  refusal.terms.map(term => ("{term.times}", term.entry.number))
}

test "a total has just the workers whose line and grade are both ticked" {
  play(() => {
    ann = new_auditor("ann")
    lock_with(new_clerk(), january, small_factory())
    entry = ask_for(ann, ticks(["Sewing", "Cutting"], [3, 4])).entry
    expect entry.total == 82_150.75 and entry.head_count == 6
    expect entry.lines == "Cutting, Sewing" and entry.grades == "Grades 3, 4"
  })
}

test "a line's total has a worker whose line was typed with a second space" {
  play(() => {
    (ann, rina) = (new_auditor("ann"), new_clerk())
    start_with(rina, january, [
      worker("1", "Sewing A", 4, 12_500), worker("2", "Sewing A", 4, 13_100),
    ])
    type_into(rina, january, [worker("3", "Sewing  A", 4, 14_000)])
    lock_list(rina, january)
    expect ask_for(ann, ticks(["Sewing A"], [4])).entry.total == 39_600
  })
}

test "an entry names every line and grade that was ticked, unless all of them were" {
  play(() => {
    ann = new_auditor("ann")
    dyers = [worker("D1", "Dyeing", 2, 14_000), worker("D2", "Dyeing", 2, 14_400)]
    lock_with(new_clerk(), january, small_factory() + dyers)
    most = ask_for(ann, ticks(["Cutting", "Packing", "Sewing"], [1, 3, 4])).entry
    expect most.lines == "Cutting, Packing, Sewing" and most.grades == "Grades 1, 3, 4"
    all = ask_for(ann, ticks(["Cutting", "Dyeing", "Packing", "Sewing"], [1, 2, 3, 4])).entry
    expect all.lines == "All lines" and all.grades == "All grades"
  })
}

test "a refusal shows the combination that it stopped, and doesn't count against later questions" {
  play(() => {
    ann = new_auditor("ann")
    lock_with(new_clerk(), january, small_factory())
    expect recipe(ask_for(ann, ticks(["Cutting"], [1]))) == [("1", 1)]
    expect ask_for(ann, ticks(["Cutting"], [1, 3, 4])).entry.total == 46_400.25

    refusal = ask_for(ann, ticks(["Cutting"], [4]))
    expect refusal.entry.total is none and recipe(refusal) == [("1", 2), ("-1", 3)]

    // Either refused total would have made this one unsafe.
    expect ask_for(ann, ticks(["Cutting", "Sewing"], [1])).entry.total == 40_500
  })
}

test "one auditor's totals don't count against another, who can't read them" {
  play(() => {
    (ann, bo, rina) = (new_auditor("ann"), new_auditor("bo"), new_clerk())
    lock_with(rina, january, small_factory())
    _ = ask_for(ann, ticks(["Cutting"], [1, 4]))
    expect ask_for(bo, ticks(["Cutting"], [4])).entry.total == 25_400.25

    expect bo.send(Server.history.details(id_of(ann), 1)) fails e and e.kind is :not_found
    expect bo.send(Server.history.list()).map(entry => entry.auditor) == ["bo"]
    expect rina.send(Server.history.list()).map(entry => (entry.auditor, entry.total else 0))
      == [("bo", 25_400.25), ("ann", 46_400.25)]
  })
}

test "two months that differ by one newcomer can't be subtracted" {
  play(() => {
    (ann, rina) = (new_auditor("ann"), new_clerk())
    lock_with(rina, january, small_factory())
    lock_with(rina, february, small_factory() + [worker("S6", "Sewing", 4, 12_750)])
    expect ask_for(ann, ticks(["Sewing"], [4])).entry.total == 26_800
    expect recipe(ask_for(ann, ticks(["Sewing"], [4], february))) == [("1", 2), ("-1", 1)]
    expect ask_for(ann, ticks(["Packing"], [4], february)).entry.total == 25_900
  })
}

test "a newcomer stays hidden when a spreadsheet has dropped the zeros from the others' cards" {
  play(() => {
    (ann, rina) = (new_auditor("ann"), new_clerk())
    sewers = [worker("0041", "Sewing", 4, 12_500), worker("0042", "Sewing", 4, 13_100)]
    lock_with(rina, january, sewers)
    lock_with(rina, february, [
      worker("41", "Sewing", 4, 12_500),
      worker("42", "Sewing", 4, 13_100),
      worker("43", "Sewing", 4, 14_777),
    ])
    expect ask_for(ann, ticks(["Sewing"], [4])).entry.total == 25_600
    expect ask_for(ann, ticks(["Sewing"], [4], february)).entry.total is none
  })
}

test "an answer still counts after the server is killed, or its auditor's role changes and back" {
  play(() => {
    (ann, admin) = (new_auditor("ann"), signed_in("admin"))
    ann_id = id_of(ann)
    lock_with(admin, january, small_factory())
    _ = ask_for(ann, ticks(["Cutting"], [1, 4]))
    kill()
    start([])
    admin.send(Server.people.set_role(ann_id, :clerk))
    admin.send(Server.people.set_role(ann_id, :auditor))
    expect ask_for(ann, ticks(["Cutting"], [4])).entry.total is none
  })
}

test "an answer still counts after its auditor is disabled, and can't be shed by a new invitation" {
  play(() => {
    (ann, rina) = (new_auditor("ann"), new_clerk())
    ann_id = id_of(ann)
    lock_with(rina, january, small_factory())
    _ = ask_for(ann, ticks(["Cutting"], [1, 4]))
    rina.send(Server.people.set_disabled(ann_id, true))
    expect rina.send(Server.people.withdraw(ann_id)) fails _
    expect rina.send(Server.people.invite("ann", "ANN@example.com", :auditor)) fails _
    expect rina.send(Server.history.list()).map(entry => entry.auditor) == ["ann"]

    rina.send(Server.people.set_disabled(ann_id, false))
    expect ask_for(signed_in("ann"), ticks(["Cutting"], [4])).entry.total is none
  })
}

// ## Through the page

test "each side reads the history, opens a refusal and downloads the rows" with test_tabs {
  play(() => {
    (ann, bo, rina) = (new_auditor("ann"), new_auditor("bo"), new_clerk())
    lock_with(rina, january, small_factory())
    office = rina.open_tab("/history")
    expect office.is_visible("No questions have been asked yet.")
    _ = ask_for(ann, ticks(["Cutting"], [1, 3, 4]))
    _ = ask_for(ann, ticks(["Cutting"], [4]))
    wait(1h)
    _ = ask_for(bo, ticks(["Cutting", "Packing", "Sewing"], [3]))
    wait(5s)

    expect office.texts(css(".stats dd")) == ["3", "2", "1"]
    expect rows(office) == [
      "No. 1 | bo bo@example.com | January 2026 | All lines Grade 3 | 3 | Answered | 44,050.50 | Mar 1, 2027, 10:00 AM",
      "No. 2 | ann ann@example.com | January 2026 | Cutting Grade 4 | 2 | Refused | – | Mar 1, 2027, 9:00 AM",
      "No. 1 | ann ann@example.com | January 2026 | Cutting All grades | 3 | Answered | 46,400.25 | Mar 1, 2027, 9:00 AM",
    ]
    office.click("Open ann (ann@example.com)'s question 2")
    expect office.texts(css(".recipe b")) == ["Question 1", "Question 2", "one worker's pay"]

    own = ann.open_tab("/history")
    expect own.texts(css(".stats dd")) == ["2", "1", "1"] and rows(own).size == 2
    own.click("Download")
    lines = own.downloads()[0].text().lines()
    expect lines.size == 3 and lines[1].starts_with("ann,2,2027-03-01T09:00")
    expect lines[1].ends_with(",January 2026,Cutting,Grade 4,2,Refused,")
    expect lines[2].ends_with(",January 2026,Cutting,All grades,3,Answered,46400.25")
  })
}

test "a download has just the rows that match the search" with test_tabs {
  play(() => {
    ann = new_auditor("ann")
    lock_with(new_clerk(), january, small_factory())
    _ = ask_for(ann, ticks(["Cutting"], [4]))
    _ = ask_for(ann, ticks(["Sewing"], [4]))
    tab = ann.open_tab("/history")
    tab.type(css("input[type=search]"), "cutting")
    wait(1s)
    tab.click("Download")
    lines = tab.downloads()[0].text().lines()
    expect lines.size == 2 and lines[1].ends_with(",Cutting,Grade 4,2,Answered,25400.25")
  })
}

// ## Auditors who share a name

test "staff can tell which Md. Rahman was told what, and neither sees the other's address"
    with test_tabs {
  play(() => {
    (admin, rina) = (signed_in("admin"), new_clerk())
    a = invite(admin, "Md. Rahman", "rahman@a.example", :auditor)
    b = invite(admin, "Md. Rahman", "rahman@b.example", :auditor)
    lock_with(rina, january, small_factory())
    _ = ask_for(a, ticks(["Cutting"], [4]))
    wait(1m)
    _ = ask_for(b, ticks(["Sewing"], [4]))

    office = rina.open_tab("/history")
    expect rows(office) == [
      "No. 1 | Md. Rahman rahman@b.example | January 2026 | Sewing Grade 4 | 2 | Answered | 26,800.00 | Mar 1, 2027, 9:01 AM",
      "No. 1 | Md. Rahman rahman@a.example | January 2026 | Cutting Grade 4 | 2 | Answered | 25,400.25 | Mar 1, 2027, 9:00 AM",
    ]

    for (auditor, other) in [(a, "rahman@b.example"), (b, "rahman@a.example")] {
      own = auditor.open_tab("/history")
      expect rows(own).size == 1 and not own.received_text().contains(other)
    }
  })
}

type Fate = stays | is_disabled | becomes_clerk

test "whatever auditors are called, each place that shows staff a question says whose it is"
    with test_tabs {
  set_time_limit(2m)
  names: List<UserName> = each(["Rahman", "Rahman"], ["Rahman", "Ann"], ["b@x.example", "A, B (C)"])
  fate = each(Fate.stays, :is_disabled, :becomes_clerk)
  play(() => {
    admin = signed_in("admin")
    lock_with(admin, january, small_factory())
    askers: List<(Text, Line)> = [("a@x.example", "Cutting"), ("b@x.example", "Sewing")]
    for i, (email, line) in askers {
      _ = ask_for(invite(admin, names[i], email, :auditor), ticks([line], [4]))
    }

    id = copy admin.send(Server.history.list())[0].auditor_id
    match fate {
      :stays => {}
      :is_disabled => admin.send(Server.people.set_disabled(id, true))
      :becomes_clerk => admin.send(Server.people.set_role(id, :clerk))
    }

    for i, (email, line) in askers {
      (tab, who) = (admin.open_tab("/history"), "{names[i]} ({email})")
      tab.click("Download")
      sheet = csv.rows(tab.downloads().last()?.text() else "", ',')
      expect sheet[0][1] == "Email" and sheet.size == 3
      expect sheet.filter(row => row[1] == email).map(row => (copy row[0], copy row[5]))
        == [(Text(names[i]), Text(line))]

      tab.click(css("button[popovertarget]", text: "Auditor"))
      tab.click(who)
      tab.press("escape")
      expect rows(tab).size == 1
      expect rows(tab)[0].starts_with("No. 1 | {names[i]} {email} | January 2026 | {line} ")

      tab.click("Open {who}'s question 1")
      expect tab.has_text(css("dialog"), "Asked by {who},") and tab.has_text(css("dialog"), line)
    }
  })
}
