import calls { Edit }
import tasks
import test_tabs { css }
import server/scenarios { anonymous, wait }
import ../share/wages { Worker }
import ./main { play }
import ./workers
import ./testing/factories { february, january, small_factory, two_cutters, worker }
import ./testing/scenes { lock_with, new_auditor, new_clerk, rows, seen_by, signed_in, start_with }

test "only staff can see, start, lock or delete a month" with scenarios {
  play(() => {
    (auditor, rina) = (new_auditor("ann"), new_clerk())
    start_with(rina, february, two_cutters())
    seen = seen_by(rina, february)
    expect auditor.send(Server.months.lock(seen)) fails e and e.kind is :forbidden
    expect auditor.send(Server.months.delete(seen)) fails e and e.kind is :forbidden
    expect auditor.send(Server.months.summary(february)) fails e and e.kind is :forbidden
    expect auditor.send(Server.months.start(january, none)) fails e and e.kind is :forbidden
    expect auditor.send(Server.months.list()) fails e and e.kind is :forbidden
    expect anonymous().send(Server.months.list()) fails e and e.kind is :signed_out
  })
}

test "nobody can change a locked list, not even an admin" with scenarios {
  play(() => {
    (admin, first) = (signed_in("admin"), copy two_cutters()[0])
    lock_with(new_clerk(), january, two_cutters())
    raise = Edit.of(first, Worker { ..first, pay: 20_000 })
    replies = [
      admin.post_call(Server.workers.add(january, worker("3", "Cutting", 4, 12_500))),
      admin.post_call(Server.workers.update(january, "1", raise)),
      admin.post_call(Server.workers.remove(january, Seen.of(first))),
      admin.post_call(Server.months.lock(seen_by(admin, january))),
      admin.post_call(Server.months.delete(seen_by(admin, january))),
    ]

    expect replies.all(reply => reply.contains("The list for January 2026 is locked"))
    expect admin.send(Server.workers.list(january)) == two_cutters()
  })
}

test "a list isn't locked or deleted if even a name has changed since it was seen" with scenarios {
  play(() => {
    (rina, tariq, first) = (new_clerk(), new_clerk("tariq"), copy two_cutters()[0])
    start_with(rina, january, two_cutters())
    seen = seen_by(rina, january)
    renamed = Edit.of(first, Worker { ..first, name: "Shirin" })
    _ = tariq.send(Server.workers.update(january, "1", renamed))
    expect rina.send(Server.months.lock(seen)) fails e and e.message.contains("has changed")
    expect rina.send(Server.months.delete(seen)) fails e and e.message.contains("has changed")
  })
}

test "if one clerk locks a list as another adds to it, just one succeeds" with scenarios {
  play(() => {
    (rina, tariq) = (new_clerk(), new_clerk("tariq"))
    start_with(rina, january, two_cutters())
    late = worker("3", "Cutting", 4, 12_500)
    requests = [
      rina.new_call(Server.months.lock(seen_by(rina, january))),
      tariq.new_call(Server.workers.add(january, late)),
    ]

    order = each([0, 1], [1, 0])
    replies = tasks.map_index(2, i => requests[order[i]].send())
    expect replies.count(reply => reply.status() < 300) == 1
    after = rina.send(Server.months.summary(january))
    expect after.head_count == if after.lock is none { 3 } else { 2 }
  })
}

test "a list of one worker can't be locked" with scenarios {
  play(() => {
    expect lock_with(new_clerk(), january, two_cutters()[..1]) fails e
      and e.message.contains("at least two workers")
  })
}

test "a list can begin as a copy of another, and deleting it leaves nothing behind" with scenarios {
  play(() => {
    rina = new_clerk()
    lock_with(rina, january, two_cutters())
    rina.send(Server.months.start(february, january))
    expect rina.send(Server.workers.list(february)) == two_cutters()

    rina.send(Server.months.delete(seen_by(rina, february)))
    rina.send(Server.months.start(february, none))
    expect rina.send(Server.months.list()).map(it => (it.head_count, it.total))
      == [(0, 0), (2, 25_600.50)]
  })
}

test "a month is started once, and not before it begins" with scenarios {
  play(() => {
    rina = new_clerk()
    start_with(rina, YearMonth { year: 2027, month: 3 }, [])
    expect start_with(rina, YearMonth { year: 2027, month: 3 }, []) fails e
      and e.message == "That month already has a list."
    expect start_with(rina, YearMonth { year: 2027, month: 4 }, []) fails e
      and e.message == "That month hasn't begun yet."
  })
}

// ## Through the page

test "the months are listed with their figures, and a new one can be a copy"
    with scenarios, test_tabs {
  play(() => {
    rina = new_clerk()
    tab = rina.open_tab("/")
    expect tab.has_text(css("main"), "There are no lists yet.")
    lock_with(rina, january, small_factory())
    tab.reload()

    tab.click("Start a month")
    offered = tab.texts(css("select[name=month] option"))
    expect offered[..2] == ["March 2027", "February 2027"]
    expect offered[12..15] == ["March 2026", "February 2026", "December 2025"]
    tab.type(css("[name=month]"), "February 2026")
    tab.type("Begin with", "A copy of January 2026, with its pay")
    tab.click("Start the list")
    expect tab.address() == "/months/2026-02"
    tab.click("Remove C1")
    tab.click("Remove")

    tab.click("Months")
    expect rows(tab) == [
      "February 2026 | Being entered | 10 | 141,650.75 | 14,165.08",
      "January 2026 | Locked | 11 | 162,650.75 | 14,786.43",
    ]
  })
}

test "locking takes the buttons away, and is stopped if the list changes first"
    with scenarios, test_tabs {
  play(() => {
    (rina, tariq) = (new_clerk(), new_clerk("tariq"))
    start_with(rina, january, two_cutters())
    tab = rina.open_tab("/months/2026-01")
    tab.click("Lock list")
    expect tab.has_text(css("dialog"), "It has 2 workers, paid Tk 25,600.50 in all.")
    tariq.send(Server.workers.add(january, worker("3", "Sewing", 3, 14_000)))
    wait(5s)
    tab.click("Lock for good")
    expect tab.has_text(css("body"), "changed") and tab.is_visible("Being entered")

    tab.click("Lock list")
    tab.click("Lock for good")
    expect tab.has_text(css("hgroup"), "Locked by rina on Mar 1, 2027.")
    expect tab.texts(css(".stats dd")) == ["3", "2", "Tk 39,600.50", "Tk 13,200.17"]
    for button in ["Add worker", "Edit 1", "Remove 1", "Delete list", "Lock list"] {
      expect not tab.is_visible(button)
    }
  })
}

test "a clerk deletes a list that they started by mistake" with scenarios, test_tabs {
  play(() => {
    rina = new_clerk()
    start_with(rina, january, two_cutters())
    tab = rina.open_tab("/months/2026-01")
    tab.click("Delete list")
    tab.click("Delete")
    expect tab.address() == "/months" and tab.has_text(css("main"), "There are no lists yet.")
  })
}

test "a clerk sees the head counts that auditors will, and any group's pay"
    with scenarios, test_tabs {
  play(() => {
    rina = new_clerk()
    start_with(rina, january, small_factory())
    tab = rina.open_tab("/months/2026-01")
    for target in ["What auditors see", "Sewing", "Grade 1"] { tab.click(target) }
    expect rows(tab) == ["Cutting | 1 | – | 2", "Packing | – | 1 | 2", "Sewing | 1 | 2 | 2"]
    expect tab.is_visible("4 workers, paid Tk 56,750.50")
  })
}

type Detour = other_view | other_clerk | confirmation

// Neither form is stored on the device, so the page won't put their typing back by itself.
test "what's typed on a month's screen lasts until it's saved or canceled"
    with scenarios, test_tabs {
  detour = each(Detour.other_view, :other_clerk, :confirmation)
  play(() => {
    (rina, tariq) = (new_clerk(), new_clerk("tariq"))
    start_with(rina, january, two_cutters())
    (tab, sheet) = (rina.open_tab("/months/2026-01"), "card,name,line,grade,pay\nK1,Mina,A,4,12500")
    typed = [("card", "K2"), ("name", "Lipi"), ("grade", "3"), ("line", "A"), ("pay", "13000")]
    for (field, text) in typed { tab.type(css("[name={field}]"), text) }
    tab.click("Import")
    tab.type("Wage sheet", sheet)
    tab.press("escape")

    match detour {
      :other_view => for target in ["What auditors see", "Workers"] { tab.click(target) }
      :other_clerk => tariq.send(Server.workers.add(january, worker("3", "Sewing", 3, 14_000)))
      :confirmation => for target in ["Lock list", "Cancel"] { tab.click(target) }
    }

    wait(5s)
    for (field, text) in typed { expect tab.value(css("[name={field}]")) == text }
    tab.click("Import")
    expect tab.value("Wage sheet") == sheet

    tab.click(each("Add these workers", "Cancel"))
    tab.click("Import")
    expect tab.value("Wage sheet") == ""
  })
}
