import test_tabs { css }
import server/scenarios { wait }
import ./main { play }
import ./testing/factories { january, worker }
import ./testing/scenes { add_by_form, lock_list, new_auditor, new_clerk, rows, start_with }

with scenarios

test "a clerk can't overwrite or remove a worker whom another has just changed" {
  play(() => {
    (rina, tariq, seen) = (new_clerk(), new_clerk("tariq"), worker("1", "Cutting", 4, 12_500))
    start_with(rina, january, [seen])
    raised = Worker { ..seen, pay: 14_000 }
    _ = tariq.send(Server.workers.update(january, "1", Edit.of(seen, raised)))

    lowered = Edit.of(seen, Worker { ..seen, pay: 12_000 })
    expect rina.send(Server.workers.update(january, "1", lowered)) fails _
    expect rina.send(Server.workers.remove(january, Seen.of(seen))) fails _
    expect rina.send(Server.workers.list(january)) == [raised]

    tariq.send(Server.workers.remove(january, Seen.of(raised)))
    expect rina.send(Server.workers.update(january, "1", lowered)) fails e
      and e.message == "That worker has been removed from the list."
  })
}

test "an edit can't take over another worker's card" {
  play(() => {
    rina = new_clerk()
    (first, second) = (worker("1", "Cutting", 4, 12_500), worker("2", "Cutting", 4, 13_000))
    start_with(rina, january, [first, second])
    _ = rina.send(Server.workers.update(january, "1", Edit.of(first, Worker {
      ..first,
      card: "2",
    })))

    expect rina.send(Server.workers.list(january)) == [first, second]
  })
}

test "an auditor can't read or change a list" {
  play(() => {
    (ann, saved) = (new_auditor("ann"), worker("1", "Cutting", 4, 12_500))
    start_with(new_clerk(), january, [saved])
    expect ann.send(Server.workers.list(january)) fails e and e.kind is :forbidden
    expect ann.send(Server.workers.add(january, saved)) fails e and e.kind is :forbidden
    expect ann.send(Server.workers.update(january, "1", Edit.of(saved, saved))) fails e
      and e.kind is :forbidden
    expect ann.send(Server.workers.remove(january, Seen.of(saved))) fails e and e.kind is :forbidden
  })
}

// ## Through the page

test "a clerk adds two workers to a line, and corrects one" with test_tabs {
  play(() => {
    rina = new_clerk()
    start_with(rina, january, [])
    tab = rina.open_tab("/months/2026-01")
    expect tab.is_visible("Nobody is on this list yet.") and tab.is_disabled("Lock list")
    tab.type(css("[name=line]"), "Sewing A")
    tab.type(css("[name=grade]"), "3")
    add_by_form(tab, "k1", "Shirin Akter", "14200.5")
    add_by_form(tab, "k2", "Rahima Begum", "13550")
    expect tab.is_focused("Card number") and tab.value(css("[name=pay]")) == ""

    tab.click("Edit K2")
    tab.type(css("dialog [inputmode=decimal]"), "13800")
    tab.click("Save")
    expect rows(tab) == [
      "Shirin Akter | K1 | Sewing A | 3 | 14,200.50",
      "Rahima Begum | K2 | Sewing A | 3 | 13,800.00",
    ]
  })
}

test "a mistake is explained, and what was typed stays" with test_tabs {
  play(() => {
    rina = new_clerk()
    start_with(rina, january, [worker("K1", "Cutting", 4, 12_500)])
    tab = rina.open_tab("/months/2026-01")
    tab.type(css("[name=line]"), "cut")
    tab.click(css("[role=option]", text: "Cutting"))
    expect tab.value(css("[name=line]")) == "Cutting"
    tab.type(css("[name=grade]"), "4")
    add_by_form(tab, "K2", "Shirin Akter", "0")
    expect tab.is_visible("Enter pay of more than 0, up to 10,000,000 taka.")
    add_by_form(tab, "k1", "Shirin Akter", "12500")
    expect tab.is_visible("Card K1 is already on this list.")
    expect tab.value(css("[name=name]")) == "Shirin Akter"
  })
}

test "an editor doesn't open by itself when a worker who was removed is added again"
    with test_tabs {
  play(() => {
    (rina, tariq, saved) = (new_clerk(), new_clerk("tariq"), worker("K1", "Cutting", 4, 12_500))
    start_with(rina, january, [saved])
    tab = rina.open_tab("/months/2026-01")
    tab.click("Edit K1")
    tariq.send(Server.workers.remove(january, Seen.of(saved)))
    wait(5s)
    tab.press("escape")
    tariq.send(Server.workers.add(january, saved))
    wait(5s)
    expect not tab.is_visible("Card K1")
  })
}

type Interruption = adds | removes | replaces | locks

test "whatever another clerk does to the list, an edit is kept until it's saved or refused"
    with test_tabs {
  interruption = each(Interruption.adds, :removes, :replaces, :locks)
  play(() => {
    (rina, tariq, saved) = (new_clerk(), new_clerk("tariq"), worker("K1", "Cutting", 4, 12_500))
    start_with(rina, january, [saved, worker("K2", "Cutting", 4, 13_000)])
    (tab, pay) = (rina.open_tab("/months/2026-01"), css("dialog [inputmode=decimal]"))
    tab.click("Edit K1")
    tab.type(pay, "13800")
    match interruption {
      :adds => tariq.send(Server.workers.add(january, worker("K0", "Cutting", 4, 12_500)))
      :removes | :replaces => tariq.send(Server.workers.remove(january, Seen.of(saved)))
      :locks => lock_list(tariq, january)
    }

    wait(5s)
    if interruption is :replaces { tariq.send(Server.workers.add(january, saved)) }
    wait(5s)
    expect tab.count(pay) == 1 and tab.value(pay) == "13800"

    tab.click("Save")
    expect match interruption {
      :adds | :replaces => rows(tab).has("Worker K1 | K1 | Cutting | 4 | 13,800.00")
      :removes => tab.has_text(css("dialog"), "That worker has been removed from the list.")
      :locks => tab.has_text(css("dialog"), "The list for January 2026 is locked")
    }
  })
}
