import tasks
import test_tabs { css }
import server/scenarios { TestClient, anonymous, kill, start, wait }
import ../share/wages { Card, Pay, Taka, Worker }
import ./main { play }
import ./months
import ./workers
import ./testing/factories { april, february, january, march, ticks, worker }
import ./testing/scenes {
  ask_for, import_into, lock_list, lock_with, new_auditor, new_clerk, rows, seen_by, start_with,
  type_into,
}

with scenarios

table pay_of(card: Str) -> Pay {
  "K-41"                      => 12_500
  "K-42" or "K-90" or "K-130" => 13_000
  "K-43"                      => 14_000
  "K-44"                      => 15_200
  else                        => 16_000
}

fn cutters(cards: [Card]) -> List<Worker> {
  cards.map(card => worker(card, "Cutting", 4, pay_of(card)))
}

// In February, K-42 has a new card and K-44 joins. That list is still open.
fn clerk_with_two_months() -> TestClient {
  rina = new_clerk()
  lock_with(rina, january, cutters(["K-41", "K-42", "K-43"]))
  start_with(rina, february, cutters(["K-41", "K-90", "K-43", "K-44"]))
  rina
}

fn total_for(auditor: TestClient, month: YearMonth) -> Taka? {
  ask_for(auditor, ticks(["Cutting"], [4], month)).entry.total
}

// The cards of those who have joined, and of those who have left.
fn moves(clerk: TestClient, month: YearMonth) -> (Text, Text) {
  Turnover { joined: joiners, left, .. } = clerk.send(Server.marks.turnover(month))
  (joiners.map(it => it.card).join(" "), left.map(it => it.card).join(" "))
}

fn first_mark(clerk: TestClient, month: YearMonth) -> Seen<ShownMark> {
  Seen.of(clerk.send(Server.marks.turnover(month)).marks[0])
}

test "a mark holds on later sheets, through a restart, and when the card changes again" {
  play(() => {
    (ann, bob, rina) = (new_auditor("ann"), new_auditor("bob"), clerk_with_two_months())
    rina.send(Server.marks.make(february, "K-90", "K-42"))
    lock_list(rina, february)
    expect total_for(ann, january) == 39_500 and total_for(ann, february) is none
    expect total_for(bob, february) == 54_700 and total_for(bob, january) is none

    start_with(rina, march, cutters(["K-41", "K-90", "K-43", "K-45"]))
    expect moves(rina, march) == ("K-45", "K-44")
    kill()
    start([])
    lock_list(rina, march)
    expect total_for(ann, march) is none and total_for(bob, march) == 55_500

    start_with(rina, april, [])
    type_into(rina, april, cutters(["K-41", "K-42", "K-90"]))
    expect rina.send(Server.marks.take_back(first_mark(rina, april))) fails e
      and e.message.starts_with("Card K-90 is on a locked list")
    expect rina.send(Server.marks.make(february, "K-44", "K-42")) fails e and e.kind is :forbidden
    expect lock_list(rina, april) fails e and e.message.starts_with("Cards K-42 and K-90 are")

    for gone in cutters(["K-42", "K-90"]) { rina.send(Server.workers.remove(april, Seen.of(gone))) }
    import_into(rina, april, cutters(["K-130", "K-43", "K-46"]))
    rina.send(Server.marks.make(april, "K-130", "K-90"))
    expect moves(rina, april) == ("K-46", "K-45")
    lock_list(rina, april)
    expect total_for(ann, april) is none
  })
}

test "only a joiner is marked, and only as someone who is on a locked list and not on this one" {
  play(() => {
    rina = clerk_with_two_months()
    start_with(rina, march, cutters(["K-45"]))
    for (card, earlier, reason) in [
      ("K-90", "K-41", "That worker is on this list too, with card K-41."),
      ("K-90", "K-90", "Card K-90 isn't on any locked list."),
      ("K-90", "K-45", "Card K-45 isn't on any locked list."),
      ("K-45", "K-42", "That worker has been removed from the list."),
      ("K-43", "K-42", "Card K-43 is on a locked list, so whose it is can't be changed."),
    ] {
      expect rina.send(Server.marks.make(february, Card(card), Card(earlier))) fails e
        and e.message == reason
    }

    rina.send(Server.marks.make(february, "K-90", " k-42 "))
    expect rina.send(Server.marks.make(february, "K-44", "K-42")) fails e
      and e.message == "That worker is on this list too, with card K-90."
    expect rina.send(Server.marks.make(february, "K-90", "K-41")) fails e
      and e.message == "Card K-90 is already marked as K-42."
  })
}

test "making a mark or taking it back changes each open list with that card, and no other" {
  play(() => {
    (rina, tariq) = (clerk_with_two_months(), new_clerk("tariq"))
    start_with(rina, march, cutters(["K-41", "K-90"]))
    start_with(rina, april, cutters(["K-41", "K-43"]))
    untouched = seen_by(rina, april)
    for is_made in [true, false] {
      seen = [february, march].map(month => seen_by(rina, month))
      if is_made {
        tariq.send(Server.marks.make(february, "K-90", "K-42"))
      } else {
        tariq.send(Server.marks.take_back(first_mark(tariq, march)))
      }

      for list in seen {
        expect rina.send(Server.months.lock(list)) fails e and e.message.contains("has changed")
      }
    }

    expect moves(rina, february) == ("K-44 K-90", "K-42")
    rina.send(Server.months.lock(untouched))
  })
}

test "a clerk doesn't take back a mark that another has replaced" {
  play(() => {
    rina = clerk_with_two_months()
    start_with(rina, march, cutters(["K-90"]))
    rina.send(Server.marks.make(march, "K-90", "K-41"))
    seen = first_mark(rina, march)
    rina.send(Server.marks.take_back(seen))
    rina.send(Server.marks.make(march, "K-90", "K-42"))
    expect rina.send(Server.marks.take_back(seen)) fails e and e.message.contains("K-42")
    expect moves(rina, february) == ("K-44", "")
  })
}

test "if one clerk locks a list as another takes back its mark, just one succeeds" {
  play(() => {
    (rina, tariq) = (clerk_with_two_months(), new_clerk("tariq"))
    rina.send(Server.marks.make(february, "K-90", "K-42"))
    requests = [
      rina.new_call(Server.months.lock(seen_by(rina, february))),
      tariq.new_call(Server.marks.take_back(first_mark(tariq, february))),
    ]

    order = each([0, 1], [1, 0])
    replies = tasks.map_index(2, i => requests[order[i]].send())
    expect replies.count(reply => reply.status() < 300) == 1
    expect rina.send(Server.marks.turnover(february)).marks.size
      == if rina.send(Server.months.summary(february)).lock is none { 0 } else { 1 }
  })
}

test "someone who returns hasn't joined, and leavers come from the nearest earlier locked list" {
  play(() => {
    rina = new_clerk()
    start_with(rina, march, cutters(["K-41", "K-44", "K-45", "K-46"]))
    expect moves(rina, march) == ("K-41 K-44 K-45 K-46", "")
    lock_with(rina, january, cutters(["K-41", "K-42"]))
    lock_with(rina, april, cutters(["K-44", "K-47"]))
    start_with(rina, february, cutters(["K-43", "K-45"]))
    expect moves(rina, march) == ("K-45 K-46", "K-42")
    lock_list(rina, february)
    expect moves(rina, march) == ("K-46", "K-43") and moves(rina, february) == ("", "")

    rina.send(Server.marks.make(march, "K-46", "K-47"))
    expect moves(rina, march) == ("", "K-43")
  })
}

test "a lock is refused if locking an earlier list has changed who has joined or left" {
  play(() => {
    rina = clerk_with_two_months()
    start_with(rina, march, cutters(["K-41", "K-90"]))
    seen = seen_by(rina, march)
    expect seen.value.joined_count == 1 and seen.value.left_count == 2
    lock_list(rina, february)
    expect rina.send(Server.months.lock(seen)) fails e and e.message.contains("has changed")
  })
}

test "a mark outlasts its list, even if the next sheet drops the card's zeros" {
  is_typed = each(false, true)
  play(() => {
    rina = new_clerk()
    lock_with(rina, january, cutters(["041", "042"]))
    start_with(rina, february, cutters(["041", "090"]))
    rina.send(Server.marks.make(february, "090", "42"))
    rina.send(Server.months.delete(seen_by(rina, february)))
    start_with(rina, february, [])
    if is_typed {
      type_into(rina, february, cutters(["41", "90"]))
    } else {
      import_into(rina, february, cutters(["41", "90"]))
    }

    expect moves(rina, february) == ("", "") and first_mark(rina, february).value.same_as == "042"
  })
}

test "only staff see joiners, leavers and marks, or change a mark" {
  play(() => {
    (ann, rina) = (new_auditor("ann"), clerk_with_two_months())
    rina.send(Server.marks.make(february, "K-90", "K-42"))
    seen = first_mark(rina, february)
    for (outsider, status) in [(ann, 403), (anonymous(), 401)] {
      replies = [
        outsider.post_call(Server.marks.turnover(january)),
        outsider.post_call(Server.marks.turnover(february)),
        outsider.post_call(Server.marks.make(february, "K-44", "K-42")),
        outsider.post_call(Server.marks.take_back(seen)),
      ]

      expect replies.all(reply => reply.status() == status)
    }

    expect moves(rina, february) == ("K-44", "")
  })
}

// ## Through the page

test "a clerk marks a changed card, and a newcomer's pay then stays hidden" with test_tabs {
  play(() => {
    (ann, bob) = (new_auditor("ann"), new_auditor("bob"))
    tab = clerk_with_two_months().open_tab("/months/2026-02")
    tab.click("Joined and left")
    expect rows(tab, ".joined")
      == ["K-44 | Worker K-44 | Cutting | 4 | Mark", "K-90 | Worker K-90 | Cutting | 4 | Mark"]
    expect rows(tab, ".left") == ["K-42 | Worker K-42 | Cutting | 4"]

    tab.click("Mark K-90 as an earlier worker")
    tab.type("Earlier card", "K-41")
    tab.click("Mark as one worker")
    expect tab.has_text(css("dialog"), "That worker is on this list too, with card K-41.")
    tab.type("Earlier card", "K-4")
    tab.click(css("[role=option]"))
    tab.click("Mark as one worker")
    expect rows(tab, ".joined") == ["K-44 | Worker K-44 | Cutting | 4 | Mark"]
    expect tab.is_visible("Nobody has left.")
    expect rows(tab, ".marks") == ["K-90 | Worker K-90 | K-42 | Worker K-42 | Take back"]

    tab.click("Lock list")
    expect tab.has_text(css("dialog"), "1 has joined and 0 have left.")
    tab.click("Lock for good")
    expect rows(tab, ".marks") == ["K-90 | Worker K-90 | K-42 | Worker K-42"]
    expect total_for(ann, january) == 39_500 and total_for(ann, february) is none
    expect total_for(bob, february) == 54_700 and total_for(bob, january) is none
  })
}

test "a lock is stopped if another clerk takes a mark back while it's being asked about"
    with test_tabs {
  play(() => {
    (rina, tariq) = (clerk_with_two_months(), new_clerk("tariq"))
    rina.send(Server.marks.make(february, "K-90", "K-42"))
    (first, second) = (rina.open_tab("/months/2026-02"), tariq.open_tab("/months/2026-02"))
    first.click("Lock list")
    expect first.has_text(css("dialog"), "1 has joined and 0 have left.")
    second.click("Joined and left")
    second.click("Take back the mark on K-90")
    expect second.is_visible("No card on this list is marked.")
    wait(5s)
    first.click("Lock for good")
    expect first.has_text(css("body"), "this has changed since you opened it")
      and first.is_visible("Being entered")

    first.click("Lock list")
    expect first.has_text(css("dialog"), "2 have joined and 1 has left.")
  })
}
