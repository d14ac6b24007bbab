import test_tabs { css }
import time { YearMonth }
import server/scenarios { TestClient }
import ../share/wages { Card, Pay, Taka, Worker }
import ./account { joined }
import ./desk { ticks }
import ./history { ask }
import ./main { play, rows }
import ./months { lock_with, new_clerk }
import ./workers { start_with, worker }

with scenarios

// These are in 2026, so that a scene can reach April.
const january = YearMonth { year: 2026, month: 1 }
const february = YearMonth { year: 2026, month: 2 }

table pay_of(card: Str) -> Pay {
  "K-41"                      => 12_500
  "K-42" or "K-90" or "K-130" => 13_000
  "K-43"                      => 14_000
  "K-44"                      => 15_200
  else                        => 16_000
}

fn cutters(cards: [Card]) -> List<Worker> {
  cards.map(card => worker(card, "Cutting", 4, pay_of(card)))
}

// In February, K-42 has a new card and K-44 joins. That list is still open.
fn clerk_with_two_months() -> TestClient {
  rina = new_clerk()
  lock_with(rina, january, cutters(["K-41", "K-42", "K-43"]))
  start_with(rina, february, cutters(["K-41", "K-90", "K-43", "K-44"]))
  rina
}

fn total_for(auditor: TestClient, month: YearMonth) -> Taka? {
  ask(auditor, ticks(["Cutting"], [4], month)).entry.total
}

test "a clerk marks a changed card, and a newcomer's pay then stays hidden" with test_tabs {
  play(() => {
    (ann, bob) = (joined("ann"), joined("bob"))
    tab = clerk_with_two_months().open_tab("/months/2026-02")
    tab.click("Joined and left")
    expect rows(tab, ".joined")
      == ["K-44 | Worker K-44 | Cutting | 4 | Mark", "K-90 | Worker K-90 | Cutting | 4 | Mark"]
    expect rows(tab, ".left") == ["K-42 | Worker K-42 | Cutting | 4"]

    tab.click("Mark K-90 as an earlier worker")
    tab.type("Earlier card", "K-41")
    tab.click("Mark as one worker")
    expect tab.has_text(css("dialog"), "That worker is on this list too, with card K-41.")
    tab.type("Earlier card", "K-4")
    tab.click(css("[role=option]"))
    tab.click("Mark as one worker")
    expect rows(tab, ".joined") == ["K-44 | Worker K-44 | Cutting | 4 | Mark"]
    expect tab.is_visible("Nobody has left.")
    expect rows(tab, ".marks") == ["K-90 | Worker K-90 | K-42 | Worker K-42 | Take back"]

    tab.click("Lock list")
    expect tab.has_text(css("dialog"), "1 has joined and 0 have left.")
    tab.click("Lock for good")
    expect rows(tab, ".marks") == ["K-90 | Worker K-90 | K-42 | Worker K-42"]
    expect total_for(ann, january) == 39_500 and total_for(ann, february) is none
    expect total_for(bob, february) == 54_700 and total_for(bob, january) is none
  })
}
