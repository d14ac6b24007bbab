import calls { Edit }
import test_tabs { css }
import server/backend
import server/scenarios { TestClient }
import ./desk
import ./history
import ./main { play }
import ./wage_sheet
import ./workers
import ./testing/factories { february, january, ticks, worker }
import ./testing/saved_rows { put_locked_list, tx_of }
import ./testing/scenes { add_by_form, import_into, new_clerk, start_with, type_into }

with scenarios

test "a card is on a month's list once, however it's typed" {
  play(() => {
    rina = new_clerk()
    for month in [january, february] { start_with(rina, month, []) }
    type_into(rina, january, [worker("k1", "Cutting", 4, 12_500)])
    expect rina.send(Server.workers.add(january, worker(" K1 ", "Sewing", 3, 13_000))) fails e
      and e.message == "Card K1 is already on this list."

    type_into(rina, february, [worker("K1", "Sewing", 3, 13_000)])
    expect rina.send(Server.workers.list(january)).map(it => it.pay) == [12_500]
  })
}

// A way to write a card number, and to get it onto a list.
type Zeros = Int where 0 <= it <= 3
data Writing { zeros: Zeros, is_lower: Bool, is_imported: Bool }

fn enter(clerk: TestClient, month: YearMonth, number: Str, writing: Writing) {
  letters = if writing.is_lower { number.lower_ascii() } else { Text(number) }
  sewer = worker(Card("{"0".repeat(writing.zeros)}{letters}"), "Sewing", 4, 12_500)
  if writing.is_imported {
    import_into(clerk, month, [sewer])
  } else {
    type_into(clerk, month, [sewer])
  }
}

// The desk can only tell who has joined or left if everyone else's card stays the same.
test "each worker has one card on all the lists, however it's written" (writings: [Writing; 12]) {
  set_time_limit(2m)
  play(() => {
    (rina, numbers) = (new_clerk(), ["41", "410", "401", "7B"])
    for i, month in [february, january] {
      start_with(rina, month, [])
      for j, number in numbers { enter(rina, month, number, writings[4 * i + j]) }
    }

    for j, number in numbers {
      expect enter(rina, january, number, writings[8 + j]) fails e
        and e.message.contains("is already on")
    }

    cards = rina.send(Server.workers.list(january)).map(it => it.card)
    expect cards.size == 4 and rina.send(Server.workers.list(february)).map(it => it.card) == cards
  })
}

test "a line keeps one spelling, which its only worker can correct" {
  play(() => {
    rina = new_clerk()
    first = worker("1", "sewing a", 4, 12_500)
    start_with(rina, january, [first])
    _ = rina.send(Server.workers.update(january, "1", Edit.of(first, Worker {
      ..first,
      line: "Sewing A",
    })))

    rina.send(Server.workers.add(january, worker("2", " SEWING A ", 4, 12_500)))
    expect rina.send(Server.workers.list(january)).map(it => it.line) == ["Sewing A", "Sewing A"]
  })
}

// What can come between two words, and be seen as one space.
table Gap    | text: Str {
  space      | " "
  two_spaces | "  "
  tab        | "\t"
  no_break   | "\u{a0}"
  zero_width | "\u{200b} "
  direction  | " \u{200e}"
}

data Typing { gap: Gap, is_upper: Bool, has_hidden_end: Bool }

fn typed_line(first: Str, second: Str, typing: Typing) -> Line {
  text: Text =
    "{first}{typing.gap.text}{second}{if typing.has_hidden_end { "\u{200c}" } else { "" }}"
  Line(if typing.is_upper { unicode.upper(text) } else { text })
}

test "lines that read the same are one line, and no others are" (typings: [Typing; 8]) {
  set_time_limit(2m)
  play(() => {
    rina = new_clerk()
    names = [("Line 1", "2"), ("Line", "12"), ("লাইন", "ক"), ("লাইন", "কা")]
    start_with(rina, january, [])
    type_into(rina, january, List.filled_by(8, i => {
      (first, second) = names[i / 2]
      worker(Card("{i}"), typed_line(first, second, typings[i]), 4, 12_500)
    }))

    lines = rina.send(Server.workers.list(january)).map(it => it.line)
    expect lines.chunks(2).all(pair => pair[0] == pair[1]) and Set.of(lines).size == 4
  })
}

const means_every_line = "a line can't be called “All lines”, which auditors read as every line"
const is_broken = "a line's name can't have a line break in it"

test "no worker is added to or moved to a line called All lines, or one with a line break" {
  (line, reason): (Line, Str) = each(("all  LINES", means_every_line), ("Cut\nting", is_broken))
  play(() => {
    (rina, saved) = (new_clerk(), worker("1", "All lines 2", 4, 12_500))
    start_with(rina, january, [saved])
    expect rina.send(Server.workers.add(january, worker("2", line, 4, 12_500))) fails e
      and e.message == "That can't be saved, because {reason}."
    moved = Edit.of(saved, Worker { ..saved, line })
    expect rina.send(Server.workers.update(january, "1", moved)) fails e
      and e.message == "That can't be saved, because {reason}."

    sheet: Text = "card,name,line,grade,pay\nK1,Rina,Cutting,4,12500\nK2,Mina,All lines,4,12600"
    expect rina.send(Server.wage_sheet.add(january, sheet)) fails e
      and e.message == "Nobody was added, because of row 3: {means_every_line}."
    expect rina.send(Server.workers.list(january)) == [saved]
  })
}

type Route = added | edited | imported

// Returns whether the list then has a worker on that line.
fn is_taken(clerk: TestClient, route: Route, card: Card, line: Line) -> Bool {
  (typed, other) = (worker(card, line, 4, 12_500), worker(card, "Other", 4, 12_500))
  sheet: Text = "card,name,line,grade,pay\n{card},Mina,\"{line}\",4,12500"
  if route is :edited { clerk.send(Server.workers.add(january, other)) }
  _ = match route {
    :added => clerk.post_call(Server.workers.add(january, typed))
    :edited => clerk.post_call(Server.workers.update(january, card, Edit.of(other, typed)))
    :imported => clerk.post_call(Server.wage_sheet.add(january, sheet))
  }

  clerk.send(Server.workers.list(january)).any(it => it.card == card and it.line != "Other")
}

test "however a line is typed and entered, it never reads as All lines, or has a line break" (
  typing: Typing,
) {
  set_time_limit(2m)
  route = each(Route.added, :edited, :imported)
  play(() => {
    rina = new_clerk()
    start_with(rina, january, [])
    expect not is_taken(rina, route, "A", typed_line("All", "lines", typing))
    expect is_taken(rina, route, "B", typed_line("All", "lines 2", typing))
    expect is_taken(rina, route, "C", typed_line("Cut", "ting", typing))
    for i, line_break in ["\n", "\r", "\r\n", "\u{b}", "\u{c}", "\u{85}", "\u{2028}", "\u{2029}"] {
      expect not is_taken(rina, route, Card("D{i}"), Line("Cut{line_break}ting"))
      expect not is_taken(rina, route, Card("E{i}"), Line("Sew{line_break}ing"))
    }
  })
}

test "a list that already has such a line still answers, but nobody is put on it" {
  (saved, typed): (Line, Line) = each(("All lines", "all lines"), ("Cut\nting", "Cut ting"))
  var db = State {}, tx = tx_of("ann")
  workers = [worker("1", saved, 4, 12_500), worker("2", saved, 4, 12_600)]
  put_locked_list(edit db, january, workers)
  _ = desk.ask(edit db, edit tx, ticks([saved], [4]))
  expect history.list(backend.fake_user("ann"), db).map(it => it.total) == [some(25_100)]

  var spellings = Spellings(db, january)
  expect spellings.tidy(worker("3", typed, 4, 12_500)) fails _
}

// ## Through the page

test "both forms say why a line can't be called All lines" with test_tabs {
  play(() => {
    rina = new_clerk()
    start_with(rina, january, [worker("K1", "Cutting", 4, 12_500)])
    tab = rina.open_tab("/months/2026-01")
    tab.type(css("[name=line]"), "all  LINES")
    tab.type(css("[name=grade]"), "4")
    add_by_form(tab, "K2", "Shirin Akter", "12500")
    expect tab.has_text(css(".new-worker"), means_every_line)

    tab.click("Edit K1")
    tab.type(css("dialog form > div:nth-of-type(2) input"), "all  LINES")
    tab.click("Save")
    expect tab.has_text(css("dialog"), means_every_line)
  })
}
