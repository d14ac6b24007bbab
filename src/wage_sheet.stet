// Adds a whole wage sheet to a list, from a CSV file or from cells copied out of a spreadsheet.
import calls
import time { YearMonth }
import server/backend { Staff, Tx }
import ../share/wages { Card, Worker }
import ./sheet/cells { BadRow }
import ./sheet/rows { Row, read_rows }
import ./spellings { Spellings }
import ./state { State }
import ./workers

// Returns how many workers were added. If any row is wrong, none of them is.
export mutation add(
  staff: Staff,
  edit db: State,
  edit tx: Tx,
  month: YearMonth,
  sheet: Text,
) -> Int {
  workers.begin_change(edit db, edit tx, staff, month)
  added = newcomers(db, month, read_rows(sheet)) catch bad {
    fail calls.invalid(
      "Nobody was added, because of row {bad.number}: {bad.reason}.",
      field: "sheet",
    )
  }

  db.put_workers(month, added)
  added.size
}

fn newcomers(db: State, month: YearMonth, rows: [Row]) -> List<Worker> {
  var spellings = Spellings(db, month), by_card = Map<Card, Worker>()
  for row in rows {
    worker = spellings.tidy(row.worker) catch bad { fail BadRow(row.number, bad.reason) }
    if db.places.has((month, worker.card)) or by_card.has(worker.card) {
      fail BadRow(row.number, "card {worker.card} is already on the list, or on an earlier row")
    }

    by_card[worker.card] = worker
  }

  by_card.values()
}
