// Saved rows that are put together by hand, for tests that call the server's code with no server.
import random
import time { YearMonth }
import server/saved_state { Tx }
import ../../share/selection { Selection }
import ../../share/wages { Card, Line, Worker }
import ../roles { Role }
import ../state { Lock, Payroll, Question, State, Verdict }
import ./factories { january, ticks, worker }

pub fn tx_of(user_id: Str, role: Role = :auditor) -> Tx {
  saved_state.fake_tx(user_id, Moment.epoch(), role.rank())
}

pub fn locked(version: Str = "1") -> Payroll {
  Payroll { version, lock: Lock { clerk_id: "rina", at: Moment.epoch() } }
}

pub fn put_locked_list(edit db: State, month: YearMonth, workers: [Worker]) {
  db.payrolls.put(month, locked())
  db.put_workers(month, workers)
}

pub fn question(selection: Selection, verdict: Verdict = :answered) -> Question {
  Question {
    selection,
    has_every_line: false,
    has_every_grade: false,
    head_count: 2,
    asked_at: Moment.epoch(),
    verdict,
  }
}

// Ann has asked about so many random halves of January's lines that nothing more can be tested.
pub fn tangled_desk() -> State {
  var db = State {}, rng = random.new(1), lines = List.filled_by(400, i => Line("Line {i}"))
  workers = List.filled_by(800, i => worker(Card("{i}"), lines[i / 2], 4, 12_500))
  put_locked_list(edit db, january, workers)
  for number in 1..=300 {
    rng.shuffle(edit lines)
    db.questions.put(("ann", number), question(ticks(lines[..200], [4])))
  }

  db
}
