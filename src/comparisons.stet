// Finds an answer's group in the month before. Its total there could complete a combination like
// any other, so it's asked for as an ordinary question, and read back from the auditor's history.
import calls
import time { YearMonth }
import server/backend { Tx }
import ../share/headcount { Headcount }
import ../share/selection { Selection }
import ./access
import ./desk
import ./state { Question, State }
import ./workers { line_key }

// The month before, and the number of the auditor's question about the group then. There's no
// question if nobody was in it.
pub data Earlier { month: YearMonth, number: Int? }

export mutation ask(edit db: State, edit tx: Tx, auditor_id: Text, number: Int) -> Earlier {
  access.check_is_auditor(tx.role)
  question = access.own_answer(db, tx.user_id, auditor_id, number)
  month = db.locked_month_before(question.selection.month)
    else fail calls.invalid("No earlier month is locked.")
  counts = access.headcount(db, month)
  ticks = same_group(question, month, counts)
  if counts.count(ticks) == 0 { return Earlier { month, number: none } }
  Earlier { month, number: desk.ask(edit db, edit tx, ticks).number }
}

// Gives the ticks for the question's group in another month, which has these head counts.
fn same_group(question: Question, month: YearMonth, counts: Headcount) -> Selection {
  keys = question.selection.lines.map(line => line_key(line))
  Selection {
    month,
    lines: counts.lines().filter(line => question.has_every_line or keys.has(line_key(line))),
    grades: if question.has_every_grade { counts.grades } else { question.selection.grades },
  }
}
