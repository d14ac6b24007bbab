// The head counts as auditors see them. A clerk can look for a misspelled line here before locking
// the list, or check a total that an auditor asks about.
import time { YearMonth }
import ../../share/headcount { Headcount }
import ../../share/selection { Selection }
import ../../share/wages { Grade, Line, Worker }
import ./figures { taka }
import ./group_picker { GroupPicker }

pub view GroupCheck(month: YearMonth, everyone: List<Worker>) {
  live headcount = Headcount.of(everyone.map(worker => (worker.line, worker.grade)))
  var lines = List<Line>()
  var grades: List<Grade> = @headcount.grades
  live ticked = Selection { month, lines: @lines, grades: @grades }
  live members = everyone.filter(worker => @ticked.includes(worker.line, worker.grade))

  <div class="desk">
    <GroupPicker headcount={@headcount} lines={edit @lines} grades={edit @grades}/>
    <div class="card stack">
      <p class="head-count" role="status">
        "{@members.size.with_noun("worker", "workers")}, paid {taka(@members.sum(it => it.pay))}"
      </p>
      <p class="muted">
        "Auditors see these lines, grades and head counts once the list is locked, but no names, card numbers or pay. What you tick here isn't recorded."
      </p>
    </div>
  </div>
}
