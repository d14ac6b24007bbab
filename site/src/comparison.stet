// An answer beside the same group's in the month before.
import time { YearMonth }
import ../../share/calendar { month_name }
import ../../share/report_plan { Scope }
import ../../share/too_hard { is_too_hard, too_hard }
import ../../src/comparisons { Earlier }
import ../../src/history { Entry }
import ./answer { Answer }
import ./changes { Changes, Figures }
import ./figures { average, taka }

pub view Comparison(entry: Entry, part: Scope?) {
  var earlier: Earlier? = none

  fn compare() {
    @earlier = none
    @earlier = await Server.comparisons.ask(entry.auditor_id, entry.number, part) catch error {
      fail if is_too_hard(error) { too_hard() } else { error }
    }
  }

  <div class="comparison">
    <form on.submit={await compare()}>
      <button>"Compare with the month before"</button>
      if @earlier is none {
        <small class="muted">
          "This asks a question about that month. Like any other, it can be refused, or rule out later ones."
        </small>
      }
    </form>
    <div class="stack" role="status">
      if @earlier is some(found) {
        if found.number is some(number) {
          <EarlierAnswer later={entry} number={number}/>
        } else {
          <p>"Nobody was in that group in {month_name(found.month)}."</p>
        }
      }
    </div>
  </div>
}

view EarlierAnswer(later: Entry, number: Int) {
  live details = Server.history.details(later.auditor_id, number)

  if @details is some(details) {
    earlier = details.entry
    if figures_of(earlier) is some(before) and figures_of(later) is some(after) {
      <div class="months">
        <MonthFigures month={earlier.month} figures={before}/>
        <MonthFigures month={later.month} figures={after}/>
      </div>
      <ChangeList changes={Changes.between(before, after)}/>
      <small class="muted">
        "{month_name(earlier.month)} is your question {earlier.number}: {earlier.lines} · {earlier.grades}"
      </small>
    } else {
      <p>
        "The total for {month_name(earlier.month)} can't be given, so there's nothing to compare."
      </p>
      <Answer details={details}/>
    }
  } else if @details.failure is some(error) {
    <p class="alert danger">{error.message}</p>
  }
}

fn figures_of(entry: Entry) -> Figures? {
  Figures { head_count: entry.head_count, total: try entry.total }
}

view MonthFigures(month: YearMonth, figures: Figures) {
  <div>
    <h3>{month_name(month)}</h3>
    <dl>
      <dt>"Head count"</dt>
      <dd>{figures.head_count.with_commas()}</dd>
      <dt>"Total"</dt>
      <dd>{taka(figures.total)}</dd>
      <dt>"Average"</dt>
      <dd>{taka(average(figures.total, figures.head_count))}</dd>
    </dl>
  </div>
}

view ChangeList(changes: Changes) {
  <dl class="changes">
    <div><dt>"Head count"</dt><dd>{changes.head_count_words()}</dd></div>
    <div><dt>"Total"</dt><dd>{changes.total_words()}</dd></div>
    <div><dt>"Average"</dt><dd>{changes.average_words()}</dd></div>
  </dl>
}
