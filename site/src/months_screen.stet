// The clerk's first screen, which lists the months and starts a new one.
import fields
import icons { Icon }
import router
import time { YearMonth }
import extra/data_table { column }
import widgets/dialog
import ../../share/calendar { factory_month, month_name }
import ../../share/wages { Taka }
import ../../src/account
import ../../src/months { MonthSummary }
import ../../src/sample
import ./figures { amount, average }
import ./layout { Shell }

data MonthRow { month: YearMonth, is_locked: Bool, head_count: Int, total: Taka, average: Taka }
MonthRow is fields.Fields

view MonthsScreen() at "/months" in Shell {
  live summaries = await Server.months.list()
  live me = await Server.account.me()
  var is_starting = false

  <title>"Months"</title>
  <header>
    <hgroup>
      <h1>"Months"</h1>
      <p>"Enter each month's workers, and lock the list to open it to auditors' questions."</p>
    </hgroup>
    <button class="primary" on.click={@is_starting = true}>
      <Icon name={icons.plus}/>"Start a month"
    </button>
  </header>
  if @summaries.is_empty() {
    <div class="empty">
      <Icon name={icons.calendar_days}/>
      <p>"There are no lists yet. Start a month, and then add its workers."</p>
      if @me.role is :admin {
        <button on.click={await Server.sample.load()}>"Load a sample factory"</button>
      }
    </div>
  } else {
    <MonthTable summaries={@summaries}/>
  }
  if @is_starting {
    <StartDialog taken={@summaries.map(it => it.month)} on.close={@is_starting = false}/>
  }
}

view MonthTable(summaries: List<MonthSummary>) {
  live rows = summaries.map(it => MonthRow {
    month: it.month,
    is_locked: it.lock is not none,
    head_count: it.head_count,
    total: it.total,
    average: average(it.total, it.head_count),
  })

  live columns = [
    column("month", "Month"),
    column("is_locked", "Status"),
    column("head_count", "Workers"),
    column("total", "Total pay (Tk)"),
    column("average", "Average pay (Tk)"),
  ]
  live table = data_table.table(@rows, row => "{row.month}", @columns, is_paged: false)

  <data_table.Table table={@table} label="Months">
    view cell(row, field) {
      match field {
        "month" => <a class="row-link" href="/months/{row.month}">{month_name(row.month)}</a>
        "is_locked" => <LockBadge is_locked={row.is_locked}/>
        "head_count" => "{row.head_count.with_commas()}"
        "total" => "{amount(row.total)}"
        else => "{amount(row.average)}"
      }
    }
  </data_table.Table>
}

pub view LockBadge(is_locked: Bool) {
  if is_locked {
    <span class="badge success"><Icon name={icons.lock}/>"Locked"</span>
  } else {
    <span class="badge warning"><Icon name={icons.pencil}/>"Being entered"</span>
  }
}

// How far back the dialog offers months.
const months_offered = 60

view StartDialog(taken: List<YearMonth>, on.close) {
  var this_month = factory_month(Clock.now())
  live recent = List.filled_by(months_offered, i => @this_month.plus_months(-i) else @this_month)

  action start(month: YearMonth, copy_of: YearMonth?) {
    skip if running

    await Server.months.start(month, copy_of)
    router.push("/months/{month}")
  }

  <dialog.Dialog aria-label="Start a month" on.close={on.close()}>
    <h2>"Start a month"</h2>
    <form on.submit={start(form)}>
      <label>
        "Month"
        <select name="month">
          for month in @recent if not taken.has(month) key "{month}" {
            <option value={month}>{month_name(month)}</option>
          }
        </select>
      </label>
      <label>
        "Begin with"
        <select name="copy_of">
          <option value="">"An empty list"</option>
          for month in taken key "{month}" {
            <option value={month}>"A copy of {month_name(month)}, with its pay"</option>
          }
        </select>
      </label>
      <footer>
        <button type="button" on.click={on.close()}>"Cancel"</button>
        <button class="primary">"Start the list"</button>
      </footer>
    </form>
  </dialog.Dialog>
}
