// One month's list, as clerks see it.
import calls
import icons { Icon }
import locale
import router
import time { YearMonth }
import widgets/dialog
import widgets/tabs
import ../../share/calendar { month_name }
import ../../src/months { MonthSummary }
import ../../src/workers
import ./figures { average, taka }
import ./group_check { GroupCheck }
import ./import_dialog { ImportDialog }
import ./layout { Shell }
import ./months_screen { LockBadge }
import ./turnover { TurnoverTables }
import ./worker_forms { NewWorkerForm }
import ./worker_table { WorkerTable }

table Section | label: Str {
  workers     | "Workers"
  turnover    | "Joined and left"
  head_counts | "What auditors see"
}

view MonthScreen(month: YearMonth) at "/months/{month}" in Shell {
  live summary = await Server.months.summary(month)
  live everyone = await Server.workers.list(month)
  live is_open = @summary.lock is none
  live lines = Set.of(@everyone.map(worker => worker.line)).keys()
  var section = Section.workers

  <title>{month_name(month)}</title>
  <header>
    <hgroup>
      <div class="row"><h1>{month_name(month)}</h1> <LockBadge is_locked={not @is_open}/></div>
      <p>
        if @summary.lock is some(lock) {
          "Locked by {lock.clerk} on {locale.moment_date(lock.at)}. Auditors can ask for its totals."
        } else {
          "Auditors can't see this month until you lock it."
        }
      </p>
    </hgroup>
    if @is_open { <ListButtons summary={@summary}/> }
  </header>
  <dl class="stats">
    <div><dt>"Workers"</dt><dd>{@summary.head_count.with_commas()}</dd></div>
    <div><dt>"Lines"</dt><dd>"{@lines.size}"</dd></div>
    <div><dt>"Total pay"</dt><dd>{taka(@summary.total)}</dd></div>
    <div><dt>"Average pay"</dt><dd>{taka(average(@summary.total, @summary.head_count))}</dd></div>
  </dl>
  <tabs.Tabs
    id="list"
    aria-label="Views of the list"
    items={Section.all}
    selected={@section}
    on.select={@section = value}
  >
    view label(choice) {
      if choice is :turnover and not @is_open { "Marks" } else { {choice.label} }
    }
  </tabs.Tabs>
  <tabs.Panel id="list" class="stack">
    // This is only hidden in the other views, so that it keeps what's typed.
    if @is_open {
      <div hidden={@section is not :workers}><NewWorkerForm month={month} lines={@lines}/></div>
    }
    if @section is :workers {
      <WorkerTable month={month} everyone={@everyone} is_open={@is_open}/>
    } else if @section is :turnover {
      <TurnoverTables month={month} is_open={@is_open}/>
    } else if @everyone.is_empty() {
      <p class="empty">"Nobody is on this list yet."</p>
    } else {
      <GroupCheck month={month} everyone={@everyone}/>
    }
  </tabs.Panel>
}

view ListButtons(summary: MonthSummary) {
  live decision = calls.deciding_on(summary)
  live name = month_name(summary.month)
  live contents = "{summary.head_count.with_noun("worker", "workers")}, paid {taka(summary.total)}"
  live moves = "{summary.joined_count.with_noun("has", "have")} joined and {summary.left_count.with_noun("has", "have")} left"
  var is_importing = false, sheet = ""

  if @is_importing {
    <ImportDialog
      month={summary.month}
      sheet={edit @sheet}
      on.close={@is_importing = false}
      on.finish={(@is_importing, @sheet) = (false, "")}
    />
  }
  <div class="row">
    <button
      class="ghost"
      on.click={
        if await dialog.confirm(
          "Delete the list for {@name}?",
          detail: "It has {@contents} in all.",
          accept: "Delete",
          is_destructive: true,
        ) {
          await Server.months.delete(@decision.seen)
          router.replace("/months")
        }
      }
    >
      "Delete list"
    </button>
    <button on.click={@is_importing = true}><Icon name={icons.upload}/>"Import"</button>
    <button
      class="primary"
      disabled={summary.head_count < 2}
      on.click={
        if await dialog.confirm(
          "Lock {@name} for good?",
          detail: "It has {@contents} in all. {@moves}. Mark any changed card first, or it counts as a newcomer for good. Nobody can change or unlock the list afterward, since totals from before and after a change would give away someone's pay.",
          accept: "Lock for good",
        ) {
          await Server.months.lock(@decision.seen)
        }
      }
    >
      <Icon name={icons.lock}/>"Lock list"
    </button>
  </div>
}
