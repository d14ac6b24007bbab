// Where an auditor chooses a month's report, previews it, takes it and reopens it.
import calls { CallError }
import router
import time { YearMonth }
import extra/data_table { column }
import ../../share/calendar { month_name }
import ../../share/report_plan { Kind, Part }
import ../../share/too_hard { is_too_hard }
import ../../src/desk
import ../../src/reports { Taken }
import ./layout { Shell }
import ./report_findings { ReportFindings }
import ./report_grid { PartProgress, is_finished }
import ./report_preview { ReportPreview }

table kind_name(kind: Kind) -> Str {
  :summary => "Summary"
  :full    => "Full report"
}

view ReportsScreen() at "/reports" in Shell {
  live months = await Server.desk.months()
  live taken = await Server.reports.list()

  fn open(month: YearMonth, kind: Kind) { router.push("/reports/{month}/{kind.name}") }

  <title>"Reports"</title>
  <header>
    <hgroup>
      <h1>"Reports"</h1>
      <p>
        "A summary asks for the factory, each grade and each line. A full report goes on to each grade on each line. You see what would be refused before anything is asked."
      </p>
    </hgroup>
  </header>
  if @months.is_empty() {
    <div class="empty"><p>"The payroll clerk hasn't locked a month yet."</p></div>
  } else {
    <form class="card one-row" aria-label="Choose a report" on.submit={open(form)}>
      <label>
        "Month"
        <select name="month">
          for month in @months key "{month}" { <option value={month}>{month_name(month)}</option> }
        </select>
      </label>
      <label>
        "Report"
        <select name="kind">
          for kind in Kind.all { <option value={kind.name}>{kind_name(kind)}</option> }
        </select>
      </label>
      <button class="primary">"Preview"</button>
    </form>
    <section>
      <h2>"Your reports"</h2>
      <TakenTable taken={@taken}/>
    </section>
  }
}

view TakenTable(taken: List<Taken>) {
  live columns = [
    column("month", "Month"), column("kind", "Report"), column("is_finished", "Status"),
  ]
  live table = data_table.table(taken, it => "{it.month}", @columns, is_paged: false)

  <data_table.Table table={@table} label="Your reports" empty="You haven't taken a report yet.">
    view cell(row, field) {
      match field {
        "month" => <a class="row-link" href="/reports/{row.month}/{row.kind.name}">
          {month_name(row.month)}
        </a>
        "kind" => "{kind_name(row.kind)}"
        else => <span
          class="status"
          class.success={row.is_finished}
          class.warning={not row.is_finished}
        >
          if row.is_finished { "Finished" } else { "Unfinished" }
        </span>
      }
    }
  </data_table.Table>
}

type Stage = previewing | asking | stopped(CallError) | reading

view ReportScreen(month: YearMonth, kind: Kind) at "/reports/{month}/{kind}" in Shell {
  live report = await Server.reports.read(month, kind)
  live parts = @report?.findings.map(it => it.part) else List<Part>()
  var stage: Stage = if @report is none { :previewing } else { :reading }

  task ask_all {
    run while @stage is :asking

    loop {
      has_asked = await Server.reports.ask_next(month, kind) catch error {
        @stage = :stopped(error)
        return
      }

      if not has_asked { break }
    }

    @stage = :reading
  }

  <title>"{kind_name(kind)} for {month_name(month)}"</title>
  <header><h1>"{kind_name(kind)} for {month_name(month)}"</h1></header>
  if @stage is :previewing {
    <ReportPreview month={month} kind={kind} on.accept={@stage = :asking}/>
  } else {
    if @stage is :asking {
      <div class="card stack">
        <PartProgress label="Asking" parts={@parts}/>
        <p class="muted">"Keep this page open until it has finished."</p>
      </div>
    } else if not is_finished(@parts) {
      <div class="card stack unfinished">
        <p class="alert warning" role="alert">
          "This report is unfinished. {reason(@stage)}Whatever you were told is in your history."
        </p>
        <div class="row">
          <button class="primary" on.click={@stage = :asking}>"Carry on"</button>
          <button on.click={@stage = :previewing}>"Preview what's left"</button>
        </div>
      </div>
    }
    if @report is some(report) {
      <ReportFindings month={month} kind={kind} report={report}/>
    }
  }
}

fn reason(stage: Stage) -> Text {
  :stopped(error) = stage else return ""
  if not is_too_hard(error) { return "{error.message} " }
  "The desk couldn't test its next question against your earlier answers. "
}
