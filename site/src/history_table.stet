// Questions to search, sort, open and download.
import csv
import fields
import icons { Icon }
import locale
import extra/data_table { column, DataTable }
import widgets/dialog
import ../../share/calendar { month_name }
import ../../src/history { Entry }
import ./answer { Answer }
import ./figures { amount }

data Row { entry: Entry, month: Text, verdict: Text }
Row is fields.Fields

fn Row.new(entry: Entry) -> Row {
  verdict = if entry.total is none { "Refused" } else { "Answered" }
  Row { entry, month: month_name(entry.month), verdict }
}

pub view HistoryTable(entries: List<Entry>, shows_auditor: Bool) {
  var opened: Entry? = none
  live rows = entries.map(entry => Row(entry))
  live columns = [
    column("entry.number", "Question"),
    column("entry.auditor", "Auditor", filter: shows_auditor, hidden: not shows_auditor),
    column("month", "Month", sortable: false, filter: true),
    column("entry.lines", "Group", cell_class: "wrap", also_shows: ["entry.grades"]),
    column("entry.head_count", "Workers"),
    column("verdict", "Verdict", filter: true),
    column("entry.total", "Total (Tk)"),
    column("entry.asked_at", "Asked"),
  ]
  live table = data_table.table(@rows, row => "{row.entry.auditor_id}/{row.entry.number}", @columns)

  <DataTable table={@table} label="Questions" empty="No questions have been asked yet.">
    view cell(row, field) {
      entry = row.entry
      match field {
        "entry.number" => <button
          class="link"
          aria-label="Open {entry.auditor}'s question {entry.number}"
          on.click={@opened = entry}
        >
          "No. {entry.number}"
        </button>
        "entry.lines" => <span>
          "{entry.lines} " <small>{entry.grades}</small>
        </span>
        "verdict" => <span
          class="status"
          class.success={entry.total is not none}
          class.danger={entry.total is none}
        >
          {row.verdict}
        </span>
        "entry.total" => "{entry.total.map(total => amount(total)) else "–"}"
        "entry.asked_at" => <span class="muted">{locale.date_time(entry.asked_at)}</span>
        else => "{@table.cell_text(row, field)}"
      }
    }
    view buttons() {
      <button disabled={@table.total == 0} on.click={download(@table.matching_rows())}>
        <Icon name={icons.download}/>"Download"
      </button>
    }
  </DataTable>
  if @opened is some(entry) {
    <QuestionDialog entry={entry} on.close={@opened = none}/>
  }
}

view QuestionDialog(entry: Entry, on.close) {
  live details = Server.history.details(entry.auditor_id, entry.number)

  <dialog.Dialog aria-label="Question {entry.number}" on.close={on.close()}>
    <div class="stack">
      <p class="muted">"Asked by {entry.auditor}, {locale.date_time(entry.asked_at)}"</p>
      if @details is some(details) { <Answer details={details}/> }
      <button class="end" on.click={on.close()}>"Close"</button>
    </div>
  </dialog.Dialog>
}

fn download(rows: [Row]) {
  var sheet = csv.Writer.for_people(',', [:words, :general, :general, :general, :words])
  sheet.write_row([
    "Auditor", "Question", "Asked (UTC)", "Month", "Lines", "Grades", "Workers", "Verdict",
    "Total (Tk)",
  ])
  for Row { entry, month, verdict } in rows {
    sheet.write_row([
      entry.auditor,
      "{entry.number}",
      "{entry.asked_at}",
      month,
      entry.lines,
      entry.grades,
      "{entry.head_count}",
      verdict,
      entry.total.map(total => "{total}") else "",
    ])
  }

  // Without the mark at the start, Excel would garble Bangla names.
  text = "\u{feff}{sheet.take_text()}"
  Files.download(Files.from_bytes("wage-questions.csv", "text/csv", text))
}
