// Questions to search, sort, open and download.
import csv
import fields
import icons { Icon }
import locale
import extra/data_table { column, DataTable }
import widgets/dialog
import ../../share/calendar { month_name }
import ../../src/history { Entry }
import ./answer { LiveAnswer }
import ./downloads { save_sheet }
import ./figures { amount }

// `auditor` is their name, and then their address if that's shown.
data Row { entry: Entry, email: Text?, auditor: Text, month: Text, verdict: Text }
Row is fields.Fields

fn Row.new(entry: Entry, email: Text?) -> Row {
  auditor = if email is some(address) { "{entry.auditor} ({address})" } else { entry.auditor }
  verdict = if entry.total is none { "Refused" } else { "Answered" }
  Row { entry, email, auditor, month: month_name(entry.month), verdict }
}

// Two auditors may have one name, so staff pass everyone's email address, by account id.
pub view HistoryTable(entries: List<Entry>, emails: Map<Text, Text>? = none) {
  var opened: Row? = none
  live shows_auditor = emails is not none
  live rows = entries.map(entry => Row(entry, emails?.get(entry.auditor_id)))
  live columns = [
    column("entry.number", "Question"),
    column(
      "auditor",
      "Auditor",
      filter: @shows_auditor,
      hidden: not @shows_auditor,
      cell_class: "wrap",
    ),
    column("month", "Month", sortable: false, filter: true),
    column("entry.lines", "Group", cell_class: "wrap", also_shows: ["entry.grades"]),
    column("entry.head_count", "Workers"),
    column("verdict", "Verdict", filter: true),
    column("entry.total", "Total (Tk)"),
    column("entry.asked_at", "Asked"),
  ]
  live table = data_table.table(@rows, row => "{row.entry.auditor_id}/{row.entry.number}", @columns)

  <DataTable table={@table} label="Questions" empty="No questions have been asked yet.">
    view cell(row, field) {
      entry = row.entry
      match field {
        "entry.number" => <button
          class="link"
          aria-label="Open {row.auditor}'s question {entry.number}"
          on.click={@opened = row}
        >
          "No. {entry.number}"
        </button>
        "auditor" => <span>
          "{entry.auditor} " <small>"{row.email else ""}"</small>
        </span>
        "entry.lines" => <span>
          "{entry.lines} " <small>{entry.grades}</small>
        </span>
        "verdict" => <span
          class="status"
          class.success={entry.total is not none}
          class.danger={entry.total is none}
        >
          {row.verdict}
        </span>
        "entry.total" => "{entry.total.map(total => amount(total)) else "–"}"
        "entry.asked_at" => <span class="muted">{locale.date_time(entry.asked_at)}</span>
        else => "{@table.cell_text(row, field)}"
      }
    }
    view buttons() {
      <button
        disabled={@table.total == 0}
        on.click={download(@table.matching_rows(), @shows_auditor)}
      >
        <Icon name={icons.download}/>"Download"
      </button>
    }
  </DataTable>
  if @opened is some(row) {
    <QuestionDialog entry={row.entry} auditor={row.auditor} on.close={@opened = none}/>
  }
}

view QuestionDialog(entry: Entry, auditor: Str, on.close) {
  <dialog.Dialog aria-label="Question {entry.number}" on.close={on.close()}>
    <div class="stack">
      <p class="muted">"Asked by {auditor}, {locale.date_time(entry.asked_at)}"</p>
      <LiveAnswer auditor_id={entry.auditor_id} number={entry.number}/>
      <button class="end" on.click={on.close()}>"Close"</button>
    </div>
  </dialog.Dialog>
}

fn download(rows: [Row], has_emails: Bool) {
  var formats: List<csv.ColumnFormat> = [:words, :general, :general, :general, :words]
  var headings: List<Text> = [
    "Auditor", "Question", "Asked (UTC)", "Month", "Lines", "Grades", "Workers", "Verdict",
    "Total (Tk)",
  ]
  if has_emails {
    formats.insert(1, :words)
    headings.insert(1, "Email")
  }

  var sheet = csv.Writer.for_people(',', formats)
  sheet.write_row(headings)
  for Row { entry, email, month, verdict, .. } in rows {
    var cells: List<Text> = [
      entry.auditor,
      "{entry.number}",
      "{entry.asked_at}",
      month,
      entry.lines,
      entry.grades,
      "{entry.head_count}",
      verdict,
      entry.total.map(total => "{total}") else "",
    ]
    if has_emails { cells.insert(1, email else "") }
    sheet.write_row(cells)
  }

  save_sheet("wage-questions.csv", sheet.take_text())
}
