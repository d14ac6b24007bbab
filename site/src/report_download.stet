// A report as a spreadsheet, with a row for each part in asking order.
import csv
import time { YearMonth }
import ../../share/calendar { month_name }
import ../../share/named_group { grade_names }
import ../../share/report_plan { Kind }
import ../../share/wages { Taka }
import ../../src/reports { Finding }
import ./downloads { save_sheet }
import ./figures { average }

pub fn download_report(month: YearMonth, kind: Kind, findings: [Finding]) {
  var sheet = csv.Writer.for_people(',', [:general, :general, :words])
  sheet.write_row([
    "Question", "Month", "Lines", "Grades", "Workers", "Verdict", "Total (Tk)", "Average (Tk)",
    "Due (Tk)", "Shortfall (Tk)",
  ])

  for Finding { part, total, standing } in findings {
    group = part.scope.group()
    cells: List<Text> = [
      part.ruling?.number.map(number => "{number}") else "",
      month_name(month),
      group.lines_label(),
      group.grades_label(),
      "{part.head_count}",
      if total is not none {
        "Answered"
      } else if part.ruling is none {
        "Not asked"
      } else {
        "Refused"
      },
      plain(total),
      plain(total.map(sum => average(sum, part.head_count))),
      if standing is some(:unjudged(grades)) {
        "No minimum for {grade_names(grades)}"
      } else {
        plain(standing?.due())
      },
      plain(standing?.shortfall()),
    ]
    sheet.write_row(cells)
  }

  save_sheet("wage-report-{month}-{kind.name}.csv", sheet.take_text())
}

fn plain(value: Taka?) -> Text { value.map(it => "{it}") else "" }
