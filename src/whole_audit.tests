// Follows one desk from its lists to a report and two comparisons. March has just one line, so
// several parts share each question, and yet name different groups.
import test_tabs { css }
import server/scenarios
import ../share/wages { Worker }
import ./main { play }
import ./marks
import ./testing/factories { february, january, march, minimum, two_cutters, worker }
import ./testing/scenes {
  compare_in, downloaded, enter_all, history_size, lock_list, lock_with, new_auditor, new_clerk,
  start_with, take_report,
}

fn stayers() -> List<Worker> {
  [
    worker("S1", "Sewing", 2, 14_500),
    worker("S2", "Sewing", 3, 13_700),
    worker("S3", "Sewing", 4, 12_500),
    worker("S4", "Sewing", 4, 12_700),
  ]
}

fn leavers() -> List<Worker> {
  [
    worker("C1", "Cutting", 3, 13_600),
    worker("C2", "Cutting", 3, 13_900),
    worker("S5", "Sewing", 2, 15_000),
    worker("S6", "Sewing", 3, 14_000),
  ]
}

test "a report and the history each name a question's group, and compare it as they name it"
    with scenarios, test_tabs {
  play(() => {
    (ann, rina) = (new_auditor("ann"), new_clerk())
    lock_with(rina, january, stayers() + leavers())
    start_with(rina, february, two_cutters())
    start_with(rina, march, stayers())
    turnover = rina.send(Server.marks.turnover(march))
    expect turnover.joined.is_empty()
    expect turnover.left.map(it => it.card) == leavers().map(it => it.card)

    lock_list(rina, march)
    enter_all(ann, [minimum(4, 12_700)])
    expect take_report(ann, march).size == 9 and history_size(ann) == 5
    tab = ann.open_tab("/reports/2026-03/full")
    expect tab.texts(css(".shortfalls button")) == ["Grade 4", "Sewing, grade 4"]
    expect tab.texts(css(".shortfalls b")) == ["Short by Tk 200.00", "Short by Tk 200.00"]
    expect tab.texts(css(".report tfoot th")) == ["All lines"]
    expect downloaded(tab) == [
      "1|March 2026|All lines|All grades|4|Answered|53400.00|13350.00|No minimum for grades 2, 3|",
      "2|March 2026|All lines|Grade 2|1|Refused||||",
      "3|March 2026|All lines|Grade 3|1|Refused||||",
      "4|March 2026|All lines|Grade 4|2|Answered|25200.00|12600.00|25400.00|200.00",
      "1|March 2026|Sewing|All grades|4|Answered|53400.00|13350.00|No minimum for grades 2, 3|",
      "4|March 2026|Sewing|Grade 4|2|Answered|25200.00|12600.00|25400.00|200.00",
      "2|March 2026|Sewing|Grade 2|1|Refused||||",
      "3|March 2026|Sewing|Grade 3|1|Refused||||",
      "5|March 2026|Sewing|Grades 2, 3|2|Answered|28200.00|14100.00|No minimum for grades 2, 3|",
    ]

    tab.resize(360, 740)
    expect tab.texts(css(".report tbody .grades"))
      == ["Grade 2", "Grade 3", "Grade 4", "Rest: grades 2, 3", "All grades"]
    tab.click("28,200.00: The rest of Sewing (grades 2, 3)")
    expect compare_in(tab) == [
      "January 2026 | 4 | Tk 57,200.00 | Tk 14,300.00",
      "March 2026 | 2 | Tk 28,200.00 | Tk 14,100.00",
      "Down 2 | Down Tk 29,000.00 | Down 1.4%",
    ]

    for button in ["Close", "History", "Open ann's question 5"] { tab.click(button) }
    expect tab.is_visible("All lines · Grades 2, 3 · March 2026")
    expect compare_in(tab) == [
      "January 2026 | 6 | Tk 84,700.00 | Tk 14,116.67",
      "March 2026 | 2 | Tk 28,200.00 | Tk 14,100.00",
      "Down 4 | Down Tk 56,500.00 | Down 0.1%",
    ]
    expect history_size(ann) == 7
  })
}
