// What a report found, set against the auditor's minimums.
import icons { Icon }
import time { YearMonth }
import widgets/dialog
import ../../share/named_group { grade_names }
import ../../share/report_plan { Kind, Part }
import ../../share/wages { Grade, Taka }
import ../../src/account
import ../../src/reports { Finding, Report }
import ./answer { LiveAnswer }
import ./figures { amount, average, taka }
import ./report_download { download_report }
import ./report_grid { ReportGrid }

pub view ReportFindings(month: YearMonth, kind: Kind, report: Report) {
  var opened: Part? = none

  <section class="stack">
    <h2>"Short of your minimums"</h2>
    <ShortParts findings={report.findings} on.open={@opened = value}/>
  </section>
  <section class="stack">
    <header>
      <hgroup><h2>"Every part"</h2><p>"Amounts are in taka."</p></hgroup>
      <button on.click={download_report(month, kind, report.findings)}>
        <Icon name={icons.download}/>"Download"
      </button>
    </header>
    <ReportGrid counts={report.counts} parts={report.findings.map(it => it.part)}>
      view outcome(at) {
        if report.findings.get(at) is some(finding) {
          <Outcome finding={finding} on.open={@opened = value}/>
        }
      }
    </ReportGrid>
    if report.findings.any(it => it.part.scope is :rest(_, _)) {
      <p class="muted">"A line's rest is the grades of its refused cells, together."</p>
    }
  </section>
  if @opened is some(part) and part.ruling?.number is some(number) {
    <AnswerDialog part={part} number={number} on.close={@opened = none}/>
  }
}

view ShortParts(findings: List<Finding>, on.open: Part) {
  // The sort is stable, so ties stay in asking order.
  live short = findings.filter(it => shortfall(it) > 0).sorted_by(it => -shortfall(it))
  live judged = findings.count(it => it.standing?.due() is not none)
  live unjudged = findings.filter(it => it.standing is some(:unjudged(_)))

  if not @short.is_empty() {
    <ol class="list shortfalls">
      for finding in @short key name_of(finding.part) {
        if finding.standing is some(:short(due, missing)) {
          <li>
            <div>
              <button class="link" on.click={on.open(finding.part)}>{name_of(finding.part)}</button>
              <small>
                "{finding.part.head_count.with_noun("worker", "workers")}, paid {taka(due - missing)} of {taka(due)} due"
              </small>
            </div>
            <b class="short">"Short by {taka(missing)}"</b>
          </li>
        }
      }
    </ol>
  } else if @judged > 0 {
    <p>"No part that was judged is short."</p>
  }
  if not @unjudged.is_empty() {
    <p class="alert unjudged">
      <span>
        "{@unjudged.size.with_noun("total isn't", "totals aren't")} judged, since you have no minimum for {grade_names(without_minimum(findings))} in this month. "
        <a href="/minimums">"Enter minimums"</a>
      </span>
    </p>
  }
  <p class="muted">"A group that reaches its due may still have underpaid workers."</p>
}

fn shortfall(finding: Finding) -> Taka { finding.standing?.shortfall() else 0 }

fn without_minimum(findings: [Finding]) -> List<Grade> {
  var missing = Set<Grade>()
  for finding in findings {
    if finding.standing is some(:unjudged(grades)) {
      for grade in grades { missing.add(grade) }
    }
  }

  missing.keys().sorted()
}

fn name_of(part: Part) -> Text {
  match part.scope {
    :factory => "The factory"
    :grade(grade) => "Grade {grade}"
    :line(line) => line
    :cell(line, grade) => "{line}, grade {grade}"
    :rest(line, grades) => "The rest of {line} ({grade_names(grades)})"
  }
}

view Outcome(finding: Finding, on.open: Part) {
  if finding.total is some(total) {
    <button
      class="link sum"
      aria-label="{amount(total)}: {name_of(finding.part)}"
      on.click={on.open(finding.part)}
    >
      {amount(total)}
    </button>
    <small>"Average {amount(average(total, finding.part.head_count))}"</small>
    standing = finding.standing else return
    match standing {
      :unjudged(grades) => <small>"Not judged: no minimum for {grade_names(grades)}"</small>
      :reached(due) => <small>"Due {amount(due)}"</small>
      :short(due, missing) => {
        <small>"Due {amount(due)}"</small>
        <b class="short">"Short by {amount(missing)}"</b>
      }
    }
  } else if finding.part.ruling is not none {
    <button
      class="link refused"
      aria-label="Refused: {name_of(finding.part)}"
      on.click={on.open(finding.part)}
    >
      "Refused"
    </button>
  } else {
    <span class="muted">"Not asked yet"</span>
  }
}

// Parts may share an answer, so this says which one was opened.
view AnswerDialog(part: Part, number: Int, on.close) {
  live me = Server.account.me()

  <dialog.Dialog aria-label="Question {number}" on.close={on.close()}>
    <div class="stack">
      <h2>{name_of(part)}</h2>
      if @me is some(me) {
        <LiveAnswer auditor_id={me.id} number={number} part={copy part.scope}/>
      }
      <button class="end" on.click={on.close()}>"Close"</button>
    </div>
  </dialog.Dialog>
}
