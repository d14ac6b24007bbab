// Which parts of a report would be given or refused, for the auditor to see before they take it.
import calls { CallError }
import time { YearMonth }
import ../../share/report_plan { Kind, Part }
import ../../share/too_hard { is_too_hard }
import ../../src/reports { Preview, Progress }
import ./report_grid { PartProgress, ReportGrid, is_finished }

pub view ReportPreview(month: YearMonth, kind: Kind, on.accept) {
  var preview: Preview? = none
  var failure: CallError? = none
  live parts = @preview?.parts else List<Part>()
  live is_done = is_finished(@parts)

  // Asking would stop at the same question, so the parts before it can still be taken.
  live is_stuck = @failure is some(error) and is_too_hard(error)

  task test_parts {
    run while @failure is none

    while not @is_done {
      @preview = await Server.reports.preview(
        month,
        kind,
        @preview?.progress else Progress {},
      ) catch error {
        @failure = error
        return
      }
    }
  }

  <div class="card stack preview">
    <h2>"Preview"</h2>
    <div role="status">
      if @is_done {
        refused = @parts.count(part => part.ruling?.is_given == false)
        <p>
          "Of this report's {@parts.size} parts, {@parts.size - refused} would be given and {refused} refused."
        </p>
      } else if @is_stuck {
        <p class="alert warning">
          "This preview is unfinished. The desk couldn't test its next question against your earlier answers, and the report would stop there too."
        </p>
      } else if @failure is some(error) {
        <p class="alert warning">"This preview is unfinished. {error.message}"</p>
      }
    </div>
    if not @is_done and @failure is none { <PartProgress label="Testing" parts={@parts}/> }
    <p class="muted">
      "A preview asks nothing and saves nothing. Answers can't be taken back, and each can rule out later questions. If you ask anything else first, the report may differ from this."
    </p>
    <div class="row">
      <button class="primary" disabled={not (@is_done or @is_stuck)} on.click={on.accept()}>
        "Take the report"
      </button>
      if @failure is not none and not @is_stuck {
        <button on.click={@failure = none}>"Finish the preview"</button>
      }
      <a class="button ghost" href="/reports">"Don't go on"</a>
    </div>
  </div>
  if @preview is some(shown) {
    <ReportGrid counts={shown.counts} parts={shown.parts}>
      view outcome(at) {
        match shown.parts.get(at)?.ruling {
          none => <span class="muted">"Not tested"</span>
          some(ruling) => {
            <span class={if ruling.is_given { "given" } else { "refused" }}>
              if ruling.is_given { "Would be given" } else { "Would be refused" }
            </span>
            if ruling.number is some(number) { <small>"Asked before, as No. {number}"</small> }
          }
        }
      }
    </ReportGrid>
  }
}
