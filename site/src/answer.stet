// What the desk said to one question: its total, or why it was refused.
import big { Integer }
import icons { Icon }
import ../../share/calendar { month_name }
import ../../share/dues { Standing }
import ../../share/named_group { grade_names }
import ../../share/report_plan { Scope }
import ../../src/history { Details, Entry, ShownStep }
import ./comparison { Comparison }
import ./figures { average, taka }

// What's due follows the auditor's minimums as they change. If it was opened from a report, `part`
// is the group to compare.
pub view LiveAnswer(auditor_id: Text, number: Int, part: Scope? = none) {
  live details = Server.history.details(auditor_id, number)

  if @details is some(details) {
    <Answer details={details}/>
    if details.can_compare {
      <Comparison entry={details.entry} part={part} key={number}/>
    }
  } else if @details.failure is some(error) {
    <p class="alert danger">{error.message}</p>
  }
}

pub view Answer(details: Details) {
  live entry = details.entry

  <div class="answer stack" class.refused={@entry.total is none}>
    <div>
      <p class="verdict">
        if @entry.total is none {
          <Icon name={icons.shield_x}/>"Question {@entry.number} was refused"
        } else {
          <Icon name={icons.circle_check}/>"Question {@entry.number} was answered"
        }
      </p>
      <p class="muted">{describe(@entry)}</p>
    </div>
    if @entry.total is some(total) {
      <div>
        <p class="total">{taka(total)}</p>
        <p>
          "in all, for {@entry.head_count.with_commas()} workers. That's {taka(average(total, @entry.head_count))} each on average."
        </p>
      </div>
      if details.standing is some(standing) { <Due standing={standing}/> }
    } else if @entry.head_count == 1 {
      <p>"Only one worker is in this group, so its total is their pay. Try a wider group."</p>
    } else {
      <Reason terms={details.terms}/>
    }
  </div>
}

view Due(standing: Standing) {
  <div class="due" class.short={standing is :short(_, _)}>
    match standing {
      :unjudged(grades) => <span>
        "This total isn't judged, since you have no minimum for {grade_names(grades)} in that month. "
        <a href="/minimums">"Enter minimums"</a>
      </span>
      :reached(
        due
      ) => "It reaches the {taka(due)} that's due by your minimums, though some of its workers may still be underpaid."
      :short(due, shortfall) => <span>
        <b>"Short by {taka(shortfall)}."</b> " By your minimums, {taka(due)} is due."
      </span>
    }
  </div>
}

view Reason(terms: List<ShownStep>) {
  live months = Set.of(terms.map(term => term.entry.month))

  <p>"With earlier answers, its total would give away one worker's pay:"</p>
  <ol class="recipe">
    for i, term in terms key term.entry.number {
      <li>
        <span class="sign">
          if term.times.negative { "−" } else if i > 0 { "+" }
        </span>
        <div>
          <b>"{times(term.times)}Question {term.entry.number}"</b>
          <small>{describe(term.entry)}</small>
        </div>
        <span class="muted number">"{term.entry.head_count.with_commas()} workers"</span>
      </li>
    }
    <li class="result">
      <span class="sign">"="</span>
      <b>"{times(times_left(terms))}one worker's pay"</b>
    </li>
  </ol>
  if @months.size > 1 {
    <p class="muted">
      "Pay often stays the same from month to month, so totals from different months are tested together."
    </p>
  }
}

// Everyone else cancels out, so the head counts add up to how many times the one worker is left.
fn times_left(terms: [ShownStep]) -> Integer {
  var sum = Integer.from_int(0)
  for term in terms { sum = sum.add(term.times.mul_int(term.entry.head_count)) }
  sum
}

// Gives "3 × " for 3 or -3, and nothing for 1 or -1.
fn times(weight: Integer) -> Text {
  if weight.abs().to_int() == 1 { "" } else { "{weight.abs()} × " }
}

fn describe(entry: Entry) -> Text { "{entry.lines} · {entry.grades} · {month_name(entry.month)}" }
