// The clerk's first screen, which lists the months and starts a new one.
import ../../share/wording { month_name }
import ../../src/months
import ./layout { Field, Shell }

view MonthsScreen() at "/months" in Shell {
  live summaries = await Server.months.list()

  <title>"Months"</title>
  <h1>"Months"</h1>
  <ul class="list">
    for summary in @summaries { <li>{month_name(summary.month)}</li> }
  </ul>
  <form class="card short-form" on.submit={await Server.months.start(form)}>
    <Field label="Month" name="month" type="month" placeholder="2027-01" required/>
    <label>
      "Begin with"
      <select name="copy_of">
        <option value="">"An empty list"</option>
        for summary in @summaries {
          <option value={summary.month}>"A copy of {month_name(summary.month)}"</option>
        }
      </select>
    </label>
    <button class="primary">"Start the list"</button>
  </form>
}
