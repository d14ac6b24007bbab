// Where an auditor keeps their own figures for the minimum wage.
import calls
import icons { Icon }
import extra/data_table { column }
import widgets/dialog
import ../../share/calendar { month_name }
import ../../share/wages { Minimum, last_grade }
import ../../src/minimums
import ./figures { amount }
import ./layout { Field, Shell }

view MinimumsScreen() at "/minimums" in Shell {
  live entered = await Server.minimums.list()

  <title>"Minimums"</title>
  <header>
    <hgroup>
      <h1>"Your minimums"</h1>
      <p>
        "Your totals are set against these figures, which nobody else sees. Each holds until its grade's next one starts. To correct one, enter the same grade and month again."
      </p>
    </hgroup>
  </header>
  <MinimumForm/>
  <MinimumTable entered={@entered}/>
}

view MinimumForm() {
  var amount = ""

  // The month stays, since a wage board sets every grade's minimum at once.
  action enter(typed: Minimum) {
    skip if running

    await Server.minimums.enter(typed)
    @amount = ""
  }

  <form
    class="card one-row"
    aria-label="Enter a minimum"
    data-never-store=""
    on.submit={enter(form)}
  >
    <Field label="Grade" name="grade" type="number" min="1" max="{last_grade}" required/>
    <Field label="First month" name="first_month" type="month" placeholder="2023-12" required/>
    <Field
      label="Minimum pay (Tk)"
      name="amount"
      value={edit @amount}
      inputmode="decimal"
      required
      autocomplete="off"
    />
    <button class="primary">"Save minimum"</button>
  </form>
}

view MinimumTable(entered: List<Minimum>) {
  live columns = [
    column("grade", "Grade", width: 96),
    column("first_month", "From"),
    column("amount", "Minimum (Tk)"),
    data_table.actions_column("Actions", width: 64),
  ]
  live table =
    data_table.table(entered, it => "{it.grade}/{it.first_month}", @columns, is_paged: false)

  <data_table.Table table={@table} label="Minimums" empty="You haven't entered a minimum yet.">
    view cell(minimum, field) {
      match field {
        "grade" => "Grade {minimum.grade}"
        "first_month" => "{month_name(minimum.first_month)}"
        "amount" => "{amount(minimum.amount)}"
        else => <RemoveButton minimum={minimum}/>
      }
    }
  </data_table.Table>
}

view RemoveButton(minimum: Minimum) {
  live decision = calls.deciding_on(minimum)
  live name = "grade {minimum.grade}'s minimum from {month_name(minimum.first_month)}"

  <button
    class="ghost icon small"
    aria-label="Remove {@name}"
    on.click={
      if await dialog.confirm("Remove {@name}?", accept: "Remove", is_destructive: true) {
        await Server.minimums.remove(@decision.seen)
      }
    }
  >
    <Icon name={icons.trash}/>
  </button>
}
