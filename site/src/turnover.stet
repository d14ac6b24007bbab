// Who has joined and left a list, and the cards on it that are marked as an earlier worker's.
import calls
import text_search
import time { YearMonth }
import extra/data_table { column, DataTable }
import widgets/combobox { Combobox }
import widgets/dialog
import ../../src/marks { Listed, ShownMark }

const listed_columns: List<data_table.Column> = [
  column("card", "Card"), column("name", "Name"), column("line", "Line"), column("grade", "Grade"),
]

pub view TurnoverTables(month: YearMonth, is_open: Bool) {
  live turnover = Server.marks.turnover(month)
  var marked: Listed? = none

  if @turnover is some(turnover) {
    if is_open {
      <section class="joined stack">
        <hgroup>
          <h2>"Joined"</h2>
          <p>
            "These cards are on no locked list. Mark any that belongs to an earlier worker, because it was reissued or mistyped. Otherwise two months' totals can give away a newcomer's pay."
          </p>
        </hgroup>
        <JoinerTable joiners={turnover.joined} on.mark={@marked = value}/>
      </section>
      <section class="left stack">
        <hgroup>
          <h2>"Left"</h2>
          <p>"These workers are on the nearest earlier locked list, and not on this one."</p>
        </hgroup>
        <LeaverTable leavers={turnover.left}/>
      </section>
    }
    <section class="marks stack">
      <hgroup>
        <h2>"Marks"</h2>
        <p>
          "Each of these counts as one worker with their earlier card, on every list. A mark is final once its card is on a locked list."
        </p>
      </hgroup>
      <MarkTable shown={turnover.marks}/>
    </section>
    if @marked is some(joiner) {
      <MarkDialog month={month} joiner={joiner} leavers={turnover.left} on.close={@marked = none}/>
    }
  }
}

view JoinerTable(joiners: List<Listed>, on.mark: Listed) {
  live columns = listed_columns + [data_table.actions_column("Actions", width: 120)]
  live table = data_table.table(joiners, it => it.card, @columns, default_sort: "card")

  <DataTable table={@table} label="Workers who have joined" empty="Nobody has joined.">
    view cell(joiner, field) {
      match field {
        "actions" => <button
          class="small"
          aria-label="Mark {joiner.card} as an earlier worker"
          on.click={on.mark(joiner)}
        >
          "Mark"
        </button>
        else => "{@table.cell_text(joiner, field)}"
      }
    }
  </DataTable>
}

view LeaverTable(leavers: List<Listed>) {
  live table = data_table.table(leavers, it => it.card, listed_columns, default_sort: "card")

  <DataTable table={@table} label="Workers who have left" empty="Nobody has left."/>
}

view MarkTable(shown: List<ShownMark>) {
  live columns = [
    column("card", "Card"),
    column("name", "Name"),
    column("same_as", "Earlier card"),
    column("earlier_name", "Earlier name"),
    data_table.actions_column("Actions", width: 120),
  ]
  live table = data_table.table(shown, it => it.card, @columns, default_sort: "card")

  <DataTable table={@table} label="Marked cards" empty="No card on this list is marked.">
    view cell(mark, field) {
      match field {
        "actions" => if not mark.is_final { <TakeBackButton mark={mark}/> }
        else => "{@table.cell_text(mark, field)}"
      }
    }
  </DataTable>
}

view TakeBackButton(mark: ShownMark) {
  live decision = calls.deciding_on(mark)

  <button
    class="small"
    aria-label="Take back the mark on {mark.card}"
    on.click={await Server.marks.take_back(@decision.seen)}
  >
    "Take back"
  </button>
}

// Offers those who have left, but takes any card on a locked list.
view MarkDialog(month: YearMonth, joiner: Listed, leavers: List<Listed>, on.close) {
  var typed = ""
  live matches = leavers.filter(it => text_search.contains("{it.card} {it.name}", @typed))

  <dialog.Dialog aria-label="Mark a changed card" on.close={on.close()}>
    <h2>"Mark {joiner.card} as an earlier worker"</h2>
    // allow(unchecked-edit): the field starts empty, and a mark never replaces another.
    <form
      data-never-store=""
      on.submit={
        await Server.marks.make(month, joiner.card, form)
        await on.close()
      }
    >
      <p class="muted">
        "Which card did {joiner.name} have before? Choose someone who has left, or type any card that's on a locked list."
      </p>
      <div>
        <label>
          "Earlier card"
          <Combobox
            name="earlier_card"
            text={@typed}
            options={@matches}
            no_options=""
            required
            on.input={@typed = value}
            on.pick={@typed = value.card}
          >
            view row(leaver) {
              "{leaver.card} · {leaver.name} · {leaver.line}, grade {leaver.grade}"
            }
          </Combobox>
        </label>
      </div>
      <footer>
        <button type="button" on.click={on.close()}>"Cancel"</button>
        <button class="primary">"Mark as one worker"</button>
      </footer>
    </form>
  </dialog.Dialog>
}
