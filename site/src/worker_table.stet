// A month's workers, to search, sort and correct.
import calls
import icons { Icon }
import time { YearMonth }
import extra/data_table { column, DataTable }
import widgets/dialog
import ../../share/wages { Card, Worker }
import ../../src/workers
import ./figures { amount }
import ./worker_forms { WorkerEditor }

pub view WorkerTable(month: YearMonth, everyone: List<Worker>, is_open: Bool) {
  var edited_card: Card? = none
  live details: List<data_table.Column> = [
    column("name", "Name"),
    column("card", "Card"),
    column("line", "Line", filter: true),
    column("grade", "Grade", filter: true),
    column("pay", "Pay (Tk)"),
  ]
  live columns = if is_open {
    @details + [data_table.actions_column("Actions", width: 104)]
  } else {
    @details
  }

  live table = data_table.table(everyone, worker => worker.card, @columns, default_sort: "card")

  <DataTable table={@table} label="Workers" empty="Nobody is on this list yet.">
    view cell(worker, field) {
      match field {
        "pay" => "{amount(worker.pay)}"
        "actions" => <WorkerButtons
          month={month}
          worker={worker}
          on.edit={@edited_card = worker.card}
        />
        else => "{@table.cell_text(worker, field)}"
      }
    }
  </DataTable>
  if is_open and everyone.first_where(it => it.card == @edited_card) is some(worker) {
    <WorkerEditor month={month} worker={worker} on.close={@edited_card = none}/>
  }
}

view WorkerButtons(month: YearMonth, worker: Worker, on.edit) {
  live decision = calls.deciding_on(worker)

  <button class="ghost icon small" aria-label="Edit {worker.card}" on.click={on.edit()}>
    <Icon name={icons.pencil}/>
  </button>
  <button
    class="ghost icon small"
    aria-label="Remove {worker.card}"
    on.click={
      if await dialog.confirm("Remove {worker.name}?", accept: "Remove", is_destructive: true) {
        await Server.workers.remove(month, @decision.seen)
      }
    }
  >
    <Icon name={icons.trash}/>
  </button>
}
