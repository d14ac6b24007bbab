// A month's workers, to search, sort and correct.
import calls
import icons { Icon }
import time { YearMonth }
import extra/data_table { column, DataTable }
import widgets/dialog
import ../../share/wages { Worker }
import ../../src/workers
import ./figures { amount }
import ./worker_forms { WorkerEditor }

pub view WorkerTable(month: YearMonth, everyone: List<Worker>, is_open: Bool) {
  var edited: Worker? = none
  live details: List<data_table.Column> = [
    column("name", "Name"),
    column("card", "Card"),
    column("line", "Line", filter: true),
    column("grade", "Grade", filter: true),
    column("pay", "Pay (Tk)"),
  ]
  live columns = if is_open {
    @details + [data_table.actions_column("Actions", width: 104)]
  } else {
    @details
  }

  live table = data_table.table(everyone, worker => worker.card, @columns, default_sort: "card")

  <DataTable table={@table} label="Workers" empty="Nobody is on this list yet.">
    view cell(worker, field) {
      match field {
        "pay" => "{amount(worker.pay)}"
        "actions" => <WorkerButtons month={month} worker={worker} on.edit={@edited = worker}/>
        else => "{@table.cell_text(worker, field)}"
      }
    }
  </DataTable>

  // The editor stays if the worker is removed or the list is locked, and a save then says so.
  if @edited is some(opened) {
    latest = everyone.first_where(it => it.card == opened.card) else opened
    <WorkerEditor month={month} worker={latest} on.close={@edited = none}/>
  }
}

view WorkerButtons(month: YearMonth, worker: Worker, on.edit) {
  live decision = calls.deciding_on(worker)

  <button class="ghost icon small" aria-label="Edit {worker.card}" on.click={on.edit()}>
    <Icon name={icons.pencil}/>
  </button>
  <button
    class="ghost icon small"
    aria-label="Remove {worker.card}"
    on.click={
      if await dialog.confirm("Remove {worker.name}?", accept: "Remove", is_destructive: true) {
        await Server.workers.remove(month, @decision.seen)
      }
    }
  >
    <Icon name={icons.trash}/>
  </button>
}
