// The forms that add and correct a worker. Neither keeps what's typed on the device, since that has
// someone's pay in it.
import editing { Draft }
import text_search
import time { YearMonth }
import widgets/combobox { Combobox }
import widgets/dialog
import widgets/toasts
import ../../share/wages { Line, Worker, last_grade }
import ../../src/workers
import ./layout { Field }

pub view NewWorkerForm(month: YearMonth, lines: List<Line>) {
  var card = "", name = "", pay = ""

  // The line and the grade stay, since a wage sheet lists a line's workers together.
  action add(typed: Worker) {
    skip if running

    await Server.workers.add(month, typed)
    (@card, @name, @pay) = ("", "", "")
    toasts.show("Added {typed.name}.", kind: :success, duration: 2s)
    Window.focus("new-card")
  }

  <form class="card new-worker" aria-label="Add a worker" data-never-store="" on.submit={add(form)}>
    <Field
      label="Card number"
      id="new-card"
      name="card"
      value={edit @card}
      required
      autocomplete="off"
    />
    <Field label="Name" name="name" value={edit @name} required autocomplete="off"/>
    <LineField lines={lines}/>
    <Field label="Grade" name="grade" type="number" min="1" max="{last_grade}" required/>
    <Field
      label="Pay (Tk)"
      name="pay"
      value={edit @pay}
      inputmode="decimal"
      required
      autocomplete="off"
    />
    <button>"Add worker"</button>
  </form>
}

// Suggests the lines that the list already has, but takes a new one too.
view LineField(lines: List<Line>) {
  var typed = ""
  live matches = lines.filter(line => text_search.contains(line, @typed))

  <div>
    <label>
      "Line"
      <Combobox
        name="line"
        text={@typed}
        options={@matches}
        no_options=""
        required
        on.input={@typed = value}
        on.pick={@typed = value}
      >
        view row(line) { {line} }
      </Combobox>
    </label>
  </div>
}

pub view WorkerEditor(month: YearMonth, worker: Worker, on.close) {
  var draft = Draft.of(worker)

  <dialog.Dialog aria-label="Edit a worker" on.close={on.close()}>
    <h2>"Card {worker.card}"</h2>
    <form
      edits={edit @draft}
      key={worker.card}
      data-never-store=""
      on.submit={
        await Server.workers.update(month, worker.card, form)
        await on.close()
      }
    >
      <Field label="Name" value={edit @draft.name} required autocomplete="off"/>
      <Field label="Line" value={edit @draft.line} required autocomplete="off"/>
      <Field
        label="Grade"
        value={edit @draft.grade}
        type="number"
        min="1"
        max="{last_grade}"
        required
      />
      <Field
        label="Pay (Tk)"
        value={edit @draft.pay}
        inputmode="decimal"
        required
        autocomplete="off"
        autofocus
      />
      <footer>
        <button type="button" on.click={on.close()}>"Cancel"</button>
        <button class="primary">"Save"</button>
      </footer>
    </form>
  </dialog.Dialog>
}
