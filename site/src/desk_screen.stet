// Where an auditor ticks a group and asks for its total.
import icons { Icon }
import router
import time { YearMonth }
import ../../share/calendar { month_name }
import ../../share/headcount { Headcount }
import ../../share/selection { Selection }
import ../../share/too_hard { is_too_hard, too_hard }
import ../../share/wages { Grade, Line }
import ../../src/account
import ../../src/desk { Receipt }
import ../../src/history
import ./answer { LiveAnswer }
import ./group_picker { GroupPicker }
import ./history_table { HistoryTable }
import ./layout { Shell }

// This goes on to the latest locked month, as soon as there is one.
view DeskEntrance() at "/ask" in Shell {
  live months = await Server.desk.months()

  task open_latest {
    restart on @months

    if @months.first() is some(latest) { router.replace("/ask/{latest}") }
  }

  <title>"Ask for a total"</title>
  if @months.is_empty() {
    <h1>"Ask for a total"</h1>
    <div class="empty">
      <Icon name={icons.hourglass}/>
      <p>"The payroll clerk hasn't locked a month yet. It will appear here when they do."</p>
    </div>
  }
}

view DeskScreen(month: YearMonth) at "/ask/{month}" in Shell {
  live months = await Server.desk.months()
  live me = await Server.account.me()
  live headcount = await Server.desk.headcount(month)
  live entries = await Server.history.list()

  <title>"Ask about {month_name(month)}"</title>
  <header>
    <hgroup>
      <h1>"Ask for a total"</h1>
      <p>"Tick lines and grades. The numbers say how many workers are in each."</p>
    </hgroup>
    <select aria-label="Month" value={month} on.change={router.push("/ask/{value}")}>
      for choice in @months key "{choice}" { <option value={choice}>{month_name(choice)}</option> }
    </select>
  </header>
  <QuestionForm auditor_id={@me.id} month={month} headcount={@headcount}/>
  if not @entries.is_empty() {
    <section>
      <h2>"Your questions so far"</h2>
      <HistoryTable entries={@entries}/>
    </section>
  }
}

view QuestionForm(auditor_id: Text, month: YearMonth, headcount: Headcount) {
  var lines = List<Line>()
  var grades: List<Grade> = headcount.grades
  var latest: Receipt? = none
  live ticked = Selection { month, lines: @lines, grades: @grades }
  live head_count = headcount.count(@ticked)

  fn ask() {
    @latest = none
    @latest = await Server.desk.ask(@ticked) catch error {
      fail if is_too_hard(error) { too_hard() } else { error }
    }
  }

  <div class="desk">
    <GroupPicker headcount={headcount} lines={edit @lines} grades={edit @grades}/>
    <div class="stack">
      <form class="card" on.submit={await ask()}>
        <div>
          <p class="head-count">"{@head_count.with_noun("worker", "workers")} ticked"</p>
          <p class="muted">{advice(@head_count)}</p>
        </div>
        <button class="primary" disabled={@head_count == 0}>"Ask for their total"</button>
      </form>
      <div class="stack" role="status">
        if @latest is some(receipt) {
          if receipt.is_repeat { <p class="alert">"You've asked this before."</p> }
          <LiveAnswer auditor_id={auditor_id} number={receipt.number}/>
        }
      </div>
    </div>
  </div>
}

table advice(head_count: Int) -> Str {
  0    => "Tick at least one line and one grade that have workers."
  1    => "A total for one worker is their pay, so it will be refused."
  else => "Each answer can rule out later questions, so ask what matters most first."
}
