// The history, which is an auditor's own or, for staff, everyone's.
import ../../src/account
import ../../src/history { Entry }
import ../../src/people
import ./history_table { HistoryTable }
import ./layout { Shell }

view HistoryScreen() at "/history" in Shell {
  live me = await Server.account.me()
  live entries = await Server.history.list()
  live is_staff = @me.role is not :auditor
  live refused = @entries.count(entry => entry.total is none)

  <title>"History"</title>
  <header>
    <hgroup>
      <h1>"History"</h1>
      <p>
        if @is_staff {
          "Every question that an auditor has asked. Nobody can change or remove one."
        } else {
          "Every question that you've asked. The payroll office sees these too, and nobody can change them."
        }
      </p>
    </hgroup>
  </header>
  <dl class="stats">
    <div><dt>"Questions"</dt><dd>{@entries.size.with_commas()}</dd></div>
    <div><dt>"Answered"</dt><dd>{(@entries.size - @refused).with_commas()}</dd></div>
    <div><dt>"Refused"</dt><dd>{@refused.with_commas()}</dd></div>
  </dl>
  if @is_staff { <StaffTable entries={@entries}/> } else { <HistoryTable entries={@entries}/> }
}

// The addresses come from a query that's only for staff, so no auditor is ever sent one.
view StaffTable(entries: List<Entry>) {
  live everyone = Server.people.list()

  if @everyone is some(everyone) {
    <HistoryTable entries={entries} emails={Map.of(everyone, person => (person.id, person.email))}/>
  }
}
