// The staff's list of accounts. For anyone else the query is refused, and they get the error page.
import icons { Icon }
import extra/data_table { column }
import widgets/dialog
import widgets/menus { Menu, MenuItem }
import widgets/toasts
import ../../src/account { UserName }
import ../../src/people { Person }
import ../../src/roles { Role }
import ./layout { Field, Shell }

table powers(role: Role) -> Str {
  :auditor => "An auditor asks for totals, and sees nobody's pay."
  :clerk   => "A clerk enters the lists, and sees everyone's pay."
  :admin   => "An admin sees everyone's pay, and can demote or disable any other admin."
}

view PeopleScreen() at "/people" in Shell {
  live everyone = await Server.people.list()
  live me = await Server.account.me()
  live is_admin = @me.role is :admin
  live columns = [
    column("name", "Name"),
    column("email", "Email"),
    column("role", "Role"),
    column("status", "Status", has_data: false),
    data_table.actions_column("Actions"),
  ]
  live table = data_table.table(@everyone, person => person.id, @columns, is_paged: false)
  var is_inviting = false

  <title>"People"</title>
  <header>
    <hgroup>
      <h1>"People"</h1>
      <p>"Only those whom you invite can sign in."</p>
    </hgroup>
    <button class="primary" on.click={@is_inviting = true}>
      <Icon name={icons.user_plus}/>"Invite someone"
    </button>
  </header>
  <p class="alert warning">
    "Give each auditor just one account, and enable the old one if they come back. Totals from two accounts aren't tested together, so they could give away someone's pay."
  </p>
  <data_table.Table table={@table} label="People">
    view cell(person, field) {
      match field {
        "status" => <Status person={person}/>
        "actions" => <PersonMenu person={person} is_admin={@is_admin}/>
        else => "{@table.cell_text(person, field)}"
      }
    }
  </data_table.Table>
  if @is_inviting {
    <InviteDialog is_admin={@is_admin} on.close={@is_inviting = false}/>
  }
}

view Status(person: Person) {
  if person.is_disabled {
    <span class="status danger">"Disabled"</span>
  } else if person.is_invited {
    <span class="status warning">"Invited"</span>
  } else {
    <span class="status success">"Active"</span>
  }
}

view PersonMenu(person: Person, is_admin: Bool) {
  fn give(role: Role) {
    question = "Change {person.name}'s role to {role.name}?"
    if await dialog.confirm(question, detail: powers(role), accept: "Change role") {
      await Server.people.set_role(person.id, role)
    }
  }

  if person.may_change {
    <Menu class="ghost icon small" aria-label="Change {person.email}">
      view label() { <Icon name={icons.ellipsis}/> }
      for role in Role.all.filter(it => is_admin and it != person.role) key role {
        <MenuItem on.click={await give(role)}>"Make {role.name}"</MenuItem>
      }
      <MenuItem on.click={await Server.people.set_disabled(person.id, not person.is_disabled)}>
        if person.is_disabled { "Enable" } else { "Disable" }
      </MenuItem>
      if person.is_invited {
        <MenuItem on.click={await Server.people.withdraw(person.id)}>
          "Withdraw invitation"
        </MenuItem>
      }
    </Menu>
  }
}

view InviteDialog(is_admin: Bool, on.close) {
  var role = Role.auditor

  fn invite(name: UserName, email: Text) {
    await Server.people.invite(name, email, @role)
    toasts.show("We've emailed {name} a link to choose a password.", kind: :success)
    await on.close()
  }

  <dialog.Dialog aria-label="Invitation" on.close={on.close()}>
    <h2>"Invitation"</h2>
    <form on.submit={await invite(form)}>
      <Field label="Their name" name="name" required autocomplete="off"/>
      <Field label="Their email" name="email" type="email" required autocomplete="off"/>
      if is_admin {
        <label>
          "Their role"
          <select value={edit @role}>
            for choice in Role.all key choice { <option value={choice}>{choice.name}</option> }
          </select>
        </label>
      }
      <p class="muted">{powers(@role)}</p>
      <footer>
        <button type="button" on.click={on.close()}>"Cancel"</button>
        <button class="primary">"Invite"</button>
      </footer>
    </form>
  </dialog.Dialog>
}
