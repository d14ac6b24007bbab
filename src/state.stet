// What the server saves, and the rules that every change has to follow.
import time { YearMonth }
import server/members
import server/saved_state
import server/store
import ./roles { Role }

// A form shows the message that follows each `where`.
pub type UserName = Text
  where not it.is_blank() and it.char_count() <= 100, "Enter a name of up to 100 characters."

// One month's list of workers. `version` is new each time that the list changes.
pub data Payroll { version: Text }

pub type State {
  pub names: store.Table<Text, UserName> = store.Table(),  // by account id
  pub payrolls: store.Table<YearMonth, Payroll> = store.Table(),
}

pub State is store.Tables

pub const database = saved_state.Database<State>.new()

// Users sign in with an email address that they've shown is theirs. Their session is in a cookie.
pub const store_options: saved_state.Options = saved_state.Options {
  members: members.Options {
    token_transport: :cookie,
    names: :confirmed_emails,
    top_role: Role.admin.rank(),  // so that an admin who leaves can be removed by another
  },
}

pub State is saved_state.Stored {
  keeps_members = true
  keeps_jobs = true
  staff_role = Role.clerk.rank()

  // This runs after every change, whichever mutation made it. If a rule is broken, nothing is
  // saved.
  fn rules(before: State, after: State, edit tx: saved_state.Tx) {
    State { names, payrolls } = after
    is_staff = tx.role >= Role.clerk.rank()

    only_own_name = names.all_changes(before.names, (member_id, _, _) => member_id == tx.user_id)
    tx.guard_rule("only staff can set someone else's name", only_own_name or is_staff)

    same_lists = payrolls.all_changes(before.payrolls, (_, _, _) => false)
    kept_by_staff = tx.keeps_rule("only staff can change a list", is_staff or same_lists)
    proved require kept_by_staff
  }
}
