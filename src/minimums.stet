// Each auditor's own figures for the minimum wage, which nobody else sees.
import calls { Seen }
import server/backend { Tx, User }
import server/private_rows { Private }
import ../share/wages { Minimum }
import ./access
import ./state { State }

export query list(user: User, db: State) -> List<Minimum> {
  access.check_is_auditor(user.role)
  access.minimums(db, user)
}

// This replaces any minimum that has the same grade and first month.
export mutation enter(edit db: State, edit tx: Tx, minimum: Minimum) {
  access.check_is_auditor(tx.role)
  Minimum { grade, first_month, amount } = minimum
  db.minimums.put((tx.user_id, grade, first_month), Private(tx.user_id, amount))
}

export mutation remove(user: User, edit db: State, edit tx: Tx, seen: Seen<Minimum>) {
  Minimum { grade, first_month, .. } = seen.value
  saved = list(user, db).first_where(it => it.grade == grade and it.first_month == first_month)
  seen.check_unchanged(saved else return)
  db.minimums.remove((tx.user_id, grade, first_month))
}
