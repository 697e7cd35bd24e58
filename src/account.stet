// Signing in, and a user's own account. Nobody joins by themselves: people.stet invites them.
import calls { Edit }
import server/backend { Password, Session, Tx, User }
import ./names
import ./records { UserName }
import ./roles { Role }
import ./state { database, State }

pub data Me { name: UserName, role: Role }

pub fn name_of(db: State, user_id: Str) -> UserName { db.names.get(user_id) else "Someone" }

// This is none for a visitor.
export query me(user: User?, db: State) -> Me? by anyone {
  user.map(known => Me { name: name_of(db, known.id), role: roles.with_rank(known.role) })
}

export query my_name(user: User, db: State) -> UserName { name_of(db, user.id) }

export mutation rename(_: User, edit db: State, edit tx: Tx, change: Edit<UserName>) -> UserName {
  name = change.over(name_of(db, tx.user_id))
  names.give(edit db, tx.user_id, name)
  name
}

export mutation sign_in(edit session: Session, email: Text, password: Password) by anyone {
  safe to repeat

  backend.sign_in(edit session, email, password, database)
}

export mutation change_password(
  edit session: Session,
  user: User,
  old_password: Password,
  new_password: Password,
) {
  backend.change_password(edit session, user, old_password, new_password, database, (_, _) => {})
}
