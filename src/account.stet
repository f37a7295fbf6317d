// Signing in, and a user's own account. Nobody joins by themselves: a manager invites them.
import calls { Edit }
import server/backend { Password, Session, Tx, User }
import ../share/names { name_key }
import ./access
import ./rows { UserName }
import ./state { database, State }

pub data Me { name: UserName, is_manager: Bool }

pub fn name_of(db: State, user_id: Str) -> UserName { db.names.get(user_id) else "Someone" }

export query me(user: User, db: State) -> Me {
  Me { name: name_of(db, user.id), is_manager: access.is_manager(user) }
}

export mutation rename(edit db: State, edit tx: Tx, name: Edit<UserName>) -> UserName {
  typed = name.over(name_of(db, tx.user_id))
  others = db.names.all().to_list().filter(((id, _)) => id != tx.user_id)
  if others.any(((_, other)) => name_key(other) == name_key(typed)) {
    fail calls.invalid("Someone else on the team goes by that name.")
  }

  db.names.put(tx.user_id, typed)
  typed
}

export mutation sign_in(edit session: Session, email: Text, password: Password) by anyone {
  safe to repeat

  backend.sign_in(edit session, email, password, database)
}

export mutation change_password(
  edit session: Session,
  user: User,
  old_password: Password,
  new_password: Password,
) {
  backend.change_password(edit session, user, old_password, new_password, database, (_, _) => {})
}
