// Signing in, and a user's own account. Nobody joins by themselves: a manager invites them.
import calls { Edit }
import server/backend { Password, Session, Tx, User }
import ../share/names { name_key, no_pitch }
import ./access
import ./rows { UserName }
import ./state { database, State }

pub data Me { name: UserName, is_manager: Bool }

pub fn name_of(db: State, user_id: Str) -> UserName { db.names.get(user_id) else "Someone" }

export query me(user: User, db: State) -> Me {
  Me { name: name_of(db, user.id), is_manager: access.is_manager(user) }
}

export mutation rename(edit db: State, edit tx: Tx, name: Edit<UserName>) -> UserName {
  typed = name.over(name_of(db, tx.user_id))
  if db.names.get(tx.user_id) != typed { check_may_go_by(db, tx.user_id, typed) }
  db.names.put(tx.user_id, typed)
  typed
}

pub fn is_name_free(db: State, user_id: Str, name: Str) -> Bool {
  name_key(name) != name_key(no_pitch)
    and db.names.all()
      .to_list()
      .all(((id, other)) => id == user_id or name_key(other) != name_key(name))
}

pub fn check_may_go_by(db: State, user_id: Str, name: Str) {
  names.check_has_key(name)
  if not is_name_free(db, user_id, name) {
    fail calls.invalid("Someone else on the team goes by that name.")
  }
}

export mutation sign_in(edit session: Session, email: Text, password: Password) by anyone {
  safe to repeat

  backend.sign_in(edit session, email, password, database)
}

export mutation change_password(
  edit session: Session,
  user: User,
  old_password: Password,
  new_password: Password,
) {
  backend.change_password(edit session, user, old_password, new_password, database, (_, _) => {})
}
