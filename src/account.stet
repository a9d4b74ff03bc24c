// Signing in, and a user's own account. Nobody joins by themselves, but a director invites them.
import server/backend { Password, Session, User }
import ./roles
import ./state { database, State }

pub type UserName = state.UserName

pub fn name_of(db: State, user_id: Str) -> Text { db.names.get(user_id) else "" }

export query my_name(user: User, db: State) -> UserName {
  db.names.get(user.id) else panic("every account is given a name")
}

export query is_director(user: User) -> Bool { roles.is_director(user.role) }

export mutation sign_in(edit session: Session, email: Text, password: Password) by anyone {
  safe to repeat

  backend.sign_in(edit session, email, password, database)
}

export mutation change_password(
  edit session: Session,
  user: User,
  old_password: Password,
  new_password: Password,
) {
  backend.change_password(edit session, user, old_password, new_password, database, (_, _) => {})
}
