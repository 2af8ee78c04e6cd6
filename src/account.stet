// Signing in, and a user's own account.
import calls { Edit }
import server/backend { Password, Session, User }
import ../share/roles { Role }
import ./naming { check_legible, UserName }
import ./state { database, State }

pub fn name_of(db: State, user_id: Str) -> UserName { db.names.get(user_id) else "Someone" }

pub fn set_name(edit db: State, user_id: Str, name: UserName) {
  check_legible(:user, name, db.names.get(user_id))
  db.names.put(user_id, name)
}

pub data Me { name: UserName, role: Role }

export query me(user: User, db: State) -> Me {
  Me { name: name_of(db, user.id), role: roles.with_rank(user.role) }
}

export mutation rename(user: User, edit db: State, name: Edit<UserName>) -> UserName {
  new_name = name.over(name_of(db, user.id))
  set_name(edit db, user.id, new_name)
  new_name
}

// Nobody can create their own account. A page that was loaded while they could still calls this.
// allow(unread): These are the fields that such a page sends.
export mutation join(name: UserName, email: Text, password: Password, code: Text?) by anyone {
  fail calls.forbidden("You need an invitation to join. Ask the cook for one.")
}

export mutation sign_in(edit session: Session, email: Text, password: Password) by anyone {
  safe to repeat

  backend.sign_in(edit session, email, password, database)
}

export mutation change_password(
  edit session: Session,
  user: User,
  old_password: Password,
  new_password: Password,
) {
  backend.change_password(edit session, user, old_password, new_password, database, (_, _) => {})
}
