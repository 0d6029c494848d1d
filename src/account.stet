// Signing in, and a user's own account.
import calls
import server/backend { Password, Session, User }
import ../share/roles { Role }
import ./state { database, State }

pub type UserName = state.UserName

pub fn name_of(db: State, user_id: Str) -> Text { db.names.get(user_id) else "" }

pub data Named { key id: Text, name: Text }

pub fn Named.new(db: State, id: Str) -> Named { Named { id, name: name_of(db, id) } }

pub data Me { id: Text, name: Text, is_supervisor: Bool, is_admin: Bool }

export query me(user: User, db: State) -> Me {
  Me {
    id: user.id,
    name: name_of(db, user.id),
    is_supervisor: user.role >= Role.supervisor.rank(),
    is_admin: user.role >= Role.admin.rank(),
  }
}

// Nobody joins this way, and the page doesn't call it. It only tells whoever does that they need an
// invitation (people.stet), since anyone with an account can tick a room and so share in its tip.
export mutation join(
  edit _session: Session,
  name: UserName,
  email: Text,
  password: Password,
  code: Text?,
) by anyone {
  safe to repeat

  _ = (name, email, password, code)  // Without these, the request would be refused as misspelled.
  fail calls.forbidden("You need an invitation to join.")
}

export mutation sign_in(edit session: Session, email: Text, password: Password) by anyone {
  safe to repeat

  backend.sign_in(edit session, email, password, database)
}

export mutation change_password(
  edit session: Session,
  user: User,
  old_password: Password,
  new_password: Password,
) {
  backend.change_password(edit session, user, old_password, new_password, database, (_, _) => {})
}
