// Signing in, and a user's own account.
import calls
import server/backend { Password, Session, User }
import ../share/roles
import ../share/roles { Role }
import ./access
import ./access { Duty }
import ./names { TypedName }
import ./state { database, State }

pub fn name_of(db: State, user_id: Str) -> Text { db.names.get(user_id) else "" }

pub data Me { name: Text, role: Role, duties: List<Duty> }

export query me(user: User, db: State) -> Me {
  Me { name: name_of(db, user.id), role: roles.with_rank(user.role), duties: access.duties(user) }
}

// A form's screen awaits this, so that nobody fills in a form that would then be refused.
export query may(user: User, duty: Duty) -> Bool {
  access.permit(user, duty)
  true
}

// Nobody makes their own account: an officer invites them, in people.stet. The page never sends
// this, and anyone who does is told so.
export mutation join(
  edit _session: Session,
  name: TypedName,
  email: Text,
  password: Password,
  code: Text?,
) by anyone {
  _ = (name, email, password, code)  // An underscore before each would rename it in the request.
  fail calls.forbidden("You need an invitation to join.")
}

export mutation sign_in(edit session: Session, email: Text, password: Password) by anyone {
  safe to repeat

  backend.sign_in(edit session, email, password, database)
}

export mutation change_password(
  edit session: Session,
  user: User,
  old_password: Password,
  new_password: Password,
) {
  backend.change_password(edit session, user, old_password, new_password, database, (_, _) => {})
}
