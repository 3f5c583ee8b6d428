// Signing in, and a user's own account.
import calls { Edit }
import server/backend { Password, Session, User }
import ./access
import ./roles { Role }
import ./state { database, State }

pub type UserName = state.UserName

pub fn name_of(db: State, user_id: Str) -> Text { db.names.get(user_id) else "" }

pub data Me { id: Text, name: UserName, is_senior: Bool, is_admin: Bool }

export query me(user: User, db: State) -> Me {
  Me {
    id: user.id,
    name: db.names.get(user.id) else panic("every account has a name"),
    is_senior: access.is_senior(user),
    is_admin: user.role >= Role.admin.rank(),
  }
}

// The first admin starts out as "Admin", which is no name to sign advice with.
export mutation rename(user: User, edit db: State, change: Edit<UserName>) -> UserName {
  name = change.over(db.names.get(user.id) else panic("every account has a name"))
  db.names.put(user.id, name)
  name
}

// Seniors invite everyone. A trainee who could make a second account could hand in anything from
// it, and read the reference list before logging the match in earnest. No page calls this, which is
// only here to tell a direct caller so.
// allow(unread): the parameters say which calls are well formed, and so get this refusal.
export mutation join(
  edit session: Session,
  name: UserName,
  email: Text,
  password: Password,
  code: Text?,
) by anyone {
  safe to repeat

  fail calls.forbidden("You need an invitation to join.")
}

export mutation sign_in(edit session: Session, email: Text, password: Password) by anyone {
  safe to repeat

  backend.sign_in(edit session, email, password, database)
}

export mutation change_password(
  edit session: Session,
  user: User,
  old_password: Password,
  new_password: Password,
) {
  backend.change_password(edit session, user, old_password, new_password, database, (_, _) => {})
}
