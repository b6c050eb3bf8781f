// Signing in, and a user's own account. Nobody can make an account for themselves, since each one
// has a vote. people.stet has the invitations.
import calls { Edit }
import server/backend { Password, Session, User }
import ./records
import ./roles { Role }
import ./state { database, State }

pub type UserName = records.UserName

pub fn name_of(db: State, user_id: Str) -> Text { db.names.get(user_id) else "" }

// A ballot shows only a name, so no two people may share one.
pub fn set_name(edit db: State, user_id: Str, name: UserName) {
  if db.is_name_taken(name, other_than: user_id) {
    fail calls.invalid("Someone on the team already has that name.", field: "name")
  }

  db.names.put(user_id, name)
}

export query my_name(user: User, db: State) -> UserName { own_name(user, db) }

export mutation rename(user: User, edit db: State, name: Edit<UserName>) -> UserName {
  new_name = name.over(own_name(user, db))
  set_name(edit db, user.id, new_name)
  new_name
}

fn own_name(user: User, db: State) -> UserName {
  db.names.get(user.id) else panic("every account is given a name")
}

export query is_lead(user: User) -> Bool { state.is_lead(user.role) }
export query is_admin(user: User) -> Bool { user.role >= Role.admin.rank() }

export mutation sign_in(edit session: Session, email: Text, password: Password) by anyone {
  safe to repeat

  backend.sign_in(edit session, email, password, database)
}

export mutation change_password(
  edit session: Session,
  user: User,
  old_password: Password,
  new_password: Password,
) {
  backend.change_password(edit session, user, old_password, new_password, database, (_, _) => {})
}
