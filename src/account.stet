// Signing in, and a user's own account. People only join by invitation (people.stet).
import calls { Edit }
import server/backend { Password, Session, User }
import ../share/visible
import ./addresses
import ./roles { Role }
import ./state { database, State }

pub type UserName = state.UserName

pub fn name_of(db: State, user_id: Str) -> UserName { db.names.get(user_id) else "Unnamed" }

// What the page needs to know about whoever is signed in.
pub data Me { name: UserName, club_name: Text, is_secretary: Bool, is_admin: Bool }

export query me(user: User, db: State) -> Me {
  Me {
    name: name_of(db, user.id),
    club_name: db.club.name,
    is_secretary: user.role >= Role.secretary.rank(),
    is_admin: user.role >= Role.admin.rank(),
  }
}

export mutation rename(user: User, edit db: State, change: Edit<UserName>) -> UserName {
  name = change.over(name_of(db, user.id))
  visible.check_name(name)
  db.names.put(user.id, name)
  name
}

export mutation sign_in(edit session: Session, email: Text, password: Password) by anyone {
  safe to repeat

  backend.sign_in(edit session, addresses.as_saved(database.members(), email), password, database)
}

export mutation change_password(
  edit session: Session,
  user: User,
  old_password: Password,
  new_password: Password,
) {
  backend.change_password(edit session, user, old_password, new_password, database, (_, _) => {})
}
