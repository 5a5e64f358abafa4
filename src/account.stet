// Signing in, and a user's own account.
import calls { Edit }
import server/backend { Password, Session, User }
import ./access
import ./roles { Role }
import ./state { database, State }

pub type UserName = state.UserName

pub fn name_of(db: State, user_id: Str) -> Text { db.names.get(user_id) else "" }

// The names of a loom's weavers, in order.
pub fn weavers_of(db: State, loom_id: Str) -> List<Text> {
  claim result.is_empty() == every user_id: Text { db.seats.row(user_id) != loom_id }

  seats = db.seats.all().to_list().filter(((_, seat)) => seat == loom_id)
  seats.map(((user_id, _)) => name_of(db, user_id)).sorted()
}

fn own_name(db: State, user: User) -> UserName {
  db.names.get(user.id) else panic("every account has a name")
}

pub data Me { name: UserName, role: Role, is_desk: Bool, loom_id: Text? }

export query me(user: User, db: State) -> Me {
  Me {
    name: own_name(db, user),
    role: roles.with_rank(user.role),
    is_desk: access.is_desk(user),
    loom_id: access.own_loom(db, user),
  }
}

// The first owner starts out as "Owner", and anyone else has the name that the desk typed.
export mutation rename(user: User, edit db: State, change: Edit<UserName>) -> UserName {
  name = change.over(own_name(db, user))
  db.names.put(user.id, name)
  name
}

// This is no way in. Every account sees the board, so people only come by `people.invite`. The page
// never calls this, which is here so that a stranger who does is told why they're refused.
// allow(unread): the parameters' names are the call's form, which has to stay as it is.
export mutation join(
  edit session: Session,
  name: UserName,
  email: Text,
  password: Password,
  code: Text?,
) by anyone {
  safe to repeat

  fail calls.forbidden("You need an invitation to join.")
}

export mutation sign_in(edit session: Session, email: Text, password: Password) by anyone {
  safe to repeat

  backend.sign_in(edit session, email, password, database)
}

export mutation change_password(
  edit session: Session,
  user: User,
  old_password: Password,
  new_password: Password,
) {
  backend.change_password(edit session, user, old_password, new_password, database, (_, _) => {})
}
