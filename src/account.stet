// Joining, signing in, and a user's own account.
import calls { Edit }
import server/backend { Now, Password, Session, User }
import ../share/joining { anyone_may_join }
import ./access
import ./account_mail
import ./board
import ./state { database, State }

pub type UserName = state.UserName

pub fn name_of(db: State, user_id: Str) -> UserName {
  db.names.get(user_id) else "Someone who has left"
}

// What the frame around every screen shows. The counts are of the notices, the requests for an
// exception and the people asking to join that are waiting for this person.
pub data Me {
  name: UserName,
  is_leader: Bool,
  is_coordinator: Bool,
  should_set_clock: Bool,
  to_acknowledge: Int,
  to_answer: Int,
  to_accept: Int,
}

export query me(user: User, db: State, now: Now) -> Me {
  viewer = access.viewer(db, user, now)
  Me {
    name: name_of(db, viewer.id),
    is_leader: access.is_leader(db, viewer),
    is_coordinator: viewer.is_coordinator,
    should_set_clock: viewer.is_coordinator and db.calendar.zone_name is none,
    to_acknowledge: board.waiting_for(db, viewer).size,
    to_answer: if viewer.is_coordinator { db.notices.all_by(it => it.awaiting).count() } else { 0 },
    to_accept: db.teams_of(viewer.id).sum(id => access.join_requests(db, viewer, id).size),
  }
}

export mutation rename(user: User, edit db: State, change: Edit<UserName>) -> UserName {
  name = change.over(name_of(db, user.id))
  db.names.put(user.id, name)
  name
}

// The page calls this twice: the first call mails a code, and the second brings it. Without that, a
// stranger could take someone's address, and be put on their teams by those who go by it. The
// function that's passed last runs in the transaction that adds the user. It can refuse them or
// save rows.
export mutation join(
  edit session: Session,
  name: UserName,
  email: Text,
  password: Password,
  code: Text?,
) by anyone {
  safe to repeat

  if not anyone_may_join { fail calls.forbidden("You need an invitation to join.") }
  account_mail.check_can_send()
  backend.sign_up_with_code(edit session, email, password, code, database, (draft, user) => {
    draft.state.names.insert(user.id, name)
  })
}

export mutation sign_in(edit session: Session, email: Text, password: Password) by anyone {
  safe to repeat

  backend.sign_in(edit session, email, password, database)
}

export mutation change_password(
  edit session: Session,
  user: User,
  old_password: Password,
  new_password: Password,
) {
  backend.change_password(edit session, user, old_password, new_password, database, (_, _) => {})
}
