// Who may see and do what. Queries and mutations ask these functions, and don't test the caller
// themselves.
import calls
import server/backend { Tx, User }
import ../share/weeks { Week }
import ./roles
import ./state { State }

// Who is asking, and when. Only this module can make one, so an export can't ask as someone else.
pub check Viewer {
  pub readonly id: Text,
  pub readonly is_coordinator: Bool,
  pub readonly this_week: Week,
}

// The viewer of a query.
pub fn viewer(db: State, user: User, now: Moment) -> Viewer {
  viewer_with(db, user.id, user.role, now)
}

// The viewer of a mutation. It's made from the same facts that `State.rules` judges by.
pub fn actor(db: State, tx: Tx) -> Viewer { viewer_with(db, tx.user_id, tx.role, tx.now) }

fn viewer_with(db: State, id: Str, rank: Int, now: Moment) -> Viewer {
  Viewer { id, is_coordinator: roles.is_coordinator(rank), this_week: db.calendar.week_at(now) }
}

// `action` finishes the sentence "Only the coordinator can".
pub fn Viewer.check_coordinator(self, action: Str) {
  if not @is_coordinator { fail calls.forbidden("Only the coordinator can {action}.") }
}
