// Who may see and do what. Queries and mutations ask these functions, and don't test the caller
// themselves.
import calls
import server/backend { Tx, User }
import ./roles

// Who is asking. Only this module can make one, so an export can't ask as someone else.
pub check Viewer { pub readonly id: Text, pub readonly is_coordinator: Bool }

// The viewer of a query.
pub fn viewer(user: User) -> Viewer {
  Viewer { id: user.id, is_coordinator: roles.is_coordinator(user.role) }
}

// The viewer of a mutation. It's made from the same facts that `State.rules` judges by.
pub fn actor(tx: Tx) -> Viewer {
  Viewer { id: tx.user_id, is_coordinator: roles.is_coordinator(tx.role) }
}

// `action` finishes the sentence "Only the coordinator can".
pub fn Viewer.check_coordinator(self, action: Str) {
  if not @is_coordinator { fail calls.forbidden("Only the coordinator can {action}.") }
}
