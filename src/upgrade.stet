// Reads what earlier releases saved in shapes that are no longer written. Nothing else reads those.
import server/rules
import ./letters { Letter }
import ./state { database, Mailing, State }

// Call this as the server starts. There used to be a row for each of a staggered notice's later
// weeks. Only the earliest is needed now, since each mailing schedules the next.
pub fn move_later_mailings() {
  database.change(rules.no_caller(), (db, _) => {
    // These are in the order of their keys, so a notice's earliest week comes first.
    for ((notice_id, week), at) in db.later_mailings.all().to_list() {
      db.later_mailings.remove((notice_id, week))
      if not db.mailings.has(notice_id) { db.mailings.put(notice_id, Mailing { at, week }) }
    }
  })
}

// A reminder used to be marked when the relay may have taken it, and not counted in `hand_overs`.
// The marks can't be moved there, since a count is under its job's key, which only the job knows.
pub fn earlier_hand_overs(db: State, letter: Letter) -> Int {
  if letter.topic is not :reminder { return 0 }
  if db.reminders.get((letter.notice_id, letter.person_id))?.is_mailed == true { 1 } else { 0 }
}
