// Reads what earlier releases saved in shapes that are no longer written. Nothing else reads those.
import server/rules
import ./state { database, Mailing }

// Call this as the server starts. They kept a row for each of a staggered notice's later weeks, and
// only the earliest is needed now, since each mailing schedules the next.
pub fn move_later_mailings() {
  database.change(rules.no_caller(), (db, _) => {
    // These are in the order of their keys, so a notice's earliest week comes first.
    for ((notice_id, week), at) in db.later_mailings.all().to_list() {
      db.later_mailings.remove((notice_id, week))
      if not db.mailings.has(notice_id) { db.mailings.put(notice_id, Mailing { at, week }) }
    }
  })
}
