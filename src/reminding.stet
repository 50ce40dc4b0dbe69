// Reminding those who haven't acknowledged a notice.
import server/backend { Tx }
import ./access
import ./letters
import ./notice { Reminder }
import ./state { State }

// Returns how many people were reminded. Changes take effect one at a time, so of two leaders who
// press at once, the second skips those whom the first has reached.
export mutation remind(edit db: State, edit tx: Tx, id: Text) -> Int {
  viewer = access.actor(db, tx)
  notice = access.notice_to_remind_of(db, viewer, id)
  people = access.duties_to_follow(db, viewer, id, notice)
    // Nobody is asked to acknowledge a staggered notice before their own week.
    .filter(((_, duty)) => duty.acknowledged_at is none and duty.week <= viewer.this_week)
    .map(((person_id, _)) => person_id)
    .filter(person_id => {
      person_id != viewer.id
        and tx.members.get(person_id)?.disabled == false
        and not db.reminders.has((id, person_id))
    })

  for person_id in people {
    db.reminders.insert((id, person_id), Reminder { sender_id: viewer.id, at: tx.now })
    letters.queue_reminder(edit tx, id, person_id)
  }

  people.size
}
