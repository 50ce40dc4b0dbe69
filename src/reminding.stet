// Reminding those who haven't acknowledged a notice.
import server/backend { Tx }
import ../share/weeks { Week }
import ./access
import ./access { Viewer }
import ./delivery
import ./letters { Letter }
import ./notice { DutyKey, Notice, Reminder }
import ./roles
import ./state { State }

// Returns how many people were reminded. Changes take effect one at a time, so of two leaders who
// press at once, the second skips those whom the first has reached.
export mutation remind(edit db: State, edit tx: Tx, id: Text) -> Int {
  spec this_week = (old db).calendar.week_at(old tx.now)
  spec by_coordinator = roles.is_coordinator(old tx.role)
  claim if (old db).is_valid() {
    succeeds == may_press(old db, id, old tx.user_id, by_coordinator, this_week)
  }

  // It reminds everyone whom it should, and nobody else.
  claim if succeeds {
    every key: DutyKey {
      is_due = key.0 == id
        and (by_coordinator or (old db).is_on_list_of(old tx.user_id, key))
        and (old db).is_waiting_on(key, this_week)
        and key.1 != old tx.user_id
        and (old tx).members.get(key.1)?.disabled == false
      db.reminders.has(key) == ((old db).reminders.has(key) or is_due)
    }
  }

  viewer = access.actor(db, tx)
  notice = access.notice_to_remind_of(db, viewer, id)

  // A notice has at least one team, so a leader of all its teams leads one of them.
  prove if db.leads_all(notice.team_ids, viewer.id) { db.leads(notice.team_ids[0], viewer.id) }

  people = waiting_on_list(db, viewer, id, notice).filter(person_id => {
    person_id != viewer.id
      and tx.members.get(person_id)?.disabled == false
      and not db.reminders.has((id, person_id))
  })

  for done, person_id in people {
    invariant every key: DutyKey {
      if key.0 == id and people[..done].has(key.1) {
        db.reminders.row(key) == Reminder { sender_id: viewer.id, at: tx.now }
      } else {
        db.reminders.row(key) == (old db).reminders.row(key)
      }
    }

    db.reminders.insert((id, person_id), Reminder { sender_id: viewer.id, at: tx.now })
    delivery.queue(edit tx, Letter { person_id, notice_id: id, topic: :reminder })
  }

  people.size
}

// Nobody is asked to acknowledge a staggered notice before their own week, so that leaves them out.
fn waiting_on_list(db: State, viewer: Viewer, id: Str, notice: Notice) -> List<Text> {
  proved require identical(db.notices.row(id), some(notice)) and not notice.is_withdrawn
  claim every person_id: Text {
    result.has(person_id)
      == (db.is_waiting_on((id, person_id), viewer.this_week)
        and (viewer.is_coordinator or db.is_on_list_of(viewer.id, (id, person_id))))
  }

  access.duties_to_follow(db, viewer, id, notice)
    .filter(((_, duty)) => duty.acknowledged_at is none and duty.week <= viewer.this_week)
    .map(((person_id, _)) => person_id)
}

// ## For the proofs

spec fn may_press(db: State, id: Str, who: Str, is_coordinator: Bool, this_week: Week) -> Bool {
  db.notices.row(id) is some(notice)
    and notice.status is :required(_) | :granted(_) | :staggered(_)
    and db.is_final(id, this_week)
    and not notice.is_withdrawn
    and (is_coordinator or any team_id in notice.team_ids { db.leads(team_id, who) })
}
