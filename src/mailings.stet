// When the letters about a notice go, and to whom. A volunteer gets one for each required notice.
//
// A notice has at most one mailing waiting. For a staggered notice, each mailing schedules the one
// for the next week in which anyone is asked.
import server/backend { Tx }
import server/jobs
import ../share/weeks { Week }
import ./delivery
import ./letters { Letter }
import ./notice { Notice }
import ./roles
import ./state { database, Mailing, State }

// Call this whenever a notice is posted, changed or answered.
pub fn announce(edit db: State, notice_id: Str, now: Moment) {
  db.mailings.put(notice_id, Mailing { at: now })
}

// Call this whenever the temple's clock is set, since each Monday morning moves with it.
pub fn follow_the_clock(edit db: State, now: Moment) {
  for (notice_id, mailing) in db.mailings.all().to_list() {
    if mailing.at > now and week_of(db, notice_id, mailing) is some(week) {
      schedule(edit db, notice_id, week)
    }
  }
}

fn schedule(edit db: State, notice_id: Str, week: Week) {
  db.mailings.put(notice_id, Mailing { at: db.calendar.monday_morning(week), week })
}

// Returns none for a request that's waiting or declined, since that has no week.
fn week_of(db: State, notice_id: Str, mailing: Mailing) -> Week? {
  if mailing.week is some(week) { week } else { db.notices.get(notice_id)?.status.week() }
}

// Queues each mailing's letters when it's due, until the server stops.
pub fn queue_when_due() {
  jobs.when_due(database, db => db.mailings.times(it => it.due), queue_letters)
}

fn queue_letters(edit db: State, edit tx: Tx, notice_id: Str) {
  mailing = db.mailings.get(notice_id) else panic("a mailing that's due is there")
  db.mailings.remove(notice_id)
  notice = db.notices.get(notice_id) else return
  if week_of(db, notice_id, mailing) is some(week) {
    if week > db.calendar.week_at(tx.now) { return schedule(edit db, notice_id, week) }
    ask_volunteers(edit db, edit tx, notice_id, week)
  }

  tell_of_request(edit tx, notice_id, notice)
}

fn ask_volunteers(edit db: State, edit tx: Tx, notice_id: Str, week: Week) {
  duties = db.duties.all().under(notice_id).to_list()
  for ((_, person_id), duty) in duties {
    if duty.week == week {
      delivery.queue(edit tx, Letter { person_id, notice_id, topic: :to_acknowledge })
    }
  }

  // The notice has gone out, so nobody will be given a week before the next of these.
  later_weeks = duties.map(((_, duty)) => duty.week).filter(other => other > week)
  if later_weeks.min() is some(next) { schedule(edit db, notice_id, next) }
}

// The other coordinators are told of a request for an exception, and its author of the answer.
fn tell_of_request(edit tx: Tx, notice_id: Str, notice: Notice) {
  if notice.status is :granted(_) | :declined {
    delivery.queue(edit tx, Letter { person_id: notice.author_id, notice_id, topic: :answered })
  }

  if notice.status is :awaiting {
    for member in tx.members.list().items {
      if roles.is_coordinator(member.role) and member.id != notice.author_id {
        delivery.queue(edit tx, Letter { person_id: member.id, notice_id, topic: :to_answer })
      }
    }
  }
}
