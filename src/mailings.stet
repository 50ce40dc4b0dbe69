// When the letters about a notice go, and to whom. A volunteer gets one for each required notice.
import server/backend { Tx }
import server/jobs
import ../share/weeks { Week }
import ./delivery
import ./letters { Letter, Topic }
import ./notice { Notice }
import ./roles
import ./state { database, State }

// Call this whenever a notice is posted, changed or answered.
pub fn announce(edit db: State, notice_id: Str, now: Moment) {
  db.announcements.put(notice_id, now)
}

// Call this whenever the temple's clock is set, since each Monday morning moves with it.
pub fn follow_the_clock(edit db: State, now: Moment) {
  for (notice_id, at) in db.announcements.all().to_list() {
    if at > now and db.notices.get(notice_id)?.status.week() is some(week) {
      db.announcements.put(notice_id, db.calendar.monday_morning(week))
    }
  }

  for (key, at) in db.later_mailings.all().to_list() {
    if at > now {
      db.later_mailings.put(key, db.calendar.monday_morning(key.1))
    }
  }
}

// Queues each announcement's letters when it's due, until the server stops.
pub fn queue_when_due() {
  jobs.when_due(database, db => db.announcements.times(it => it.due), queue_letters)
}

fn queue_letters(edit db: State, edit tx: Tx, notice_id: Str) {
  db.announcements.remove(notice_id)
  notice = db.notices.get(notice_id) else return
  if notice.status.week() is some(week) and not notice.has_gone_out(db.calendar.week_at(tx.now)) {
    db.announcements.put(notice_id, db.calendar.monday_morning(week))
    return
  }

  for (person_id, topic) in readers(db, tx, notice_id, notice) {
    delivery.queue(edit tx, Letter { person_id, notice_id, topic })
  }

  // It has gone out, so nobody will be given any other week.
  for week in Set.of(db.duties.all().under(notice_id).values().map(duty => duty.week)) {
    if week != notice.status.week() {
      db.later_mailings.put((notice_id, week), db.calendar.monday_morning(week))
    }
  }
}

// Queues a staggered notice's letters for each later week when it comes, until the server stops.
pub fn queue_later_when_due() {
  jobs.when_due(database, db => db.later_mailings.times(it => it.due), queue_later_letters)
}

fn queue_later_letters(edit db: State, edit tx: Tx, mailing: (Text, Week)) {
  db.later_mailings.remove(mailing)
  (notice_id, week) = mailing
  for person_id in asked_in(db, notice_id, week) {
    delivery.queue(edit tx, Letter { person_id, notice_id, topic: :to_acknowledge })
  }
}

fn asked_in(db: State, notice_id: Str, week: Week?) -> List<Text> {
  duties = db.duties.all().under(notice_id).to_list()
  duties.filter(((_, duty)) => duty.week == week).map(((key, _)) => key.1)
}

fn readers(db: State, tx: Tx, notice_id: Str, notice: Notice) -> List<(Text, Topic)> {
  var found = asked_in(db, notice_id, notice.status.week()).map(id => (id, Topic.to_acknowledge))
  if notice.status is :granted(_) | :declined { found.push((notice.author_id, :answered)) }
  if notice.status is :awaiting {
    for member in tx.members.list().items {
      if roles.is_coordinator(member.role) and member.id != notice.author_id {
        found.push((member.id, :to_answer))
      }
    }
  }

  found
}
