// The email that tells people to look at the board. A volunteer gets one for each required notice,
// and at most one reminder of it. No email has a notice's words in it.
import error
import json { Json }
import smtp
import server/backend { Tx }
import server/jobs { Job }
import server/mail
import server/members { Member }
import server/rules
import ../share/weeks { Week }
import ./account
import ./account_mail
import ./mail_settings { Mailer }
import ./notice { Notice }
import ./roles
import ./state { database, State }

type Topic = to_acknowledge | to_answer | answered | reminder

data Letter { person_id: Text, notice_id: Text, topic: Topic }

Letter is Json { is_saved = true }

data Letters {}

Letters is jobs.Queue {
  name = "letters"
  Value = Letter
}

// Call this whenever a notice is posted, changed or answered.
pub fn announce(edit db: State, notice_id: Str, now: Moment) {
  db.announcements.put(notice_id, now)
}

// Call this in the change that saves the reminder.
pub fn queue_reminder(edit tx: Tx, notice_id: Str, person_id: Str) {
  Letters {}.add(edit tx, notice_id, Letter { person_id, notice_id, topic: :reminder })
}

// Call this whenever the temple's clock is set, since each Monday morning moves with it.
pub fn follow_the_clock(edit db: State, now: Moment) {
  for (notice_id, at) in db.announcements.all().to_list() {
    if at > now and db.notices.get(notice_id)?.status.week() is some(week) {
      db.announcements.put(notice_id, db.calendar.monday_morning(week))
    }
  }

  for (key, at) in db.later_mailings.all().to_list() {
    if at > now {
      db.later_mailings.put(key, db.calendar.monday_morning(key.1))
    }
  }
}

// Queues each announcement's letters when it's due, until the server stops.
pub fn queue_when_due() {
  jobs.when_due(database, db => db.announcements.times(it => it.due), queue_letters)
}

fn queue_letters(edit db: State, edit tx: Tx, notice_id: Str) {
  db.announcements.remove(notice_id)
  notice = db.notices.get(notice_id) else return
  if notice.status.week() is some(week) and not notice.has_gone_out(db.calendar.week_at(tx.now)) {
    db.announcements.put(notice_id, db.calendar.monday_morning(week))
    return
  }

  for (person_id, topic) in readers(db, tx, notice_id, notice) {
    Letters {}.add(edit tx, notice_id, Letter { person_id, notice_id, topic })
  }

  // It has gone out, so nobody will be given any other week.
  for week in Set.of(db.duties.all().under(notice_id).values().map(duty => duty.week)) {
    if week != notice.status.week() {
      db.later_mailings.put((notice_id, week), db.calendar.monday_morning(week))
    }
  }
}

// Queues a staggered notice's letters for each later week when it comes, until the server stops.
pub fn queue_later_when_due() {
  jobs.when_due(database, db => db.later_mailings.times(it => it.due), queue_later_letters)
}

fn queue_later_letters(edit db: State, edit tx: Tx, mailing: (Text, Week)) {
  db.later_mailings.remove(mailing)
  (notice_id, week) = mailing
  for person_id in asked_in(db, notice_id, week) {
    Letters {}.add(edit tx, notice_id, Letter { person_id, notice_id, topic: :to_acknowledge })
  }
}

fn asked_in(db: State, notice_id: Str, week: Week?) -> List<Text> {
  duties = db.duties.all().under(notice_id).to_list()
  duties.filter(((_, duty)) => duty.week == week).map(((key, _)) => key.1)
}

fn readers(db: State, tx: Tx, notice_id: Str, notice: Notice) -> List<(Text, Topic)> {
  var found = asked_in(db, notice_id, notice.status.week()).map(id => (id, Topic.to_acknowledge))
  if notice.status is :granted(_) | :declined { found.push((notice.author_id, :answered)) }
  if notice.status is :awaiting {
    for member in tx.members.list().items {
      if roles.is_coordinator(member.role) and member.id != notice.author_id {
        found.push((member.id, :to_answer))
      }
    }
  }

  found
}

// Sends the queued letters until the server stops. account_mail logs what's wrong with the
// settings.
pub fn send_queued() {
  (mailer, site_url) = account_mail.read_settings() catch _ { return }
  Letters {}.run(
    database,
    :one_peer,
    job => {
      send(mailer, site_url, job)
      copy job.idempotency_key
    },
    (db, _, _, finished) => { db.hand_overs.remove(finished) },
  )
}

// If this fails, it's called again later.
fn send(mailer: Mailer, site_url: Href, job: Job<Letter>) {
  member = database.members().get(job.value.person_id) else return
  if not may_go(database.state(), job, member) { return }
  (subject, text) = compose(database.state(), site_url, job.value) else return
  address = smtp.Address.parse_international(member.name)
    else fail jobs.give_up(error.other("a member's address can't be mailed"))
  message = smtp.Mail {
    sender: smtp.Mailbox { name: "Three Notices a Week", address: mailer.sender },
    to: [smtp.Mailbox { name: "", address }],
    subject,
    text,
  }

  // The relay may hang, so it's decided again once that has all but the email's last line.
  var is_handed_over: Bool? = none
  verdict = mail.try_send_smtp_if(mailer.relay, "", message, confirm: () => {
    is_handed_over = database.change(rules.no_caller(), (db, tx) => hand_over(edit db, tx, job))
    is_handed_over == true
  })

  if is_handed_over == false { return }

  // The relay has answered that it didn't take it after all.
  if is_handed_over == true and verdict is :retry(_) | :busy(_) {
    database.change(rules.no_caller(), (db, _) => add_to_count(edit db, job, -1))
  }

  jobs.require_sent(verdict)
}

// Returns false if the relay mustn't have the letter. Otherwise it's counted first, so that a crash
// can't lose the count.
fn hand_over(edit db: State, tx: Tx, job: Job<Letter>) -> Bool {
  member = tx.members.get(job.value.person_id) else return false
  if not may_go(db, job, member) { return false }
  add_to_count(edit db, job, 1)
  true
}

// Nobody can know whether a letter arrived if the relay's answer is lost. It then goes once more,
// unless it's a reminder.
fn may_go(db: State, job: Job<Letter>, reader: Member) -> Bool {
  letter = job.value
  is_still_needed(db, letter, reader)
    and if letter.topic is :reminder {
      db.reminders.get((letter.notice_id, letter.person_id))?.is_mailed == false
    } else {
      (db.hand_overs.get(job.idempotency_key) else 0) < 2
    }
}

// Counts the times that the relay may have taken a letter. A reminder has its own mark for that.
fn add_to_count(edit db: State, job: Job<Letter>, step: Int) {
  letter = job.value
  if letter.topic is :reminder {
    _ = db.reminders.update((letter.notice_id, letter.person_id), it => it.is_mailed = step > 0)
  } else {
    db.hand_overs.put(job.idempotency_key, (db.hand_overs.get(job.idempotency_key) else 0) + step)
  }
}

// A letter may wait for days if the relay is down.
fn is_still_needed(db: State, letter: Letter, reader: Member) -> Bool {
  notice = db.notices.get(letter.notice_id) else return false
  if notice.is_withdrawn or reader.disabled { return false }
  match letter.topic {
    :to_acknowledge | :reminder => db.duties.get((letter.notice_id, letter.person_id)) is some(duty)
      and duty.acknowledged_at is none
    :to_answer => notice.status is :awaiting and roles.is_coordinator(reader.role)
    :answered => notice.status is :granted(_) | :declined
      and (roles.is_coordinator(reader.role) or db.leads_all(notice.team_ids, letter.person_id))
  }
}

// Returns the subject and the text, or none if the notice has gone.
fn compose(db: State, site_url: Href, letter: Letter) -> (Text, Text)? {
  notice = try db.notices.get(letter.notice_id)
  author = account.name_of(db, notice.author_id)
  match letter.topic {
    :to_acknowledge => (
      if notice.status is :granted(_) { "An urgent notice for you" } else { "A notice for you" },
      "{author} has posted a notice. Please read and acknowledge it:\n\n{site_url}\n",
    )
    :to_answer => {
      link: Href = "{site_url}/exceptions"
      ("A request for an exception", "{author} has asked for an urgent exception:\n\n{link}\n")
    }
    :answered => {
      link: Href = "{site_url}/notices/{letter.notice_id}"
      ("Your request for an exception", "The coordinator has answered your request:\n\n{link}\n")
    }
    :reminder => {
      reminder = try db.reminders.get((letter.notice_id, letter.person_id))
      sender = account.name_of(db, reminder.sender_id)
      ("A reminder", "{sender} is waiting for you to acknowledge a notice:\n\n{site_url}\n")
    }
  }
}
