// Hands letters to the mail relay, and limits how often it may be given the same one.
import error
import smtp
import server/backend { Tx }
import server/jobs { Job }
import server/mail
import server/members { Member }
import server/rules
import ./account_mail
import ./letters { Letter, Topic }
import ./mail_settings { Mailer }
import ./state { database, State }
import ./upgrade

data Letters {}

Letters is jobs.Queue {
  name = "letters"
  Value = Letter
}

// Call this in the change that causes the letter, so that a crash can't come between the two.
pub fn queue(edit tx: Tx, letter: Letter) { Letters {}.add(edit tx, letter.notice_id, letter) }

// Sends the queued letters until the server stops. account_mail logs what's wrong with the
// settings.
pub fn send_queued() {
  (mailer, site_url) = account_mail.read_settings() catch _ { return }
  Letters {}.run(
    database,
    :one_peer,
    job => {
      send(mailer, site_url, job)
      copy job.idempotency_key
    },
    (db, _, _, finished) => { db.hand_overs.remove(finished) },
  )
}

// How one try ended, at the moment when the relay had all but the email's last line.
type HandOver =
  | not_reached  // The try failed before that was decided, so the relay doesn't have it.
  | held_back    // The letter was no longer to go, so the relay never got that line.
  | counted      // The relay may have it.

// If this fails, it's called again later.
fn send(mailer: Mailer, site_url: Href, job: Job<Letter>) {
  member = database.members().get(job.value.person_id) else return
  if not may_go(database.state(), job, member) { return }
  (subject, text) = letters.compose(database.state(), site_url, job.value) else return
  address = smtp.Address.parse_international(member.name)
    else fail jobs.give_up(error.other("a member's address can't be mailed"))
  message = smtp.Mail {
    sender: smtp.Mailbox { name: "Three Notices a Week", address: mailer.sender },
    to: [smtp.Mailbox { name: "", address }],
    subject,
    text,
  }

  // The relay may hang, so it's decided again once that has all but the email's last line.
  var outcome = HandOver.not_reached
  verdict = mail.try_send_smtp_if(mailer.relay, "", message, confirm: () => {
    outcome = database.change(rules.no_caller(), (db, tx) => hand_over(edit db, tx, job))
    outcome is :counted
  })

  if outcome is :held_back { return }

  // The relay has answered that it didn't take it after all.
  if outcome is :counted and verdict is :retry(_) | :busy(_) {
    database.change(rules.no_caller(), (db, _) => add_to_count(edit db, job, -1))
  }

  jobs.require_sent(verdict)
}

// A letter is counted before the relay has it, so that a crash can't lose the count.
fn hand_over(edit db: State, tx: Tx, job: Job<Letter>) -> HandOver {
  member = tx.members.get(job.value.person_id) else return :held_back
  if not may_go(db, job, member) { return :held_back }
  add_to_count(edit db, job, 1)
  :counted
}

fn may_go(db: State, job: Job<Letter>, reader: Member) -> Bool {
  letters.is_still_needed(db, job.value, reader) and count_of(db, job) < most_for(job.value.topic)
}

// Nobody can know whether a letter arrived if the relay's answer is lost. It then goes once more,
// unless it's a reminder.
fn most_for(topic: Topic) -> Int {
  if topic is :reminder { 1 } else { 2 }
}

// How many times the relay may have taken a letter.
fn count_of(db: State, job: Job<Letter>) -> Int {
  db.hand_overs.get(job.idempotency_key) else upgrade.earlier_hand_overs(db, job.value)
}

fn add_to_count(edit db: State, job: Job<Letter>, step: Int) {
  db.hand_overs.put(job.idempotency_key, count_of(db, job) + step)
}
