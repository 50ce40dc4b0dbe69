// The emails that tell people to look at the board: what each one says, and whether it's still
// needed. None has a notice's words in it. mailings.stet says when they go, and delivery.stet hands
// them to the mail relay.
import json { Json }
import server/members { Member }
import ./account
import ./roles
import ./state { State }

pub type Topic = to_acknowledge | to_answer | answered | reminder

pub data Letter { person_id: Text, notice_id: Text, topic: Topic }

pub Letter is Json { is_saved = true }

// A letter may wait for days if the relay is down.
pub fn is_still_needed(db: State, letter: Letter, reader: Member) -> Bool {
  notice = db.notices.get(letter.notice_id) else return false
  if notice.is_withdrawn or reader.disabled { return false }
  match letter.topic {
    :to_acknowledge | :reminder => db.duties.get((letter.notice_id, letter.person_id)) is some(duty)
      and duty.acknowledged_at is none
    :to_answer => notice.status is :awaiting and roles.is_coordinator(reader.role)
    :answered => notice.status is :granted(_) | :declined
      and (roles.is_coordinator(reader.role) or db.leads_all(notice.team_ids, letter.person_id))
  }
}

// Returns the subject and the text, or none if the notice has gone.
pub fn compose(db: State, site_url: Href, letter: Letter) -> (Text, Text)? {
  notice = try db.notices.get(letter.notice_id)
  author = account.name_of(db, notice.author_id)
  match letter.topic {
    :to_acknowledge => (
      if notice.status is :granted(_) { "An urgent notice for you" } else { "A notice for you" },
      "{author} has posted a notice. Please read and acknowledge it:\n\n{site_url}\n",
    )
    :to_answer => {
      link: Href = "{site_url}/exceptions"
      ("A request for an exception", "{author} has asked for an urgent exception:\n\n{link}\n")
    }
    :answered => {
      link: Href = "{site_url}/notices/{letter.notice_id}"
      ("Your request for an exception", "The coordinator has answered your request:\n\n{link}\n")
    }
    :reminder => {
      reminder = try db.reminders.get((letter.notice_id, letter.person_id))
      sender = account.name_of(db, reminder.sender_id)
      ("A reminder", "{sender} is waiting for you to acknowledge a notice:\n\n{site_url}\n")
    }
  }
}
