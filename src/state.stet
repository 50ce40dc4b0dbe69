// What the server saves. rules.stet has the rules that every change has to follow.
part harm
part owed
part places
part rules

import unicode
import server/members
import server/saved_state
import server/saved_state { Tx }
import server/store
import ../share/limit { weekly_limit, weeks_ahead }
import ../share/weeks { Week }
import ./calendar { Calendar }
import ./notice { Duty, DutyIndexes, DutyKey, Notice, NoticeIndexes, Reminder }
import ./roles
import ./roles { Role }
import ./room { last_week_to_schedule }

// A form shows the message that follows each `where`.
pub type UserName = Text
  where not it.is_blank() and it.char_count() <= 100, "Enter a name of up to 100 characters."

// ## Teams

pub type TeamName = Text
  where not it.is_blank() and it.char_count() <= 40, "Enter a name of up to 40 characters."

pub type TeamPurpose = Text where it.char_count() <= 200, "Keep this to 200 characters."

pub data TeamDetails { name: TeamName, purpose: TeamPurpose = "" }

// A closed team is kept, so that its old notices can name it.
pub data Team { details: TeamDetails, is_closed: Bool = false }

// Only the open teams are in this index.
pub data TeamIndexes { name: store.Index<Text> }

pub TeamIndexes is store.Indexes<Text, Team> {
  fn add_keys(edit self, _id: Text, team: Team) {
    if not team.is_closed { @name.add_unique(unicode.name_key(team.details.name)) }
  }
}

// Someone who is still asking to join isn't on the team.
pub type Standing = asking | volunteer | leader

pub data PlaceIndexes { person: store.Index<Text> }

pub PlaceIndexes is store.Indexes<(Text, Text), Standing> {
  fn add_keys(edit self, key: (Text, Text), _standing: Standing) { @person.add(key.1) }
}

// ## Email

// When the next letters about a notice are due. They're for the people whose week for it is `week`,
// or if that's none, the notice's own week.
pub data Mailing { at: Moment, week: Week? = none }

pub Mailing is store.Row {
  version = 2
  fn upgrade(take at: Moment) -> Mailing { Mailing { at } }
}

pub data MailingIndexes { due: store.Due }

pub MailingIndexes is store.Indexes<Text, Mailing> {
  fn add_keys(edit self, _notice_id: Text, mailing: Mailing) { @due.add(mailing.at) }
}

// ## The whole store

pub type State {
  pub calendar: Calendar = Calendar {},

  // By account id. Show these to others, and not email addresses (but see `access.address`).
  pub names: store.Table<Text, UserName> = store.Table(),
  pub teams: store.Table<Text, Team, store.InMemory, TeamIndexes> = store.Table(),

  // By team and person.
  pub places: store.Table<(Text, Text), Standing, store.InMemory, PlaceIndexes> = store.Table(),

  pub notices: store.Table<Text, Notice, store.InMemory, NoticeIndexes> = store.Table(),
  pub duties: store.Table<DutyKey, Duty, store.InMemory, DutyIndexes> = store.Table(),

  // These are apart from the duties, so that reminding someone never edits what the limit counts.
  pub reminders: store.Table<DutyKey, Reminder> = store.Table(),

  // By notice.
  pub mailings: store.Table<Text, Mailing, store.InMemory, MailingIndexes> = store.Table(),

  // How many times the mail relay may have taken a letter, by its job's key. A row goes when its
  // job is done, but stays if that's given up.
  pub hand_overs: store.Table<Text, Int> = store.Table(),

  // Only earlier releases wrote this. upgrade.stet empties it into `mailings`.
  pub later_mailings: store.Table<(Text, Week), Moment> = store.Table(),
}

pub State is store.Tables { mailings as "announcements" }

// How many required notices someone has in a week, whether or not they've gone out yet.
pub fn State.load(self, person_id: Str, week: Week) -> Int {
  @duties.count_by(it => it.load, (person_id, week))
}

pub spec fn State.duty_count(self, person_id: Str, week: Week) -> Int {
  @duties.rows_with(it => it.load, (person_id, week)).size()
}

// The rules and the code both count with `load`, so only this would notice a mistake in it.
pub proof fn load_counts_every_duty(db: State, person_id: Str, week: Week) {
  spec counted = db.duties.rows_with(it => it.load, (person_id, week))
  claim db.load(person_id, week) == min(counted.size(), 1 << 50)
  claim if db.load(person_id, week) returns _ {
    every key: DutyKey {
      counted.has(key) == (key.1 == person_id and db.duties.row(key)?.week == week)
    }
  }
}

// Whether a notice has gone out, so that it can no longer be changed or deleted. An acknowledgment
// shows that it has, even if the server's clock has since been put back.
pub fn State.is_final(self, notice_id: Str, this_week: Week) -> Bool {
  spec is_acknowledged = any key: DutyKey {
    key.0 == notice_id and @duties.row(key)?.acknowledged_at is not none
  }

  claim result
    == (@notices.row(notice_id)?.status.week() is some(week)
      and (week <= this_week or is_acknowledged))

  week = @notices.get(notice_id)?.status.week() else return false
  if week <= this_week { return true }
  @duties.all().under(notice_id).keys().any(key => @duties.get(key)?.acknowledged_at is not none)
}

// Whether anyone's week for this notice is still to come.
pub fn State.is_still_to_ask(self, notice_id: Str, this_week: Week) -> Bool {
  claim result == any person_id: Text {
    @duties.row((notice_id, person_id)) is some(duty) and duty.is_to_come(this_week)
  }

  @duties.all().under(notice_id).keys().any(key => @duties.get(key)?.is_to_come(this_week) == true)
}

// The notices for later weeks, with their ids, soonest first.
pub fn State.scheduled_notices(self, this_week: Week) -> List<(Text, Notice)> {
  claim every (id, notice) in result {
    identical(@notices.row(id), some(notice))
      and notice.status.week() is some(week)
      and week > this_week
  }

  claim every id: Text {
    if @notices.row(id) is some(notice)
        and notice.status.week() is some(week)
        and week > this_week {
      any entry in result { entry.0 == id }
    }
  }

  @notices.all_by(it => it.week).after(this_week).to_list()
}

pub const database = saved_state.Database<State>.new()

// People sign in with an email address that they've shown is theirs. Their session is in a cookie.
pub const store_options: saved_state.Options = saved_state.Options {
  members: members.Options {
    token_transport: :cookie,
    names: :confirmed_emails,
    // so that a coordinator who leaves can be removed by another
    top_role: Role.coordinator.rank(),
  },
}
