// Posting a notice, for this week or a later one, or asking for an exception to post it.
import calls { CallError }
import server/backend { Tx }
import server/private_rows { Private }
import ../share/limit { weeks_ahead }
import ../share/weeks
import ../share/weeks { Week }
import ./access
import ./access { Viewer }
import ./account
import ./duties
import ./mailings
import ./notice { Appeal, Body, DutyKey, Notice, Remark, Status, TeamIds, Title, Words }
import ./roles
import ./room
import ./state { State }

pub type Kind = required | staggered | optional | exception

// What a leader fills in. An exception has a `reason`, and the other kinds have a `week`.
pub data Posting {
  team_ids: TeamIds,
  title: Title,
  body: Body = "",
  kind: Kind,
  week: Week,
  reason: Text = "",  // It's only checked for an exception, since the form hides it otherwise.
}

// Returns the notice's id.
export mutation post(edit db: State, edit tx: Tx, posting: Posting) -> Text {
  // A server that refused everything would keep every rule, so this says what it has to accept.
  claim if may_be_posted(
    old db,
    posting,
    old tx.user_id,
    roles.is_coordinator(old tx.role),
    (old db).calendar.week_at(old tx.now),
  ) {
    succeeds
  }

  // What's saved is what was asked for.
  claim if succeeds {
    db.notices.row(result) is some(notice)
      and notice.words == Private(tx.user_id, Words { title: posting.title, body: posting.body })
      and (every team_id: Text {
        notice.team_ids.has(team_id) == posting.team_ids.has(team_id)
      })
      and notice.status == match posting.kind {
        :required => Status.required(posting.week)
        :staggered => :staggered(posting.week)
        :optional => :optional(posting.week)
        :exception => :awaiting
      }
  }

  id = tx.new_id()
  save(edit db, access.actor(db, tx), id, posting, tx.now)
  id
}

// There mustn't be a notice with this id yet.
pub fn save(edit db: State, viewer: Viewer, id: Str, posting: Posting, now: Moment) {
  claim if succeeds {
    every person_id: Text {
      if db.asks(id, person_id) { db.duties.has((id, person_id)) }
    }
  }

  // Any duty that it adds is for someone whom it asks, in their first week with room.
  claim if succeeds {
    every key: DutyKey {
      db.duties.row(key) == (old db).duties.row(key)
        or (key.0 == id
          and (old db).duties.row(key) is none
          and db.duties.row(key) is some(duty)
          and duty.acknowledged_at is none
          and db.asks(id, key.1)
          and db.fits(id, duty.week)
          and db.is_first_with_room(key, viewer.this_week))
    }
  }

  claim if succeeds {
    duties.stays_within_limit(old db, db)
      and (old db).notices.row(id) is none
      and db.notices.differs_only_at((old db).notices, id)
  }

  claim if may_be_posted(old db, posting, viewer.id, viewer.is_coordinator, viewer.this_week) {
    succeeds
  }

  team_ids = access.teams_to_write_to(db, viewer, posting.team_ids)
  people = room.audience(db, team_ids, viewer.id)
  status = status_for(posting, viewer.this_week)
  words = Private(viewer.id, Words { title: posting.title, body: posting.body })
  var notice = Notice { author_id: viewer.id, team_ids, words, status, posted_at: now }
  if status is :awaiting {
    notice.appeal = Private(viewer.id, Appeal { reason: reason_for(posting) })
    check_exception_is_needed(db, id, people, viewer.this_week)
  }

  db.notices.insert(id, notice)
  mailings.announce(edit db, id, now)
  if status is :required(week) and not duties.give_to_all(edit db, id, people, week) {
    fail no_room(db, id, people, week, viewer.this_week)
  }

  if status is :staggered(week) {
    weekless = duties.stagger(edit db, id, people, week, viewer.this_week)
    if not weekless.is_empty() { fail no_week(db, weekless, week, viewer.this_week) }
  }
}

fn status_for(posting: Posting, this_week: Week) -> Status {
  match posting.kind {
    :required => :required(open_week(posting.week, this_week))
    :staggered => :staggered(open_week(posting.week, this_week))
    :optional => :optional(open_week(posting.week, this_week))
    :exception => :awaiting
  }
}

fn reason_for(posting: Posting) -> Remark {
  if posting.reason.is_blank() {
    fail calls.invalid("Say why it can't wait.", field: "reason")
  }

  Remark.of(posting.reason) else fail calls.invalid("Keep this to 500 characters.", field: "reason")
}

fn open_week(week: Week, this_week: Week) -> Week {
  if week < this_week { fail calls.invalid("That week has ended. Choose another.") }
  if week > room.last_week_to_schedule(this_week) {
    fail calls.invalid("A notice can be scheduled up to {weeks_ahead} weeks ahead.")
  }

  week
}

fn check_exception_is_needed(db: State, id: Str, people: [Text], this_week: Week) {
  if room.full_in(db, id, people, this_week).is_empty() {
    fail calls.invalid("Everyone has room this week, so you can post it as a required notice.")
  }
}

fn no_room(db: State, id: Str, people: [Text], week: Week, this_week: Week) -> CallError {
  advice = match room.first_week_with_room(db, id, people, this_week) {
    some(free_week) => "Everyone has room {weeks.phrase(free_week, this_week)}."
    none => "There's no week yet when everyone has room."
  }

  already_full(db, room.full_in(db, id, people, week), "{weeks.phrase(week, this_week)}. {advice}")
}

fn no_week(db: State, weekless: [Text], first: Week, this_week: Week) -> CallError {
  when = weeks.phrase(first, this_week)
  already_full(db, weekless, "{when}, and in every later week that can be scheduled.")
}

fn already_full(db: State, people: [Text], ending: Str) -> CallError {
  names = people.map(person_id => account.name_of(db, person_id))
  verb = if names.size == 1 { "is" } else { "are" }
  calls.invalid("Not posted: {some_of(names)} {verb} already full {ending}").with_code("no_room")
}

fn some_of(names: [Text]) -> Text {
  match names.sorted() {
    [only] => only
    [first, second] => "{first} and {second}"
    [first, ..] => "{first} and {names.size - 1} others"
    [] => "someone"
  }
}

// ## For the proofs

// Whether this is a required notice for which everyone has room, a staggered one for which each has
// room in some week, or an optional one, for a week that can be scheduled, from someone who may
// write to all of its teams.
spec fn may_be_posted(
  db: State,
  posting: Posting,
  author_id: Str,
  is_coordinator: Bool,
  this_week: Week,
) -> Bool {
  may_write = every team_id in posting.team_ids {
    db.teams.row(team_id)?.is_closed == false and (is_coordinator or db.leads(team_id, author_id))
  }

  all_have_room = every person_id: Text {
    if person_id != author_id and db.serves_on_any(posting.team_ids, person_id) {
      db.duty_count(person_id, posting.week) < 3
    }
  }

  each_has_a_week = every person_id: Text {
    if person_id != author_id and db.serves_on_any(posting.team_ids, person_id) {
      any week: Week {
        posting.week <= week <= room.last_week_to_schedule(this_week)
          and db.duty_count(person_id, week) < 3
      }
    }
  }

  may_write
    and this_week <= posting.week <= room.last_week_to_schedule(this_week)
    and (posting.kind is :optional
      or (posting.kind is :required and all_have_room)
      or (posting.kind is :staggered and each_has_a_week))
}
