// A volunteer's own board, where they read and acknowledge notices.
import calls
import server/backend { Now, Tx, User }
import ../share/weeks { Week }
import ./access
import ./access { Viewer }
import ./account
import ./notice { Duty, Notice }
import ./room
import ./state { State }

// What a notice asks of the viewer.
pub type Asked = nothing | own | later | waiting | acknowledged(at: Moment) | withdrawn

pub data Card {
  key id: Text,
  title: Text,
  body: Text,
  author: Text,
  teams: List<Text>,
  week: Week,  // For a staggered notice that the viewer was given, this is their own week.
  is_urgent: Bool,
  asked: Asked,
}

pub data MyTeam { key id: Text, name: Text }

pub data Board {
  my_name: Text,
  my_teams: List<MyTeam>,
  this_week: Week,
  week: Week,
  load: Int,

  // The notices that the viewer has to acknowledge, from every week.
  waiting: List<Card>,

  // The staggered ones whose week hasn't come. This is empty on an earlier week's board.
  later: List<Card>,

  // Those that count in `week`, and have been acknowledged or withdrawn.
  settled: List<Card> = [],

  // Those that went out in `week`, and for which the viewer has no duty. Besides the optional ones,
  // that's any required notice that they wrote, joined too late or too full for, or were let off.
  optional: List<Card> = [],
}

// A later week than this one shows this one, since scheduled notices aren't out yet.
export query mine(user: User, db: State, now: Now, asked_week: Week?) -> Board {
  // The count is the one that the limit goes by.
  claim succeeds and room.is_count_of(result.load, db.duty_count(user.id, result.week))
  claim if succeeds and db.is_valid() {
    lists_the_waiting(result.waiting, db, user.id, db.calendar.week_at(now))
  }

  claim if succeeds and result.week == result.this_week {
    lists_the_later(result.later, db, user.id, db.calendar.week_at(now))
  }

  viewer = access.viewer(db, user, now)
  week = min(asked_week else viewer.this_week, viewer.this_week)
  unanswered = unanswered_cards(db, viewer)
  later = if week == viewer.this_week { later_among(unanswered) } else { [] }
  var board = Board {
    my_name: account.name_of(db, viewer.id),
    my_teams: my_teams(db, viewer),
    this_week: viewer.this_week,
    week,
    load: db.load(viewer.id, week),
    waiting: waiting_among(unanswered),
    later,
  }

  for (id, _) in db.duties.all_with_key(it => it.load, (viewer.id, week)).keys().reversed() {
    shown = card(db, viewer, id) else continue
    if shown.asked is not :waiting { board.settled.push(shown) }
  }

  for id in db.notices.all_with_key(it => it.week, week).keys().reversed() {
    if db.duties.has((id, viewer.id)) { continue }
    if card(db, viewer, id) is some(shown) { board.optional.push(shown) }
  }

  board
}

// What the viewer's board asks them to acknowledge.
pub fn waiting_for(db: State, viewer: Viewer) -> List<Card> {
  claim if db.is_valid() { lists_the_waiting(result, db, viewer.id, viewer.this_week) }

  waiting_among(unanswered_cards(db, viewer))
}

// The urgent ones come first, and then the oldest.
fn waiting_among(take cards: List<Card>) -> List<Card> {
  cards
    .filter(shown => shown.asked is :waiting)
    .sorted_by(shown => (not shown.is_urgent, shown.week))
}

// The soonest come first.
fn later_among(cards: [Card]) -> List<Card> {
  cards.filter(shown => shown.asked is :later).sorted_by(shown => shown.week)
}

// A card for each notice on the viewer's board that they've been given, and haven't acknowledged.
fn unanswered_cards(db: State, viewer: Viewer) -> List<Card> {
  claim every shown in result {
    (if db.duties.row((shown.id, viewer.id)) is some(duty) { duty.week == shown.week })
      and (shown.asked is :later) == is_for_later(db, shown.id, viewer.id, viewer.this_week)
      and if db.is_valid() {
        (shown.asked is :waiting) == is_waiting(db, shown.id, viewer.id, viewer.this_week)
      }
  }

  claim every id: Text {
    if is_still_asked(db, id, viewer) {
      any shown in result { shown.id == id }
    }
  }

  keys = db.duties.all_with_key(it => it.unanswered, viewer.id).keys()
  prove every id: Text {
    if is_still_asked(db, id, viewer) { keys.has((id, viewer.id)) }
  }

  cards = keys.filter_map(key => card(db, viewer, key.0))
  prove every key in keys {
    if is_still_asked(db, key.0, viewer) {
      any shown in cards { shown.id == key.0 }
    }
  }

  cards
}

// Returns none unless the notice is on the viewer's board.
fn card(db: State, viewer: Viewer, id: Str) -> Card? {
  claim if result is some(shown) {
    shown.id == id
      and if db.duties.row((id, viewer.id)) is some(duty) {
        duty.week == shown.week
      } else {
        db.notices.row(id)?.status.week() == shown.week
      }
  }

  claim if db.is_valid() {
    (result?.asked is some(:waiting)) == is_waiting(db, id, viewer.id, viewer.this_week)
  }

  claim (result?.asked is some(:later)) == is_for_later(db, id, viewer.id, viewer.this_week)

  notice = try db.notices.get(id)
  if not access.is_on_board(db, viewer, id, notice) { return none }
  words = try access.words(db, viewer, id, notice)
  duty = db.duties.get((id, viewer.id))
  Card {
    id,
    title: words.title,
    body: if notice.is_withdrawn { "" } else { words.body },
    author: account.name_of(db, notice.author_id),
    teams: db.team_names(notice.team_ids),
    week: duty?.week else try notice.status.week(),
    is_urgent: notice.status is :granted(_),
    asked: asked_of(viewer, notice, duty),
  }
}

fn asked_of(viewer: Viewer, notice: Notice, duty: Duty?) -> Asked {
  if notice.is_withdrawn { return :withdrawn }
  if notice.author_id == viewer.id { return :own }
  mine = duty else return :nothing
  if mine.acknowledged_at is some(at) { return :acknowledged(at) }
  if mine.week > viewer.this_week { :later } else { :waiting }
}

fn my_teams(db: State, viewer: Viewer) -> List<MyTeam> {
  db.teams_of(viewer.id)
    .filter_map(id => db.teams.get(id).map(team => MyTeam { id, name: team.details.name }))
    .sorted_by(team => team.name.lower_ascii())
}

// An id is enough here, since a notice that has gone out never changes under its reader.
export mutation acknowledge(edit db: State, edit tx: Tx, id: Text) {
  viewer = access.actor(db, tx)
  duty = access.own_duty(db, viewer, id)
  if duty.acknowledged_at is not none { return }
  if db.notices.get(id)?.is_withdrawn == true {
    fail calls.invalid("That notice has been withdrawn, so there's no need to acknowledge it.")
  }

  db.duties.put((id, viewer.id), Duty { ..duty, acknowledged_at: tx.now })
}

// ## For the proofs

// Whether `cards` has each notice that's waiting for this person, under the week that it counts in,
// and no other.
spec fn lists_the_waiting(cards: [Card], db: State, person_id: Str, this_week: Week) -> Bool {
  all_are_waiting = every shown in cards {
    is_waiting(db, shown.id, person_id, this_week)
      and db.duties.row((shown.id, person_id))?.week == shown.week
  }

  none_missed = every id: Text {
    if is_waiting(db, id, person_id, this_week) {
      any shown in cards { shown.id == id }
    }
  }

  all_are_waiting and none_missed
}

spec fn is_waiting(db: State, id: Str, person_id: Str, this_week: Week) -> Bool {
  db.duties.row((id, person_id)) is some(duty)
    and duty.week <= this_week
    and duty.acknowledged_at is none
    and db.notices.row(id) is some(notice)
    and not notice.is_withdrawn
    and notice.author_id != person_id
}

// The same for the notices that have gone out before this person's own week.
spec fn lists_the_later(cards: [Card], db: State, person_id: Str, this_week: Week) -> Bool {
  all_are_for_later = every shown in cards {
    is_for_later(db, shown.id, person_id, this_week)
      and db.duties.row((shown.id, person_id))?.week == shown.week
  }

  none_missed = every id: Text {
    if is_for_later(db, id, person_id, this_week) {
      any shown in cards { shown.id == id }
    }
  }

  all_are_for_later and none_missed
}

spec fn is_for_later(db: State, id: Str, person_id: Str, this_week: Week) -> Bool {
  db.duties.row((id, person_id)) is some(duty)
    and duty.week > this_week
    and duty.acknowledged_at is none
    and db.notices.row(id) is some(notice)
    and notice.has_gone_out(this_week)
    and not notice.is_withdrawn
    and notice.author_id != person_id
}

// Whether a notice belongs in either of those lists.
spec fn is_still_asked(db: State, id: Str, viewer: Viewer) -> Bool {
  (db.is_valid() and is_waiting(db, id, viewer.id, viewer.this_week))
    or is_for_later(db, id, viewer.id, viewer.this_week)
}
