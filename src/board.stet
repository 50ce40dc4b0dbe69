// A volunteer's own board, where they read and acknowledge notices.
import calls
import server/backend { Now, Tx, User }
import ../share/weeks { Week }
import ./access
import ./access { Viewer }
import ./account
import ./notice { Duty, Notice }
import ./state { State }

// What a notice asks of the viewer.
pub type Asked = nothing | own | waiting | acknowledged(at: Moment) | withdrawn

pub data Card {
  key id: Text,
  title: Text,
  body: Text,
  author: Text,
  teams: List<Text>,
  week: Week,
  is_urgent: Bool,
  asked: Asked,
}

pub data MyTeam { key id: Text, name: Text }

// `waiting` has every week's unacknowledged notices. The other lists are for `week` alone.
pub data Board {
  my_name: Text,
  my_teams: List<MyTeam>,
  this_week: Week,
  week: Week,
  load: Int,
  waiting: List<Card>,
  settled: List<Card> = [],
  optional: List<Card> = [],
}

// A later week than this one shows this one, since scheduled notices aren't out yet.
export query mine(user: User, db: State, now: Now, asked_week: Week?) -> Board {
  viewer = access.viewer(db, user, now)
  week = min(asked_week else viewer.this_week, viewer.this_week)
  var board = Board {
    my_name: account.name_of(db, viewer.id),
    my_teams: my_teams(db, viewer),
    this_week: viewer.this_week,
    week,
    load: db.load(viewer.id, week),
    waiting: waiting_for(db, viewer),
  }

  for id in db.notices.all_with_key(it => it.week, week).keys().reversed() {
    shown = card(db, viewer, id) else continue
    if not db.duties.has((id, viewer.id)) {
      board.optional.push(shown)
    } else if shown.asked is not :waiting {
      board.settled.push(shown)
    }
  }

  board
}

// The urgent ones come first, and then the oldest.
pub fn waiting_for(db: State, viewer: Viewer) -> List<Card> {
  db.duties
    .all_with_key(it => it.unanswered, viewer.id)
    .keys()
    .filter_map(key => card(db, viewer, key.0))
    .filter(shown => shown.asked is :waiting)
    .sorted_by(shown => (not shown.is_urgent, shown.week))
}

// Returns none unless the notice is on the viewer's board.
fn card(db: State, viewer: Viewer, id: Str) -> Card? {
  notice = try db.notices.get(id)
  if not access.is_on_board(db, viewer, id, notice) { return none }
  words = try access.words(db, viewer, id, notice)
  Card {
    id,
    title: words.title,
    body: if notice.is_withdrawn { "" } else { words.body },
    author: account.name_of(db, notice.author_id),
    teams: db.team_names(notice.team_ids),
    week: try notice.status.week(),
    is_urgent: notice.status is :granted(_),
    asked: asked_of(viewer, notice, db.duties.get((id, viewer.id))),
  }
}

fn asked_of(viewer: Viewer, notice: Notice, duty: Duty?) -> Asked {
  if notice.is_withdrawn { return :withdrawn }
  if notice.author_id == viewer.id { return :own }
  mine = duty else return :nothing
  if mine.acknowledged_at is some(at) { :acknowledged(at) } else { :waiting }
}

fn my_teams(db: State, viewer: Viewer) -> List<MyTeam> {
  db.teams_of(viewer.id)
    .filter_map(id => db.teams.get(id).map(team => MyTeam { id, name: team.details.name }))
    .sorted_by(team => team.name.lower_ascii())
}

// An id is enough here, since a notice that has gone out never changes under its reader.
export mutation acknowledge(edit db: State, edit tx: Tx, id: Text) {
  viewer = access.actor(db, tx)
  duty = access.own_duty(db, viewer, id)
  if duty.acknowledged_at is not none { return }
  if db.notices.get(id)?.is_withdrawn == true {
    fail calls.invalid("That notice has been withdrawn, so there's no need to acknowledge it.")
  }

  db.duties.put((id, viewer.id), Duty { ..duty, acknowledged_at: tx.now })
}
