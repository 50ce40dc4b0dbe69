// The coordinator's answers to requests for an exception. Granting one is the only way past the
// limit.
import calls { Seen }
import server/backend { Now, Tx, User }
import server/private_rows { Private }
import ../share/weeks { Week }
import ./access
import ./access { Viewer }
import ./account
import ./letters
import ./notice { Answer, Appeal, Notice, Remark, Status }
import ./outlook
import ./outlook { FullPerson }
import ./room
import ./state { State }
import ./tracking
import ./tracking { Summary }

// All that the coordinator's decision rests on. The page passes it back with the answer, so nobody
// goes past the limit unless the coordinator was looking at their name.
pub data Request {
  key id: Text,
  title: Text,
  body: Text,
  teams: List<Text>,
  author: Text,
  asked_at: Moment,
  reason: Text,
  week: Week,
  full: List<FullPerson>,
}

pub data Requests { waiting: List<Request>, answered: List<Summary> }

const answers_shown = 20

export query list(user: User, db: State, now: Now) -> Requests {
  viewer = access.viewer(db, user, now)
  viewer.check_coordinator("answer requests for an exception")
  waiting = db.notices.all_by(it => it.awaiting).to_list()
  answered = db.notices.all_by(it => it.answered).reversed().limit(answers_shown).keys()
  Requests {
    waiting: waiting.map(((id, notice)) => request(db, viewer, id, notice)),
    answered: answered.filter_map(id => tracking.summary(db, viewer, id)),
  }
}

// An urgent notice goes out in the week that it's granted, however long it has waited.
fn request(db: State, viewer: Viewer, id: Str, notice: Notice) -> Request {
  words = access.words(db, viewer, id, notice) else fail calls.not_found()
  people = room.audience(db, notice.team_ids, notice.author_id)
  Request {
    id,
    title: words.title,
    body: words.body,
    teams: db.team_names(notice.team_ids),
    author: account.name_of(db, notice.author_id),
    asked_at: notice.posted_at,
    reason: access.appeal(db, viewer, notice)?.reason else fail calls.not_found(),
    week: viewer.this_week,
    full: outlook.full_people(db, id, people, viewer.this_week),
  }
}

export mutation grant(edit db: State, edit tx: Tx, seen: Seen<Request>, note: Remark) {
  viewer = access.actor(db, tx)
  notice = answer(edit db, viewer, seen, :granted(viewer.this_week), note)
  for person_id in room.audience(db, notice.team_ids, notice.author_id) {
    room.give_regardless(edit db, seen.value.id, person_id, viewer.this_week)
  }

  letters.announce(edit db, seen.value.id, tx.now)
}

export mutation decline(edit db: State, edit tx: Tx, seen: Seen<Request>, note: Remark) {
  _ = answer(edit db, access.actor(db, tx), seen, :declined, note)
  letters.announce(edit db, seen.value.id, tx.now)
}

// Saves the answer, and returns the notice as it was.
fn answer(
  edit db: State,
  viewer: Viewer,
  seen: Seen<Request>,
  status: Status,
  note: Remark,
) -> Notice {
  id = seen.value.id
  notice = access.notice_to_answer(db, viewer, id)
  current = request(db, viewer, id, notice)
  seen.check_unchanged(current)
  reason = Remark.of(current.reason) else panic("it was saved as one")
  appeal = Appeal { reason, answer: Answer { coordinator_id: viewer.id, note } }
  db.notices.put(id, Notice { ..notice, status, appeal: Private(notice.author_id, appeal) })
  notice
}
