// The coordinator's answers to requests for an exception. Granting one is the only way past the
// limit.
import calls { Seen }
import server/backend { Now, Tx, User }
import server/private_rows { Private }
import ../share/weeks { Week }
import ./access
import ./access { Viewer }
import ./account
import ./duties
import ./mailings
import ./notice { Answer, Appeal, DutyKey, Notice, Remark }
import ./outlook
import ./outlook { FullPerson }
import ./room
import ./state { State }
import ./tracking
import ./tracking { Summary }

// All that the coordinator's decision rests on. The page passes it back with the answer, so nobody
// goes past the limit unless the coordinator was looking at their name.
pub data Request {
  key id: Text,
  title: Text,
  body: Text,
  teams: List<Text>,
  author: Text,
  asked_at: Moment,
  reason: Remark,
  week: Week,
  full: List<FullPerson>,
}

pub data Requests { waiting: List<Request>, answered: List<Summary> }

const answers_shown = 20

export query list(user: User, db: State, now: Now) -> Requests {
  viewer = access.viewer(db, user, now)
  viewer.check_coordinator("answer requests for an exception")
  waiting = db.notices.all_by(it => it.awaiting).to_list()
  answered = db.notices.all_by(it => it.answered).reversed().limit(answers_shown).keys()
  Requests {
    waiting: waiting.map(((id, notice)) => request(db, viewer, id, notice)),
    answered: answered.filter_map(id => tracking.summary(db, viewer, id)),
  }
}

// An urgent notice goes out in the week that it's granted, however long it has waited.
fn request(db: State, viewer: Viewer, id: Str, notice: Notice) -> Request {
  proved require db.notices.row(id) == notice

  words = access.words(db, viewer, id, notice) else fail calls.not_found()
  people = room.audience(db, notice.team_ids, notice.author_id)
  Request {
    id,
    title: words.title,
    body: words.body,
    teams: db.team_names(notice.team_ids),
    author: account.name_of(db, notice.author_id),
    asked_at: notice.posted_at,
    reason: access.appeal(db, viewer, notice)?.reason else fail calls.not_found(),
    week: viewer.this_week,
    full: outlook.full_people(db, id, people, viewer.this_week),
  }
}

export mutation grant(edit db: State, edit tx: Tx, seen: Seen<Request>, note: Remark) {
  // It gives out no notice but the one on the coordinator's screen, and takes nobody past three
  // whose name wasn't among the full there.
  claim if succeeds and (old db).is_valid() {
    every key: DutyKey {
      if db.duties.row(key) is some(duty) and (old db).duties.row(key) is none {
        key.0 == seen.value.id
          and duty.week == seen.value.week
          and if (old db).duty_count(key.1, duty.week) >= 3 {
            any person in seen.value.full { person.id == key.1 }
          }
      }
    }
  }

  // The notice goes out as it was asked for, and only gains its answer.
  claim if succeeds {
    (old db).notices.row(seen.value.id) is some(asked)
      and db.notices.row(seen.value.id) is some(granted)
      and granted == Notice { ..asked, status: :granted(seen.value.week), appeal: granted.appeal }
  }

  (viewer, id) = (access.actor(db, tx), seen.value.id)
  notice = with_answer(db, viewer, seen, note)
  db.notices.put(id, Notice { ..notice, status: :granted(viewer.this_week) })
  people = room.audience(db, notice.team_ids, notice.author_id)
  duties.give_regardless(edit db, id, people, viewer.this_week)
  mailings.announce(edit db, id, tx.now)
}

export mutation decline(edit db: State, edit tx: Tx, seen: Seen<Request>, note: Remark) {
  notice = with_answer(db, access.actor(db, tx), seen, note)
  db.notices.put(seen.value.id, Notice { ..notice, status: :declined })
  mailings.announce(edit db, seen.value.id, tx.now)
}

// Returns the notice with the viewer's note on it, if its request is still as they saw it.
fn with_answer(db: State, viewer: Viewer, seen: Seen<Request>, note: Remark) -> Notice {
  notice = access.notice_to_answer(db, viewer, seen.value.id)
  current = request(db, viewer, seen.value.id, notice)
  seen.check_unchanged(current)
  appeal = Appeal { reason: current.reason, answer: Answer { coordinator_id: viewer.id, note } }
  Notice { ..notice, appeal: Private(notice.author_id, appeal) }
}
