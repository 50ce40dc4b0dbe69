// Changing a notice before it goes out, and withdrawing one at any time.
import calls { Edit, Seen }
import server/backend { Now, Tx, User }
import ./access
import ./access { Viewer }
import ./account
import ./duties
import ./notice { DutyKey, Notice, TeamIds }
import ./posting
import ./posting { Kind, Posting }
import ./state { State }
import ./tracking
import ./tracking { Stage }

// A notice as its form shows it.
export query as_posted(user: User, db: State, now: Now, id: Text) -> Posting {
  posting_for(db, access.viewer(db, user, now), id)
}

// Asking again posts a request afresh, so `asked_at` tells one decline from the next.
pub data Decline { asked_at: Moment, coordinator: Text, note: Text }

// The decline that saving a change would erase, if there is one.
export query decline_of(user: User, db: State, now: Now, id: Text) -> Decline? {
  viewer = access.viewer(db, user, now)
  notice = access.notice_to_change(db, viewer, id)
  answer = try access.appeal(db, viewer, notice)?.answer
  coordinator = account.name_of(db, answer.coordinator_id)
  Decline { asked_at: notice.posted_at, coordinator, note: answer.note }
}

// The notice is posted afresh, in the name of whoever changed it, so it needs room as a new one
// would. `decline_shown` is the `asked_at` of the last decline that they were shown.
export mutation revise(
  edit db: State,
  edit tx: Tx,
  id: Text,
  change: Edit<Posting>,
  decline_shown: Moment? = none,
) -> Posting {
  // It never erases any other decline.
  claim if succeeds and (old db).notices.row(id) is some(was) and was.status is :declined {
    decline_shown == was.posted_at
  }

  viewer = access.actor(db, tx)
  notice = access.notice_to_change(db, viewer, id)
  if notice.status is :declined and decline_shown != notice.posted_at {
    fail calls.invalid("Not saved: this request has been declined. To go ahead, press again.")
      .with_code("declined")
  }

  revised = change.over(posting_for(db, viewer, id))
  erase(edit db, viewer, id)
  posting.save(edit db, viewer, id, revised, tx.now)

  // Everyone who now has it was given it afresh, and had room. No other notice's duties changed.
  prove every key: DutyKey {
    if key.0 != id {
      db.duties.row(key) == (old db).duties.row(key)
    } else if (old db).is_valid() and db.duties.row(key) is some(duty) {
      db.duty_count(key.1, duty.week) <= 3
    }
  }

  revised
}

fn posting_for(db: State, viewer: Viewer, id: Str) -> Posting {
  notice = access.notice_to_change(db, viewer, id)
  words = access.words(db, viewer, id, notice) else fail calls.not_found()
  Posting {
    team_ids: notice.team_ids,
    title: words.title,
    body: words.body,
    kind: kind_of(notice),
    week: notice.status.week() else viewer.this_week,
    reason: access.appeal(db, viewer, notice)?.reason else "",
  }
}

fn kind_of(notice: Notice) -> Kind {
  match notice.status {
    :required(_) => :required
    :staggered(_) => :staggered
    :optional(_) => :optional
    :awaiting | :declined | :granted(_) => :exception
  }
}

// What withdrawing does depends on the stage, so the page says which one it showed. It also says
// when the notice was posted, which any change to it moves.
pub data Withdrawal { id: Text, posted_at: Moment, stage: Stage }

// A notice that has gone out stays on record, and still counts, except for those whose own week
// hasn't come. Any other goes without trace.
export mutation withdraw(edit db: State, edit tx: Tx, seen: Seen<Withdrawal>) {
  (viewer, id) = (access.actor(db, tx), seen.value.id)
  notice = access.notice_to_manage(db, viewer, id)
  stage = tracking.stage_of(db, id, notice, viewer.this_week)
  seen.check_unchanged(Withdrawal { id, posted_at: notice.posted_at, stage })
  if db.is_final(id, viewer.this_week) {
    db.notices.put(id, Notice { ..notice, is_withdrawn: true })
    if notice.status is :staggered(_) { duties.release_all(edit db, id, viewer.this_week) }
  } else {
    erase(edit db, viewer, id)
  }
}

fn erase(edit db: State, viewer: Viewer, id: Str) {
  db.notices.remove(id)
  duties.release_all(edit db, id, viewer.this_week)
}
