// What leaders see of the notices to their teams: where each stands, and who has acknowledged it.
import calls
import fields
import time
import server/backend { Now, User }
import ../share/weeks { Week }
import ./access
import ./access { Viewer }
import ./account
import ./notice { Duty, Notice }
import ./room
import ./state { State }

pub type Stage = awaiting | declined | scheduled | out | withdrawn

pub fn stage_of(db: State, id: Str, notice: Notice, this_week: Week) -> Stage {
  if notice.is_withdrawn { return :withdrawn }
  match notice.status {
    :awaiting => :awaiting
    :declined => :declined
    else => if db.is_final(id, this_week) { :out } else { :scheduled }
  }
}

// The counts cover only the people whose acknowledgments the viewer may see. Those whose week for a
// staggered notice hasn't come are in `later`, and not in `asked`.
pub data Summary {
  key id: Text,
  title: Text,
  teams: Text,
  author: Text,
  posted_at: Moment,  // Changing a notice posts it afresh.
  stage: Stage,
  week: Week?,
  is_optional: Bool,
  is_urgent: Bool,
  is_staggered: Bool,
  asked: Int,
  later: Int,
  acknowledged: Int,
}

pub Summary is fields.Fields

// `earlier` is what to pass as `before` for older notices, if there are any.
pub data NoticeList { this_week: Week, notices: List<Summary>, earlier: Week? }

const weeks_at_a_time = 8

// Lists the newest first. With no `before`, that begins with those that haven't gone out.
export query list(user: User, db: State, now: Now, before: Week?) -> NoticeList {
  viewer = access.viewer(db, user, now)
  access.check_is_leader(db, viewer)

  oldest: Week = max(0, (before else viewer.this_week) - weeks_at_a_time)
  weekless = if before is none {
    db.notices.all_by(it => it.weekless).reversed().keys()
  } else {
    []
  }

  ids = weekless + db.notices.all_by(it => it.week).from(oldest).before(before).reversed().keys()
  has_earlier = db.notices.all_by(it => it.week).before(oldest).count() > 0
  NoticeList {
    this_week: viewer.this_week,
    notices: ids.filter_map(id => summary(db, viewer, id)),
    earlier: if has_earlier { oldest } else { none },
  }
}

// Returns none if the viewer may not follow this notice.
pub fn summary(db: State, viewer: Viewer, id: Str) -> Summary? {
  notice = try db.notices.get(id)
  if not access.may_follow(db, viewer, notice) { return none }
  duties = access.duties_to_follow(db, viewer, id, notice)
  later = duties.count(((_, duty)) => week_to_come(notice, duty, viewer.this_week) is not none)
  Summary {
    id,
    title: (try access.words(db, viewer, id, notice)).title,
    teams: db.team_names(notice.team_ids).join(", "),
    author: account.name_of(db, notice.author_id),
    posted_at: notice.posted_at,
    stage: stage_of(db, id, notice, viewer.this_week),
    week: notice.status.week(),
    is_optional: notice.status is :optional(_),
    is_urgent: notice.status is :granted(_),
    is_staggered: notice.status is :staggered(_),
    asked: duties.size - later,
    later,
    acknowledged: duties.count(((_, duty)) => duty.acknowledged_at is not none),
  }
}

// Someone's own week for a staggered notice, until it comes.
fn week_to_come(notice: Notice, duty: Duty, this_week: Week) -> Week? {
  if notice.status is :staggered(_) and duty.is_to_come(this_week) { duty.week } else { none }
}

pub data Receipt {
  key id: Text,
  name: Text,
  acknowledged_at: Moment?,
  week_to_come: Week?,
  reminded_on: time.Date?,  // by the temple's clock, which may not be the reader's
}

pub Receipt is fields.Fields

// `answered_by` is none until the coordinator has answered.
pub data Exchange { reason: Text, answered_by: Text?, note: Text }

pub data NoticePage {
  summary: Summary,
  body: Text,
  this_week: Week,
  exchange: Exchange?,
  receipts: List<Receipt>,
  not_asked: List<Text>,  // Those who joined one of its teams too late, or with no room for it.
  may_manage: Bool,
}

export query one(user: User, db: State, now: Now, id: Text) -> NoticePage {
  viewer = access.viewer(db, user, now)
  notice = access.notice_to_follow(db, viewer, id)
  NoticePage {
    summary: summary(db, viewer, id) else fail calls.not_found(),
    body: access.words(db, viewer, id, notice)?.body else fail calls.not_found(),
    this_week: viewer.this_week,
    exchange: access.appeal(db, viewer, notice).map(appeal => Exchange {
      reason: appeal.reason,
      answered_by: appeal.answer.map(answer => account.name_of(db, answer.coordinator_id)),
      note: appeal.answer?.note else "",
    }),
    receipts: receipts(db, viewer, id, notice),
    not_asked: not_asked(db, viewer, id, notice),
    may_manage: access.may_manage(db, viewer, notice),
  }
}

// Those who still have to acknowledge it come first, and then those who will be asked, soonest
// first.
fn receipts(db: State, viewer: Viewer, id: Str, notice: Notice) -> List<Receipt> {
  zone = db.calendar.zone()
  access.duties_to_follow(db, viewer, id, notice)
    .map(((person_id, duty)) => Receipt {
      id: person_id,
      name: account.name_of(db, person_id),
      acknowledged_at: duty.acknowledged_at,
      week_to_come: week_to_come(notice, duty, viewer.this_week),
      reminded_on: db.reminders.get((id, person_id)).map(it => zone.to_local(it.at).date),
    })
    .sorted_by(
      receipt => (
        receipt.acknowledged_at is not none,
        receipt.week_to_come else 0,
        receipt.name.lower_ascii(),
      )
    )
}

fn not_asked(db: State, viewer: Viewer, id: Str, notice: Notice) -> List<Text> {
  if notice.status is not (:required(_) | :granted(_) | :staggered(_)) { return [] }

  // Those whom the withdrawal let off would be taken for latecomers.
  if notice.status is :staggered(_) and notice.is_withdrawn { return [] }
  room.audience(db, access.teams_to_follow(db, viewer, notice), notice.author_id)
    .filter(person_id => not db.duties.has((id, person_id)))
    .map(person_id => account.name_of(db, person_id))
    .sorted()
}
