// The one place where people are given duties, or let off them.
import ../share/limit { weekly_limit }
import ../share/weeks { Week }
import ./notice { Duty, DutyKey, Notice }
import ./room
import ./state { State }

// Asks each of `people` to acknowledge a notice. It returns false as soon as it comes to someone
// who is full, and the caller then has to fail, so that the notice goes to everyone or to nobody.
pub fn give_to_all(edit db: State, notice_id: Str, people: [Text], week: Week) -> Bool {
  proved require people.all_distinct(person_id => person_id)
  claim stays_within_limit(old db, db) and only_gives(old db, db, notice_id, people, week)
  claim if result {
    every person_id in people { db.duties.has((notice_id, person_id)) }
  }

  claim if not result {
    any person_id in people { (old db).duty_count(person_id, week) >= 3 }
  }

  for done, person_id in people {
    invariant stays_within_limit(old db, db) and only_gives(old db, db, notice_id, people, week)
    invariant every later in people[done..] {
      db.duty_count(later, week) == (old db).duty_count(later, week)
    }

    invariant every earlier in people[..done] { db.duties.has((notice_id, earlier)) }

    if not give_if_room(edit db, notice_id, person_id, week) { return false }
  }

  true
}

fn give_if_room(edit db: State, notice_id: Str, person_id: Str, week: Week) -> Bool {
  if db.load(person_id, week) >= weekly_limit { return false }
  db.duties.insert((notice_id, person_id), Duty { week })
  true
}

// Gives each of `people` their own week for a staggered notice that goes out in `first`. It returns
// those who have none, and if there are any, the caller has to fail.
pub fn stagger(
  edit db: State,
  notice_id: Str,
  people: [Text],
  first: Week,
  this_week: Week,
) -> List<Text> {
  proved require people.all_distinct(person_id => person_id)
  claim stays_within_limit(old db, db)
    and only_staggers(old db, db, notice_id, people, first, this_week)
  claim if result.is_empty() {
    every person_id in people { db.duties.has((notice_id, person_id)) }
  }

  claim every person_id in result {
    people.has(person_id) and has_no_week(old db, person_id, first, this_week)
  }

  var weekless = List<Text>()
  for done, person_id in people {
    invariant stays_within_limit(old db, db)
      and only_staggers(old db, db, notice_id, people, first, this_week)
    invariant no_count_falls(old db, db)
    invariant every later in people[done..] {
      every week: Week {
        db.duty_count(later, week) == (old db).duty_count(later, week)
      }
    }

    invariant if weekless.is_empty() {
      every earlier in people[..done] { db.duties.has((notice_id, earlier)) }
    }

    invariant every earlier in weekless {
      people.has(earlier) and has_no_week(old db, earlier, first, this_week)
    }

    if not give_own_week(edit db, notice_id, person_id, first, this_week) {
      weekless.push(person_id)
    }
  }

  weekless
}

fn give_own_week(
  edit db: State,
  notice_id: Str,
  person_id: Str,
  first: Week,
  this_week: Week,
) -> Bool {
  spec key = (notice_id, person_id)
  claim stays_within_limit(old db, db) and no_count_falls(old db, db)
  claim every other: DutyKey {
    other == key or db.duties.row(other) == (old db).duties.row(other)
  }

  claim every other: Text, any_week: Week {
    other == person_id or db.duty_count(other, any_week) == (old db).duty_count(other, any_week)
  }

  claim if result {
    (old db).duties.row(key) is none and has_own_week(db, key, first, this_week)
  } else {
    db.duties.row(key) == (old db).duties.row(key)
      and has_no_week(old db, person_id, first, this_week)
  }

  week = room.own_week(db, person_id, first, this_week) else return false
  give_if_room(edit db, notice_id, person_id, week)
}

// For an exception. `State.rules` refuses this unless the coordinator is granting one.
pub fn give_regardless(edit db: State, notice_id: Str, people: [Text], week: Week) {
  claim only_gives(old db, db, notice_id, people, week)
  claim every person_id in people { db.duties.has((notice_id, person_id)) }

  for done, person_id in people {
    invariant only_gives(old db, db, notice_id, people, week)
    invariant every earlier in people[..done] { db.duties.has((notice_id, earlier)) }

    db.duties.insert((notice_id, person_id), Duty { week })
  }
}

// Gives everyone their room back, unless their week for the notice has come.
pub fn release_all(edit db: State, notice_id: Str, this_week: Week) {
  claim only_releases(old db, db, this_week)
  claim every key: DutyKey {
    if key.0 == notice_id {
      not has_duty_to_come(db, key, this_week)
    } else {
      db.duties.row(key) == (old db).duties.row(key)
    }
  }

  keys = db.duties.all().under(notice_id).keys()
  for done, key in keys {
    invariant only_releases(old db, db, this_week)
    invariant every earlier in keys[..done] { not has_duty_to_come(db, earlier, this_week) }
    invariant every other: DutyKey {
      other.0 == notice_id or db.duties.row(other) == (old db).duties.row(other)
    }

    release(edit db, key, this_week)
  }
}

fn release(edit db: State, key: DutyKey, this_week: Week) {
  duty = db.duties.get(key) else return
  if duty.is_to_come(this_week) { db.duties.remove(key) }
}

// Gives a team's newcomer its scheduled notices. One that they have no room for is just theirs to
// read. The staggered ones come last, since they can take a later week.
pub fn catch_up(edit db: State, team_id: Str, person_id: Str, this_week: Week) {
  proved require db.serves_on(team_id, person_id)
  claim stays_within_limit(old db, db) and only_gives_scheduled(old db, db, this_week)
  claim no_count_falls(old db, db)
  claim every id: Text { not db.is_owed(id, team_id, person_id, this_week) }

  scheduled = db.scheduled_notices(this_week).sorted_by(((_, notice)) => turn_of(notice))
  for done, (id, notice) in scheduled {
    invariant stays_within_limit(old db, db) and only_gives_scheduled(old db, db, this_week)
    invariant no_count_falls(old db, db)
    invariant every earlier in scheduled[..done] {
      not db.is_owed(earlier.0, team_id, person_id, this_week)
    }

    if notice.team_ids.has(team_id) {
      give_if_owed(edit db, id, notice, team_id, person_id, this_week)
    }
  }
}

fn give_if_owed(
  edit db: State,
  id: Str,
  notice: Notice,
  team_id: Str,
  person_id: Str,
  this_week: Week,
) {
  proved require identical(db.notices.row(id), some(notice))
    and notice.status.week() is some(week)
    and week > this_week
  proved require notice.team_ids.has(team_id) and db.serves_on(team_id, person_id)
  claim stays_within_limit(old db, db) and no_count_falls(old db, db)
  claim only_gives_scheduled(old db, db, this_week)
  claim not db.is_owed(id, team_id, person_id, this_week)

  if notice.author_id == person_id or db.duties.has((id, person_id)) { return }
  match notice.status {
    :required(week) => _ = give_if_room(edit db, id, person_id, week)
    :staggered(first) if not notice.is_withdrawn =>
      _ = give_own_week(edit db, id, person_id, first, this_week)
    else => {}
  }
}

// The other kinds all tie, and so stay in the order that they were in.
fn turn_of(notice: Notice) -> (Week, Moment) {
  if notice.status is :staggered(first) { (first, notice.posted_at) } else { (0, Moment.epoch()) }
}

// Lets someone who has left a team off the notices that they're still to be asked for, unless those
// are also for another of their teams.
pub fn let_off(edit db: State, person_id: Str, this_week: Week) {
  claim only_lets_off(old db, db, this_week)
  claim every id: Text { db.is_let_off_from(id, person_id, this_week) }

  keys = db.duties.all_with_key(it => it.unanswered, person_id).keys()
  for done, key in keys {
    invariant only_lets_off(old db, db, this_week)
    invariant every earlier in keys[..done] { db.is_let_off_from(earlier.0, person_id, this_week) }

    notice = db.notices.get(key.0) else continue
    if not db.serves_on_any(notice.team_ids, person_id) { release(edit db, key, this_week) }
  }
}

// ## For the proofs

// Whether a change has left everyone with no more than three, or no more than they had, and has
// given nothing new to anyone who is past three.
pub spec fn stays_within_limit(before: State, after: State) -> Bool {
  nobody_went_past = every person_id: Text, week: Week {
    after.duty_count(person_id, week) <= max(3, before.duty_count(person_id, week))
  }

  new_ones_fit = every key: DutyKey {
    if after.duties.row(key) is some(duty) and before.duties.row(key)?.week != duty.week {
      after.duty_count(key.1, duty.week) <= 3
    }
  }

  nobody_went_past and new_ones_fit
}

spec fn no_count_falls(before: State, after: State) -> Bool {
  every person_id: Text, week: Week {
    after.duty_count(person_id, week) >= before.duty_count(person_id, week)
  }
}

// Whether a change has done nothing to the duties but add some for this notice, people and week.
spec fn only_gives(
  before: State,
  after: State,
  notice_id: Str,
  people: [Text],
  week: Week,
) -> Bool {
  every key: DutyKey {
    after.duties.row(key) == before.duties.row(key)
      or (key.0 == notice_id
        and people.has(key.1)
        and before.duties.row(key) is none
        and after.duties.row(key) == Duty { week })
  }
}

// Whether a change has done nothing to the duties but give these people their own week for a
// notice.
spec fn only_staggers(
  before: State,
  after: State,
  notice_id: Str,
  people: [Text],
  first: Week,
  this_week: Week,
) -> Bool {
  every key: DutyKey {
    after.duties.row(key) == before.duties.row(key)
      or (key.0 == notice_id
        and people.has(key.1)
        and before.duties.row(key) is none
        and has_own_week(after, key, first, this_week))
  }
}

spec fn has_own_week(db: State, key: DutyKey, first: Week, this_week: Week) -> Bool {
  db.duties.row(key) is some(duty)
    and duty.acknowledged_at is none
    and first <= duty.week <= this_week + 26
    and db.is_full_between(key.1, first, duty.week)
}

pub spec fn has_no_week(db: State, person_id: Str, first: Week, this_week: Week) -> Bool {
  db.is_full_between(person_id, first, room.last_week_to_schedule(this_week) + 1)
}

// Whether a change has done nothing to the duties but give scheduled notices to their teams.
pub spec fn only_gives_scheduled(before: State, after: State, this_week: Week) -> Bool {
  every key: DutyKey {
    after.duties.row(key) == before.duties.row(key)
      or (before.duties.row(key) is none
        and after.asks(key.0, key.1)
        and match before.notices.row(key.0)?.status {
          some(:required(week)) => week > this_week and after.duties.row(key) == Duty { week }
          some(:staggered(first)) =>
            first > this_week and has_own_week(after, key, first, this_week)
          else => false
        })
  }
}

// Whether there's such a duty, and its week hasn't come. A staggered notice may have gone out.
spec fn has_duty_to_come(db: State, key: DutyKey, this_week: Week) -> Bool {
  db.duties.row(key) is some(duty) and duty.week > this_week and duty.acknowledged_at is none
}

// Whether a change has done nothing to the duties but remove some whose week hadn't come.
pub spec fn only_releases(before: State, after: State, this_week: Week) -> Bool {
  every key: DutyKey {
    after.duties.row(key) == before.duties.row(key)
      or (after.duties.row(key) is none and has_duty_to_come(before, key, this_week))
  }
}

// The same, and each of those was for someone who is no longer on any of its notice's teams.
pub spec fn only_lets_off(before: State, after: State, this_week: Week) -> Bool {
  only_releases(before, after, this_week) and every key: DutyKey {
    after.duties.row(key) == before.duties.row(key) or not after.asks(key.0, key.1)
  }
}
