// Who ought to have a duty for which notice, and who may be reminded of it. rules.stet judges every
// change by these, so the code that gives out duties or reminders mustn't call them, or one slip
// would be on both sides.
part of state

// Whether a notice is required, and this person is on one of its teams and didn't write it. A
// staggered one asks nobody more once it's withdrawn.
pub fn State.asks(self, notice_id: Str, person_id: Str) -> Bool {
  @notices.get(notice_id) is some(notice)
    and notice.status is :required(_) | :granted(_) | :staggered(_)
    and not (notice.status is :staggered(_) and notice.is_withdrawn)
    and notice.author_id != person_id
    and @serves_on_any(notice.team_ids, person_id)
}

// Whether everyone whom a notice asks has a duty for it, and nobody else has.
fn State.is_given_to_just_its_teams(self, notice_id: Str) -> Bool {
  claim result == every person_id: Text {
    @duties.has((notice_id, person_id)) == @asks(notice_id, person_id)
  }

  given = @duties.all().under(notice_id).keys()
  team_ids: List<Text> = @notices.get(notice_id)?.team_ids else []
  people = team_ids.flat_map(team_id => @people_on(team_id))
  given.all(key => @asks(notice_id, key.1))
    and people.all(id => @duties.has((notice_id, id)) or not @asks(notice_id, id))
}

fn State.gives_own_weeks(self, notice_id: Str, this_week: Week) -> Bool {
  claim result == every key: DutyKey { key.0 != notice_id or @is_first_with_room(key, this_week) }

  @duties.all().under(notice_id).keys().all(key => @is_in_own_week(key, this_week))
}

// False if someone has been given a staggered notice for a week that isn't their first with room,
// or is too far ahead.
fn State.is_in_own_week(self, key: DutyKey, this_week: Week) -> Bool {
  claim result == @is_first_with_room(key, this_week)

  duty = @duties.get(key) else return true
  some(:staggered(first)) = @notices.get(key.0)?.status else return true
  duty.week <= this_week + weeks_ahead and @stays_full(key.1, first, duty.week)
}

pub spec fn State.is_first_with_room(self, key: DutyKey, this_week: Week) -> Bool {
  if @duties.row(key) is some(duty) and @notices.row(key.0)?.status is some(:staggered(first)) {
    duty.week <= this_week + 26 and @is_full_between(key.1, first, duty.week)
  }
}

fn State.stays_full(self, person_id: Str, first: Week, end: Int) -> Bool {
  claim result == @is_full_between(person_id, first, end)

  for number in first..end {
    invariant @is_full_between(person_id, first, number)

    if Week.of(number) is some(week) and @load(person_id, week) < weekly_limit { return false }
  }

  true
}

// Whether someone is full in every week from `first`, and before `end`.
pub spec fn State.is_full_between(self, person_id: Str, first: Int, end: Int) -> Bool {
  every week: Week {
    if first <= week < end { @duty_count(person_id, week) >= 3 }
  }
}

fn State.is_let_off(self, person_id: Str, this_week: Week) -> Bool {
  claim result == every id: Text { @is_let_off_from(id, person_id, this_week) }

  keys = @duties.all_with_key(it => it.unanswered, person_id).keys()
  keys.all(key => @is_let_off_from(key.0, person_id, this_week))
}

// False if someone is to be asked for a notice in a later week, and is on none of its teams.
pub fn State.is_let_off_from(self, notice_id: Str, person_id: Str, this_week: Week) -> Bool {
  duty = @duties.get((notice_id, person_id)) else return true
  notice = @notices.get(notice_id) else return true
  duty.week <= this_week
    or duty.acknowledged_at is not none
    or @serves_on_any(notice.team_ids, person_id)
}

fn State.is_caught_up(self, team_id: Str, person_id: Str, this_week: Week) -> Bool {
  claim result == every id: Text { not @is_owed(id, team_id, person_id, this_week) }

  @scheduled_notices(this_week).all(((id, notice)) => {
    is_theirs = notice.team_ids.has(team_id) and notice.author_id != person_id
    not is_theirs or @duties.has((id, person_id)) or match notice.status {
      :required(week) => @load(person_id, week) >= weekly_limit
      :staggered(first) =>
        notice.is_withdrawn or @stays_full(person_id, first, last_week_to_schedule(this_week) + 1)
      else => true
    }
  })
}

// Whether someone hasn't been given this team's scheduled notice, though they have room for it.
pub spec fn State.is_owed(
  self,
  notice_id: Str,
  team_id: Str,
  person_id: Str,
  this_week: Week,
) -> Bool {
  @notices.row(notice_id) is some(notice)
    and notice.team_ids.has(team_id)
    and notice.author_id != person_id
    and @duties.row((notice_id, person_id)) is none
    and match notice.status {
      :required(week) => week > this_week and @duty_count(person_id, week) < 3
      :staggered(first) => first > this_week
        and not notice.is_withdrawn
        and not @is_full_between(person_id, first, last_week_to_schedule(this_week) + 1)
      else => false
    }
}

// Whether someone has been asked to acknowledge a notice, and still has to.
pub fn State.is_waiting_on(self, key: DutyKey, this_week: Week) -> Bool {
  @duties.get(key) is some(duty)
    and duty.week <= this_week
    and duty.acknowledged_at is none
    and @notices.get(key.0)?.is_withdrawn == false
}

// Whether a leader leads all of a notice's teams, or one of them that this person is on.
pub fn State.is_on_list_of(self, leader_id: Str, key: DutyKey) -> Bool {
  notice = @notices.get(key.0) else return false
  @leads_all(notice.team_ids, leader_id)
    or notice.team_ids.any(team_id => @leads(team_id, leader_id) and @serves_on(team_id, key.1))
}
