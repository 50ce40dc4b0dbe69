// Who a notice is for, and who has room for it. This is the one place that gives out duties.
import ../share/limit { weekly_limit, weeks_ahead }
import ../share/weeks { Week }
import ./notice { Duty, DutyKey }
import ./state { State }

// Everyone on any of these teams. An author doesn't have to acknowledge their own notice.
pub fn audience(db: State, team_ids: [Text], author_id: Str) -> List<Text> {
  var people = Set<Text>()
  for team_id in team_ids {
    for person_id in db.people_on(team_id) {
      if person_id != author_id { people.add(person_id) }
    }
  }

  people.keys()
}

// How many required notices someone has in a week, besides this one. A notice that's being changed
// mustn't be in its own way.
pub fn load_besides(db: State, notice_id: Str, person_id: Str, week: Week) -> Int {
  load = db.load(person_id, week)
  if db.duties.get((notice_id, person_id))?.week == week { load - 1 } else { load }
}

// Those of `people` who have no room for this notice in that week.
pub fn full_in(db: State, notice_id: Str, people: [Text], week: Week) -> List<Text> {
  people.filter(person_id => load_besides(db, notice_id, person_id, week) >= weekly_limit)
}

// Returns none if somebody is full in every week that a notice can be scheduled for.
pub fn first_week_with_room(db: State, notice_id: Str, people: [Text], this_week: Week) -> Week? {
  for week in this_week..=last_week_to_schedule(this_week) {
    if full_in(db, notice_id, people, week).is_empty() { return week }
  }

  none
}

pub fn last_week_to_schedule(this_week: Week) -> Week {
  Week.of(this_week + weeks_ahead) else this_week
}

// Asks someone to acknowledge a notice, and returns true, unless their week is full.
pub fn give_if_room(edit db: State, notice_id: Str, person_id: Str, week: Week) -> Bool {
  if db.load(person_id, week) >= weekly_limit { return false }
  db.duties.insert((notice_id, person_id), Duty { week })
  true
}

// For an exception. `State.rules` refuses this unless the coordinator has granted one.
pub fn give_regardless(edit db: State, notice_id: Str, person_id: Str, week: Week) {
  db.duties.insert((notice_id, person_id), Duty { week })
}

// Gives someone their room back, unless the notice has gone out to them.
pub fn release(edit db: State, key: DutyKey, this_week: Week) {
  if db.duties.get(key) is some(duty) and duty.week > this_week { db.duties.remove(key) }
}

// Brings someone's scheduled notices into line with their teams, after they join or leave one.
// Joining never takes them past the limit: a notice that they have no room for is just theirs to
// read.
pub fn follow_teams(edit db: State, person_id: Str, this_week: Week) {
  scheduled = db.notices.all_by(it => it.week).after(this_week).to_list()
  for (id, notice) in scheduled {
    if not db.serves_on_any(notice.team_ids, person_id) {
      release(edit db, (id, person_id), this_week)
    }
  }

  for (id, notice) in scheduled {
    :required(week) = notice.status else continue
    is_owed = notice.author_id != person_id and db.serves_on_any(notice.team_ids, person_id)
    if is_owed and week > this_week and not db.duties.has((id, person_id)) {
      _ = give_if_room(edit db, id, person_id, week)
    }
  }
}
