// Who a notice is for, and who has room for it.
import ../share/limit { weekly_limit, weeks_ahead }
import ../share/weeks { Week }
import ./state { State }

// Everyone on any of these teams. An author doesn't have to acknowledge their own notice.
pub fn audience(db: State, team_ids: [Text], author_id: Str) -> List<Text> {
  claim every person_id in result {
    person_id != author_id and db.serves_on_any(team_ids, person_id)
  }

  claim every person_id: Text {
    if person_id != author_id and db.serves_on_any(team_ids, person_id) { result.has(person_id) }
  }

  claim result.all_distinct(person_id => person_id)

  people = Set.of(team_ids.flat_map(team_id => db.people_on(team_id))).keys()
  people.filter(person_id => person_id != author_id)
}

// How many required notices someone has in a week, besides this one. A notice that's being changed
// mustn't be in its own way. Here and below, `notice_id` is none for one that's still to be posted.
pub fn load_besides(db: State, notice_id: Str?, person_id: Str, week: Week) -> Int {
  claim is_count_of(result, other_duties(db, notice_id, person_id, week))

  load = db.load(person_id, week)
  id = notice_id else return load
  if db.duties.get((id, person_id))?.week == week { load - 1 } else { load }
}

// Those of `people` who have no room for this notice in that week.
pub fn full_in(db: State, notice_id: Str?, people: [Text], week: Week) -> List<Text> {
  claim every person_id: Text {
    result.has(person_id)
      == (people.has(person_id) and other_duties(db, notice_id, person_id, week) >= 3)
  }

  people.filter(person_id => load_besides(db, notice_id, person_id, week) >= weekly_limit)
}

// Returns none if somebody is full in every week that a notice can be scheduled for.
pub fn first_week_with_room(db: State, notice_id: Str?, people: [Text], this_week: Week) -> Week? {
  // Everyone has room in the week that's offered, and somebody has none in each week before it.
  claim if result is some(week) {
    this_week <= week <= min(this_week + 26, last_week_to_schedule(this_week))
      and has_room_for_all(db, notice_id, people, week)
  }

  claim every week: Week {
    if this_week <= week <= last_week_to_schedule(this_week)
        and has_room_for_all(db, notice_id, people, week) {
      result is some(first) and first <= week
    }
  }

  for week in this_week..=last_week_to_schedule(this_week) {
    if full_in(db, notice_id, people, week).is_empty() { return week }
  }

  none
}

// Someone's own week for a staggered notice that goes out in `first`. Returns none if they're full
// from then on, as far ahead as a notice can be scheduled.
pub fn own_week(db: State, person_id: Str, first: Week, this_week: Week) -> Week? {
  claim if result is some(week) {
    first <= week <= min(this_week + 26, last_week_to_schedule(this_week))
      and db.duty_count(person_id, week) < 3
      and db.is_full_between(person_id, first, week)
  } else {
    db.is_full_between(person_id, first, last_week_to_schedule(this_week) + 1)
  }

  for week in first..=last_week_to_schedule(this_week) {
    invariant db.is_full_between(person_id, first, week)

    if db.load(person_id, week) < weekly_limit { return week }
  }

  none
}

pub spec fn has_room_for_all(db: State, notice_id: Str?, people: [Text], week: Week) -> Bool {
  every person_id in people { other_duties(db, notice_id, person_id, week) < 3 }
}

pub fn last_week_to_schedule(this_week: Week) -> Week {
  claim if this_week < 399_000 { result == this_week + 26 }  // That's until the year 9616.

  Week.of(this_week + weeks_ahead) else this_week
}

// Counts the saved duties themselves. `load_counts_every_duty` shows which rows these are.
pub spec fn other_duties(db: State, notice_id: Str?, person_id: Str, week: Week) -> Int {
  counted = db.duties.rows_with(it => it.load, (person_id, week))
  if notice_id is some(id) { counted.without((id, person_id)).size() } else { counted.size() }
}

// The store stops counting at 2^50, so a count is only known to be exact below that.
pub spec fn is_count_of(shown: Int, actual: Int) -> Bool {
  min(shown, 1 << 49) == min(actual, 1 << 49)
}
