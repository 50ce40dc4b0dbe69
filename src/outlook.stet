// What a leader sees before posting: who is full in each week, and when everyone has room.
import calls
import server/backend { Now, User }
import ../share/weeks { Week }
import ./access
import ./account
import ./room
import ./state { State }

pub data TeamChoice { key id: Text, name: Text }
pub data Choices { teams: List<TeamChoice>, this_week: Week, is_coordinator: Bool }

// The teams that the viewer may write to, by name.
export query choices(user: User, db: State, now: Now) -> Choices {
  viewer = access.viewer(db, user, now)
  access.check_is_leader(db, viewer)
  teams = db.teams
    .all_by(it => it.name)
    .to_list()
    .filter(((id, _)) => access.may_run(db, viewer, id))
    .map(((id, team)) => TeamChoice { id, name: team.details.name })
  if teams.is_empty() { fail calls.invalid("There are no teams to post to yet.") }

  Choices { teams, this_week: viewer.this_week, is_coordinator: viewer.is_coordinator }
}

// This says how many notices someone has, and never what they are.
pub data FullPerson { key id: Text, name: Text, load: Int }
pub data WeekOutlook { key week: Week, full: List<FullPerson> }

pub data Outlook {
  people: Int,
  on_several_teams: Int,
  weeks: List<WeekOutlook>,
  first_with_room: Week?,
}

// `changing` is the id of the notice in the form, unless that's a new one.
export query for_teams(
  user: User,
  db: State,
  now: Now,
  team_ids: List<Text>,
  changing: Text?,
) -> Outlook {
  spec this_week = db.calendar.week_at(now)

  // Each week that can be scheduled is shown, with just the people who are full in it.
  claim if succeeds {
    result.weeks.size == room.last_week_to_schedule(this_week) - this_week + 1
      and every ahead, shown in result.weeks {
        shown.week == this_week + ahead
          and lists_the_full(
            shown.full,
            db,
            changing,
            shown.week,
            id => id != user.id and db.serves_on_any(team_ids, id),
          )
      }
  }

  // The week that's offered is the first of those in which nobody is.
  claim if succeeds and result.first_with_room is some(first) {
    result.weeks.get(first - this_week)?.full.is_empty() == true
  }

  claim if succeeds {
    every shown in result.weeks {
      if shown.full.is_empty() {
        result.first_with_room is some(first) and first <= shown.week
      }
    }
  }

  viewer = access.viewer(db, user, now)
  teams = access.teams_to_write_to(db, viewer, team_ids)
  people = room.audience(db, teams, viewer.id)
  if changing is some(id) { _ = access.notice_to_change(db, viewer, id) }
  prove every id: Text {
    people.has(id) == (id != user.id and db.serves_on_any(team_ids, id))
  }

  var weeks = List<WeekOutlook>()
  for week in viewer.this_week..=room.last_week_to_schedule(viewer.this_week) {
    invariant weeks.size == week - this_week
    invariant every ahead, shown in weeks {
      shown.week == this_week + ahead
        and lists_the_full(shown.full, db, changing, shown.week, id => people.has(id))
    }

    weeks.push(WeekOutlook { week, full: full_people(db, changing, people, week) })
  }

  prove every shown in weeks {
    shown.full.is_empty() == room.has_room_for_all(db, changing, people, shown.week)
  } by {
    prove if not shown.full.is_empty() { people.has(shown.full[0].id) }
  }

  Outlook {
    people: people.size,
    on_several_teams: people.count(id => teams.count(team_id => db.serves_on(team_id, id)) > 1),
    weeks,
    first_with_room: room.first_week_with_room(db, changing, people, viewer.this_week),
  }
}

// Lists them by name.
pub fn full_people(db: State, notice_id: Str?, people: [Text], week: Week) -> List<FullPerson> {
  claim lists_the_full(result, db, notice_id, week, id => people.has(id))

  room.full_in(db, notice_id, people, week)
    .map(id => FullPerson {
      id,
      name: account.name_of(db, id),
      load: room.load_besides(db, notice_id, id, week),
    })
    .sorted_by(person => person.name.lower_ascii())
}

// ## For the proofs

// Whether `full` has each person who is asked and has three notices besides this one, with their
// true count, and nobody else.
spec fn lists_the_full(
  full: [FullPerson],
  db: State,
  notice_id: Str?,
  week: Week,
  is_asked: fn(Text) -> Bool,
) -> Bool {
  all_are_full = every person in full {
    is_asked(person.id)
      and person.load >= 3
      and room.is_count_of(person.load, room.other_duties(db, notice_id, person.id, week))
  }

  none_missed = every id: Text {
    if is_asked(id) and room.other_duties(db, notice_id, id, week) >= 3 {
      any person in full { person.id == id }
    }
  }

  all_are_full and none_missed
}
