// What a leader sees before posting: who is full in each week, and when everyone has room.
import calls
import server/backend { Now, User }
import ../share/weeks { Week }
import ./access
import ./account
import ./room
import ./state { State }

pub data TeamChoice { key id: Text, name: Text }
pub data Choices { teams: List<TeamChoice>, this_week: Week, is_coordinator: Bool }

// The teams that the viewer may write to, by name.
export query choices(user: User, db: State, now: Now) -> Choices {
  viewer = access.viewer(db, user, now)
  access.check_is_leader(db, viewer)
  teams = db.teams
    .all_by(it => it.name)
    .to_list()
    .filter(((id, _)) => access.may_run(db, viewer, id))
    .map(((id, team)) => TeamChoice { id, name: team.details.name })
  if teams.is_empty() { fail calls.invalid("There are no teams to post to yet.") }

  Choices { teams, this_week: viewer.this_week, is_coordinator: viewer.is_coordinator }
}

// This says how many notices someone has, and never what they are.
pub data FullPerson { key id: Text, name: Text, load: Int }
pub data WeekOutlook { key week: Week, full: List<FullPerson> }

pub data Outlook {
  people: Int,
  on_several_teams: Int,
  weeks: List<WeekOutlook>,
  first_with_room: Week?,
}

// `changing` is the id of the notice in the form, unless that's a new one.
export query for_teams(
  user: User,
  db: State,
  now: Now,
  team_ids: List<Text>,
  changing: Text?,
) -> Outlook {
  viewer = access.viewer(db, user, now)
  teams = access.teams_to_write_to(db, viewer, team_ids)
  people = room.audience(db, teams, viewer.id)
  if changing is some(id) { _ = access.notice_to_change(db, viewer, id) }
  notice_id = changing else ""
  var weeks = List<WeekOutlook>()
  for week in viewer.this_week..=room.last_week_to_schedule(viewer.this_week) {
    weeks.push(WeekOutlook { week, full: full_people(db, notice_id, people, week) })
  }

  Outlook {
    people: people.size,
    on_several_teams: people.count(id => teams.count(team_id => db.serves_on(team_id, id)) > 1),
    weeks,
    first_with_room: room.first_week_with_room(db, notice_id, people, viewer.this_week),
  }
}

// Lists them by name.
pub fn full_people(db: State, notice_id: Str, people: [Text], week: Week) -> List<FullPerson> {
  room.full_in(db, notice_id, people, week)
    .map(id => FullPerson {
      id,
      name: account.name_of(db, id),
      load: room.load_besides(db, notice_id, id, week),
    })
    .sorted_by(person => person.name.lower_ascii())
}
