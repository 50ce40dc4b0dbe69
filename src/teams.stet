// The temple's teams, which the coordinator sets up.
import calls
import fields
import unicode
import server/backend { Now, Tx, User }
import ./access
import ./access { Viewer }
import ./account
import ./state { State, Team }

pub type TeamDetails = state.TeamDetails

pub type Standing = state.Standing

pub data RosterSummary { size: Int, leaders: List<Text>, asking: Int }

// `roster` is none for a team that the viewer isn't on.
pub data TeamCard {
  key id: Text,
  details: TeamDetails,
  my_standing: Standing?,
  roster: RosterSummary?,
}

pub data TeamList { teams: List<TeamCard>, may_add: Bool }

// Lists the teams by name.
export query list(user: User, db: State, now: Now) -> TeamList {
  viewer = access.viewer(db, user, now)
  teams = db.teams.all_by(it => it.name).to_list().map(((id, team)) => TeamCard {
    id,
    details: team.details,
    my_standing: db.places.get((id, viewer.id)),
    roster: summary(db, viewer, id),
  })

  TeamList { teams, may_add: viewer.is_coordinator }
}

fn summary(db: State, viewer: Viewer, team_id: Str) -> RosterSummary? {
  if not access.may_see_roster(db, viewer, team_id) { return none }
  people = db.people_on(team_id)
  RosterSummary {
    size: people.size,
    leaders: people.filter(id => db.leads(team_id, id)).map(id => account.name_of(db, id)),
    asking: access.join_requests(db, viewer, team_id).size,
  }
}

pub data Member { key id: Text, name: Text, is_leader: Bool, is_me: Bool }

pub Member is fields.Fields

pub data TeamPage {
  id: Text,
  details: TeamDetails,
  members: List<Member>,
  asking: List<Member>,
  may_run: Bool,
  may_set_up: Bool,
}

export query one(user: User, db: State, now: Now, id: Text) -> TeamPage {
  viewer = access.viewer(db, user, now)
  TeamPage {
    id,
    details: access.team_to_visit(db, viewer, id).details,
    members: db.people_on(id).map(person_id => member(db, viewer, id, person_id)),
    asking: access.join_requests(db, viewer, id)
      .map(person_id => member(db, viewer, id, person_id)),
    may_run: access.may_run(db, viewer, id),
    may_set_up: viewer.is_coordinator,
  }
}

fn member(db: State, viewer: Viewer, team_id: Str, id: Str) -> Member {
  Member {
    id,
    name: account.name_of(db, id),
    is_leader: db.leads(team_id, id),
    is_me: id == viewer.id,
  }
}

// Returns the new team's id.
export mutation add(edit db: State, edit tx: Tx, details: TeamDetails) -> Text {
  access.actor(db, tx).check_coordinator("add a team")
  id = tx.new_id()
  check_name_is_free(db, id, details.name)
  db.teams.insert(id, Team { details })
  id
}

fn check_name_is_free(db: State, team_id: Str, name: Str) {
  if db.teams.find(it => it.name, unicode.name_key(name)) is some((id, _)) and id != team_id {
    fail calls.invalid("There's already a team with that name.", field: "name")
  }
}
