// The temple's teams, which the coordinator sets up.
import calls
import unicode
import server/backend { Now, Tx, User }
import ./access
import ./account
import ./state { State, Team }

pub type TeamDetails = state.TeamDetails

pub data TeamCard { key id: Text, details: TeamDetails }
pub data TeamList { teams: List<TeamCard>, may_add: Bool }

// Lists the teams by name.
export query list(user: User, db: State, now: Now) -> TeamList {
  teams = db.teams
    .all_by(it => it.name)
    .map(row => { TeamCard { id: row.key(), details: row.value().details } })

  TeamList { teams, may_add: access.viewer(db, user, now).is_coordinator }
}

pub data Member { key id: Text, name: Text, is_leader: Bool }

// `asking` is empty unless the viewer may run the team.
pub data TeamPage {
  id: Text,
  details: TeamDetails,
  members: List<Member>,
  asking: List<Member>,
  may_run: Bool,
}

export query one(user: User, db: State, now: Now, id: Text) -> TeamPage {
  viewer = access.viewer(db, user, now)
  team = access.team_to_visit(db, viewer, id)
  may_run = access.may_run(db, viewer, id)
  TeamPage {
    id,
    details: team.details,
    members: db.people_on(id).map(person_id => member(db, id, person_id)),
    asking: if may_run {
      db.asking_to_join(id).map(person_id => member(db, id, person_id))
    } else {
      []
    },
    may_run,
  }
}

fn member(db: State, team_id: Str, id: Str) -> Member {
  Member { id, name: account.name_of(db, id), is_leader: db.leads(team_id, id) }
}

// Returns the new team's id.
export mutation add(edit db: State, edit tx: Tx, details: TeamDetails) -> Text {
  access.actor(db, tx).check_coordinator("add a team")
  id = tx.new_id()
  check_name_is_free(db, id, details.name)
  db.teams.insert(id, Team { details })
  id
}

fn check_name_is_free(db: State, team_id: Str, name: Str) {
  if db.teams.find(it => it.name, unicode.name_key(name)) is some((id, _)) and id != team_id {
    fail calls.invalid("There's already a team with that name.", field: "name")
  }
}
