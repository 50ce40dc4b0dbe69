// The temple's teams, which the coordinator sets up.
import calls
import unicode
import server/backend { Now, Tx, User }
import ./access
import ./state { State, Team }

pub type TeamDetails = state.TeamDetails

pub data TeamCard { key id: Text, details: TeamDetails }
pub data TeamList { teams: List<TeamCard>, may_add: Bool }

// Lists the teams by name.
export query list(user: User, db: State, now: Now) -> TeamList {
  teams = db.teams
    .all_by(it => it.name)
    .map(row => { TeamCard { id: row.key(), details: row.value().details } })

  TeamList { teams, may_add: access.viewer(db, user, now).is_coordinator }
}

// Returns the new team's id.
export mutation add(edit db: State, edit tx: Tx, details: TeamDetails) -> Text {
  access.actor(db, tx).check_coordinator("add a team")
  id = tx.new_id()
  check_name_is_free(db, id, details.name)
  db.teams.insert(id, Team { details })
  id
}

fn check_name_is_free(db: State, team_id: Str, name: Str) {
  if db.teams.find(it => it.name, unicode.name_key(name)) is some((id, _)) and id != team_id {
    fail calls.invalid("There's already a team with that name.", field: "name")
  }
}
