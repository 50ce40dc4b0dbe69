// Who may see and do what. Queries and mutations ask these functions, and don't test the caller
// themselves.
import calls
import server/backend { Tx, User }
import ../share/weeks { Week }
import ./notice { TeamIds }
import ./roles
import ./state { State, Team }

// Who is asking, and when. Only this module can make one, so an export can't ask as someone else.
pub check Viewer {
  pub readonly id: Text,
  pub readonly is_coordinator: Bool,
  pub readonly this_week: Week,
}

// The viewer of a query.
pub fn viewer(db: State, user: User, now: Moment) -> Viewer {
  viewer_with(db, user.id, user.role, now)
}

// The viewer of a mutation. It's made from the same facts that `State.rules` judges by.
pub fn actor(db: State, tx: Tx) -> Viewer { viewer_with(db, tx.user_id, tx.role, tx.now) }

fn viewer_with(db: State, id: Str, rank: Int, now: Moment) -> Viewer {
  Viewer { id, is_coordinator: roles.is_coordinator(rank), this_week: db.calendar.week_at(now) }
}

// `action` finishes the sentence "Only the coordinator can".
pub fn Viewer.check_coordinator(self, action: Str) {
  if not @is_coordinator { fail calls.forbidden("Only the coordinator can {action}.") }
}

// ## Teams

// Anyone may see a team's name and purpose.
pub fn open_team(db: State, team_id: Str) -> Team {
  db.teams.get(team_id) else fail calls.not_found("That team has been closed.")
}

// Whether the viewer may write to a team, and change who is on it.
pub fn may_run(db: State, viewer: Viewer, team_id: Str) -> Bool {
  viewer.is_coordinator or db.leads(team_id, viewer.id)
}

pub fn may_see_roster(db: State, viewer: Viewer, team_id: Str) -> Bool {
  viewer.is_coordinator or db.serves_on(team_id, viewer.id)
}

pub fn join_requests(db: State, viewer: Viewer, team_id: Str) -> List<Text> {
  if may_run(db, viewer, team_id) { db.asking_to_join(team_id) } else { [] }
}

pub fn team_to_run(db: State, viewer: Viewer, team_id: Str) -> Team {
  team = open_team(db, team_id)
  if not may_run(db, viewer, team_id) {
    fail calls.forbidden("Only this team's leaders and the coordinator can do that.")
  }

  team
}

pub fn team_to_visit(db: State, viewer: Viewer, team_id: Str) -> Team {
  team = open_team(db, team_id)
  if not may_see_roster(db, viewer, team_id) { fail calls.forbidden("You aren't on this team.") }
  team
}

// Returns the teams without repeats, if the viewer may write to every one of them.
pub fn teams_to_write_to(db: State, viewer: Viewer, asked_for: [Text]) -> TeamIds {
  team_ids = TeamIds.of(Set.of(asked_for).keys()) else fail calls.invalid("Choose a team.")
  for team_id in team_ids { _ = open_team(db, team_id) }
  if not viewer.is_coordinator and not db.leads_all(team_ids, viewer.id) {
    fail calls.forbidden("You can only post to teams that you lead.")
  }

  team_ids
}

pub fn not_a_leader() -> calls.CallError {
  calls.forbidden("Notices are posted by a team's leaders, and you don't have a team to post to.")
}
