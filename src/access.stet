// Who may see and do what. Queries and mutations ask these functions, and don't test the caller
// themselves.
import calls
import server/backend { Tx, User }
import server/members { Members }
import server/private_rows
import ../share/weeks { Week }
import ./notice { Appeal, Duty, Notice, Words }
import ./roles
import ./state { State, Team }

// Who is asking, and when. Only this module can make one, so an export can't ask as someone else.
pub check Viewer {
  pub readonly id: Text,
  pub readonly is_coordinator: Bool,
  pub readonly this_week: Week,
}

// The viewer of a query.
pub fn viewer(db: State, user: User, now: Moment) -> Viewer {
  claim result.id == user.id and result.is_coordinator == roles.is_coordinator(user.role)
  claim result.this_week == db.calendar.week_at(now)

  viewer_with(db, user.id, user.role, now)
}

// The viewer of a mutation. It's made from the same facts that `State.rules` judges by.
pub fn actor(db: State, tx: Tx) -> Viewer {
  claim result.id == tx.user_id and result.is_coordinator == roles.is_coordinator(tx.role)
  claim result.this_week == db.calendar.week_at(tx.now)

  viewer_with(db, tx.user_id, tx.role, tx.now)
}

fn viewer_with(db: State, id: Str, rank: Int, now: Moment) -> Viewer {
  Viewer { id, is_coordinator: roles.is_coordinator(rank), this_week: db.calendar.week_at(now) }
}

// `action` finishes the sentence "Only the coordinator can".
pub fn Viewer.check_coordinator(self, action: Str) {
  if not @is_coordinator { fail calls.forbidden("Only the coordinator can {action}.") }
}

// ## Teams

// Anyone may see a team's name and purpose.
pub fn open_team(db: State, team_id: Str) -> Team {
  if db.teams.get(team_id) is some(team) and not team.is_closed { return team }
  fail calls.not_found("That team has been closed.")
}

// Whether the viewer may write to a team, answer those who ask to join it, and take people off it.
pub fn may_run(db: State, viewer: Viewer, team_id: Str) -> Bool {
  viewer.is_coordinator or db.leads(team_id, viewer.id)
}

// Whether the viewer may run any team at all.
pub fn is_leader(db: State, viewer: Viewer) -> Bool {
  viewer.is_coordinator or db.teams_of(viewer.id).any(team_id => db.leads(team_id, viewer.id))
}

pub fn check_is_leader(db: State, viewer: Viewer) {
  if not is_leader(db, viewer) { fail calls.forbidden("That's only for a team's leaders.") }
}

pub fn may_see_roster(db: State, viewer: Viewer, team_id: Str) -> Bool {
  viewer.is_coordinator or db.serves_on(team_id, viewer.id)
}

// How many required notices someone has in each of these weeks. That's only for their leaders.
pub fn loads(db: State, viewer: Viewer, team_id: Str, person_id: Str, weeks: [Week]) -> List<Int> {
  if not may_run(db, viewer, team_id) or not db.serves_on(team_id, person_id) { return [] }
  weeks.map(week => db.load(person_id, week))
}

pub fn join_requests(db: State, viewer: Viewer, team_id: Str) -> List<Text> {
  if may_run(db, viewer, team_id) { db.asking_to_join(team_id) } else { [] }
}

// Returns none if the viewer may not see this person's email address on this team's page.
pub fn address(
  db: State,
  accounts: Members,
  viewer: Viewer,
  team_id: Str,
  person_id: Str,
) -> Text? {
  if not may_run(db, viewer, team_id) or not db.is_asking(team_id, person_id) { return none }
  accounts.get(person_id)?.name
}

pub fn team_to_run(db: State, viewer: Viewer, team_id: Str) -> Team {
  team = open_team(db, team_id)
  if not may_run(db, viewer, team_id) {
    fail calls.forbidden("Only this team's leaders and the coordinator can do that.")
  }

  team
}

// A leader can only accept someone who is asking, since a team can use up its volunteers' weeks.
pub fn check_may_add(db: State, viewer: Viewer, team_id: Str, person_id: Str) {
  if not viewer.is_coordinator and not db.is_asking(team_id, person_id) {
    fail calls.invalid("They aren't asking to join this team.")
  }
}

pub fn team_to_visit(db: State, viewer: Viewer, team_id: Str) -> Team {
  team = open_team(db, team_id)
  if not may_see_roster(db, viewer, team_id) { fail calls.forbidden("You aren't on this team.") }
  team
}

// Returns the teams without repeats, if the viewer may write to every one of them.
pub fn teams_to_write_to(db: State, viewer: Viewer, asked_for: [Text]) -> List<Text> {
  claim if succeeds { viewer.is_coordinator or db.leads_all(result, viewer.id) }
  claim succeeds == every team_id in asked_for {
    db.teams.row(team_id)?.is_closed == false
      and (viewer.is_coordinator or db.leads(team_id, viewer.id))
  }

  claim if succeeds {
    every team_id: Text { result.has(team_id) == asked_for.has(team_id) }
  }

  team_ids = Set.of(asked_for).keys()
  for team_id in team_ids { _ = open_team(db, team_id) }
  if not viewer.is_coordinator and not db.leads_all(team_ids, viewer.id) {
    fail calls.forbidden("You can only post to teams that you lead.")
  }

  team_ids
}

// ## Notices

// Whether the viewer may change or withdraw a notice.
pub fn may_manage(db: State, viewer: Viewer, notice: Notice) -> Bool {
  viewer.is_coordinator or db.leads_all(notice.team_ids, viewer.id)
}

// The leader of just one of its teams can follow a notice too, once it has a week.
pub fn may_follow(db: State, viewer: Viewer, notice: Notice) -> Bool {
  may_manage(db, viewer, notice)
    or (notice.status.week() is not none
      and notice.team_ids.any(team_id => db.leads(team_id, viewer.id)))
}

// Someone who leaves a team keeps the notices that they were asked to acknowledge.
pub fn is_on_board(db: State, viewer: Viewer, id: Str, notice: Notice) -> Bool {
  notice.has_gone_out(viewer.this_week)
    and (db.duties.has((id, viewer.id)) or db.serves_on_any(notice.team_ids, viewer.id))
}

// Returns none if the viewer may not read this notice. There's no other way to its words.
pub fn words(db: State, viewer: Viewer, id: Str, notice: Notice) -> Words? {
  // Otherwise a caller could pass it under another's id, or with teams of its own choosing.
  proved require db.notices.row(id) == notice

  // Someone who has nothing to do with a notice can't read it.
  claim if result is not none and not viewer.is_coordinator {
    db.duties.has((id, viewer.id)) or db.serves_on_any(notice.team_ids, viewer.id)
  }

  // Only leaders can read it before it has gone out.
  claim if result is not none and not viewer.is_coordinator {
    notice.has_gone_out(viewer.this_week)
      or any team_id in notice.team_ids { db.leads(team_id, viewer.id) }
  }

  // A request that's waiting, or was declined, is only for those who could have made it.
  claim if result is not none
      and not viewer.is_coordinator
      and notice.status is :awaiting | :declined {
    db.leads_all(notice.team_ids, viewer.id)
  }

  if not may_follow(db, viewer, notice) and not is_on_board(db, viewer, id, notice) { return none }
  notice.words.read(private_rows.read_as(notice.words.owner))
}

// Returns none if the notice has no request for an exception, or the viewer may not read it.
pub fn appeal(db: State, viewer: Viewer, notice: Notice) -> Appeal? {
  proved require any id: Text { db.notices.row(id) == notice }
  claim if result is not none and not viewer.is_coordinator {
    every team_id in notice.team_ids { db.places.row((team_id, viewer.id)) == :leader }
  }

  if not may_manage(db, viewer, notice) { return none }
  sealed_appeal = try notice.appeal
  sealed_appeal.read(private_rows.read_as(sealed_appeal.owner))
}

pub fn notice_to_answer(db: State, viewer: Viewer, id: Str) -> Notice {
  viewer.check_coordinator("answer a request for an exception")
  if db.notices.get(id) is some(notice) and notice.status is :awaiting { return notice }
  fail calls.invalid("That request has already been answered, or taken back.")
}

pub fn notice_to_follow(db: State, viewer: Viewer, id: Str) -> Notice {
  if db.notices.get(id) is some(notice) and may_follow(db, viewer, notice) { return notice }
  fail calls.not_found("That notice has been withdrawn, or isn't for a team that you lead.")
}

pub fn notice_to_manage(db: State, viewer: Viewer, id: Str) -> Notice {
  notice = notice_to_follow(db, viewer, id)
  if not may_manage(db, viewer, notice) {
    fail calls.forbidden("That notice is also for a team that you don't lead.")
  }

  notice
}

pub fn notice_to_change(db: State, viewer: Viewer, id: Str) -> Notice {
  notice = notice_to_manage(db, viewer, id)
  if db.is_final(id, viewer.this_week) {
    fail calls.invalid("That notice has gone out, so it can't be changed.")
  }

  notice
}

// Whoever can see a notice's list may remind the people on it.
pub fn notice_to_remind_of(db: State, viewer: Viewer, id: Str) -> Notice {
  notice = notice_to_follow(db, viewer, id)
  if notice.is_withdrawn { fail calls.invalid("That notice has been withdrawn.") }
  if notice.status is :optional(_) { fail calls.invalid("Nobody has to acknowledge that notice.") }
  if not db.is_final(id, viewer.this_week) { fail calls.invalid("That notice hasn't gone out.") }
  notice
}

pub fn teams_to_follow(db: State, viewer: Viewer, notice: Notice) -> List<Text> {
  notice.team_ids.filter(team_id => may_run(db, viewer, team_id))
}

// A notice's duties, with each person's id. The leader of just some of its teams gets only theirs.
pub fn duties_to_follow(db: State, viewer: Viewer, id: Str, notice: Notice) -> List<(Text, Duty)> {
  claim every (person_id, duty) in result {
    db.duties.row((id, person_id)) == duty and is_followed(db, viewer, notice, person_id)
  }

  claim every person_id: Text {
    if db.duties.has((id, person_id)) and is_followed(db, viewer, notice, person_id) {
      any entry in result { entry.0 == person_id }
    }
  }

  duties = db.duties.all().under(id).to_list().map(((key, duty)) => (key.1, duty))
  prove every (person_id, duty) in duties { db.duties.row((id, person_id)) == duty }
  prove every person_id: Text {
    if db.duties.has((id, person_id)) {
      any entry in duties { entry.0 == person_id }
    }
  }

  if may_manage(db, viewer, notice) { return duties }
  own_teams = teams_to_follow(db, viewer, notice)
  duties.filter(((person_id, _)) => db.serves_on_any(own_teams, person_id))
}

pub spec fn is_followed(db: State, viewer: Viewer, notice: Notice, person_id: Str) -> Bool {
  may_manage(db, viewer, notice) or any team_id in notice.team_ids {
    db.leads(team_id, viewer.id) and db.serves_on(team_id, person_id)
  }
}

pub fn own_duty(db: State, viewer: Viewer, notice_id: Str) -> Duty {
  if db.duties.get((notice_id, viewer.id)) is some(duty) and duty.week <= viewer.this_week {
    return duty
  }

  fail calls.not_found("You haven't been asked to acknowledge that notice.")
}
