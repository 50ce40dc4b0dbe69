// The temple's teams, which the coordinator sets up.
import calls { Edit, Seen }
import fields
import unicode
import server/backend { Now, Request, Tx, User }
import server/members { Members }
import ../share/weeks { Week }
import ./access
import ./access { Viewer }
import ./account
import ./roster
import ./state { database, State, Team }

pub type TeamDetails = state.TeamDetails

pub type Standing = state.Standing

pub data RosterSummary { size: Int, leaders: List<Text>, asking: Int }

// `roster` is none for a team that the viewer isn't on.
pub data TeamCard {
  key id: Text,
  details: TeamDetails,
  my_standing: Standing?,
  roster: RosterSummary?,
}

pub data TeamList { teams: List<TeamCard>, may_add: Bool }

// Lists the teams by name.
export query list(user: User, db: State, now: Now) -> TeamList {
  viewer = access.viewer(db, user, now)
  teams = db.teams.all_by(it => it.name).to_list().map(((id, team)) => TeamCard {
    id,
    details: team.details,
    my_standing: db.places.get((id, viewer.id)),
    roster: summary(db, viewer, id),
  })

  TeamList { teams, may_add: viewer.is_coordinator }
}

fn summary(db: State, viewer: Viewer, team_id: Str) -> RosterSummary? {
  if not access.may_see_roster(db, viewer, team_id) { return none }
  people = db.people_on(team_id)
  RosterSummary {
    size: people.size,
    leaders: people.filter(id => db.leads(team_id, id)).map(id => account.name_of(db, id)),
    asking: access.join_requests(db, viewer, team_id).size,
  }
}

// `loads` has a count for each of the page's `weeks`, and is empty unless the viewer runs the team.
pub data Member { key id: Text, name: Text, is_leader: Bool, is_me: Bool, loads: List<Int> }

pub Member is fields.Fields

// Anyone can take any name, but they've shown that the address is theirs.
pub data Asker { key id: Text, name: Text, email: Text }

pub data TeamPage {
  id: Text,
  details: TeamDetails,
  weeks: List<Week>,
  members: List<Member>,
  asking: List<Asker>,
  may_run: Bool,
  may_set_up: Bool,
}

// Accounts aren't in State, so this can't just take `db`.
export query one(request: Request, user: User, now: Now, id: Text) -> TeamPage {
  accounts = database.members()
  database.read(request, db => page(db, accounts, access.viewer(db, user, now), id))
}

fn page(db: State, accounts: Members, viewer: Viewer, id: Str) -> TeamPage {
  // A leader is only shown the address of someone who is asking to join a team that they lead.
  claim if succeeds {
    every asker in result.asking {
      (viewer.is_coordinator or db.places.row((id, viewer.id)) == :leader)
        and db.places.row((id, asker.id)) == :asking
        and accounts.get(asker.id)?.name == asker.email
    }
  }

  // Those who run the team are shown every request.
  claim if succeeds and (viewer.is_coordinator or db.places.row((id, viewer.id)) == :leader) {
    every person_id: Text {
      if db.places.row((id, person_id)) == :asking and accounts.get(person_id) is not none {
        any asker in result.asking { asker.id == person_id }
      }
    }
  }

  TeamPage {
    id,
    details: access.team_to_visit(db, viewer, id).details,
    weeks: coming_weeks(viewer),
    members: db.people_on(id).map(person_id => member(db, viewer, id, person_id)),
    asking: access.join_requests(db, viewer, id).filter_map(person_id => Asker {
      id: person_id,
      name: account.name_of(db, person_id),
      email: try access.address(db, accounts, viewer, id, person_id),
    }),
    may_run: access.may_run(db, viewer, id),
    may_set_up: viewer.is_coordinator,
  }
}

fn member(db: State, viewer: Viewer, team_id: Str, id: Str) -> Member {
  Member {
    id,
    name: account.name_of(db, id),
    is_leader: db.leads(team_id, id),
    is_me: id == viewer.id,
    loads: access.loads(db, viewer, team_id, id, coming_weeks(viewer)),
  }
}

fn coming_weeks(viewer: Viewer) -> List<Week> {
  [0, 1, 2, 3].filter_map(ahead => Week.of(viewer.this_week + ahead))
}

// Returns the new team's id.
export mutation add(edit db: State, edit tx: Tx, details: TeamDetails) -> Text {
  access.actor(db, tx).check_coordinator("add a team")
  id = tx.new_id()
  check_name_is_free(db, id, details.name)
  db.teams.insert(id, Team { details })
  id
}

export mutation describe(
  edit db: State,
  edit tx: Tx,
  id: Text,
  change: Edit<TeamDetails>,
) -> TeamDetails {
  access.actor(db, tx).check_coordinator("rename a team")
  details = change.over(access.open_team(db, id).details)
  check_name_is_free(db, id, details.name)
  db.teams.put(id, Team { details })
  details
}

// For a team whose work is done, as after a festival.
export mutation close(edit db: State, edit tx: Tx, id: Text, seen: Seen<TeamDetails>) {
  // Nobody was still to be asked for any of its staggered notices.
  claim if succeeds {
    every notice_id: Text {
      if (old db).notices.row(notice_id) is some(notice)
          and notice.status is :staggered(_)
          and notice.team_ids.has(id) {
        not (old db).is_still_to_ask(notice_id, (old db).calendar.week_at(old tx.now))
      }
    }
  }

  viewer = access.actor(db, tx)
  viewer.check_coordinator("close a team")
  team = access.open_team(db, id)
  seen.check_unchanged(team.details)
  if has_notices_to_come(db, id, viewer.this_week) {
    fail calls.invalid(
      "This team has notices that haven't gone out. Withdraw or change those first."
    )
  }

  if has_people_to_ask(db, id, viewer.this_week) {
    fail calls.invalid(
      "Someone is still to be asked for one of this team's notices. Withdraw it, or wait for their week."
    )
  }

  for key in db.places.all().under(id).keys() {
    invariant roster.lets_off_leavers(old db, db, viewer.this_week)

    roster.take_off(edit db, id, key.1, viewer.this_week)
  }

  db.teams.put(id, Team { ..team, is_closed: true })
}

fn has_notices_to_come(db: State, team_id: Str, this_week: Week) -> Bool {
  scheduled = db.scheduled_notices(this_week)
  weekless = db.notices.all_by(it => it.weekless).to_list()
  (scheduled + weekless).any(((_, notice)) => notice.team_ids.has(team_id))
}

fn has_people_to_ask(db: State, team_id: Str, this_week: Week) -> Bool {
  db.notices.all().keys().any(id => {
    db.notices.get(id) is some(notice)
      and notice.status is :staggered(_)
      and notice.team_ids.has(team_id)
      and db.is_still_to_ask(id, this_week)
  })
}

fn check_name_is_free(db: State, team_id: Str, name: Str) {
  if db.teams.find(it => it.name, unicode.name_key(name)) is some((id, _)) and id != team_id {
    fail calls.invalid("There's already a team with that name.", field: "name")
  }
}
