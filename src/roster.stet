// Who is on each team: joining, leaving and leading.
import calls
import server/backend { Now, Tx, User }
import ../share/weeks { Week }
import ./access
import ./account
import ./duties
import ./state { database, State }

// Anyone can take any name, so it's the address that tells two people apart.
pub data Candidate { key id: Text, name: Text, email: Text, teams: List<Text> }

// The people who could be added to a team. Accounts aren't in State, so this can't just take `db`.
export query candidates(user: User, now: Now, team_id: Text) -> List<Candidate> {
  db = database.state()
  access.viewer(db, user, now).check_coordinator("list the people who could be added")
  _ = access.open_team(db, team_id)
  database.members()
    .list().items
    .filter(member => not member.disabled and not db.serves_on(team_id, member.id))
    .map(member => Candidate {
      id: member.id,
      name: account.name_of(db, member.id),
      email: member.name,
      teams: db.team_names(db.teams_of(member.id)),
    })
}

// A leader accepts those who are asking to join, and the coordinator adds anyone.
export mutation add(edit db: State, edit tx: Tx, team_id: Text, person_ids: List<Text>) {
  viewer = access.actor(db, tx)
  _ = access.team_to_run(db, viewer, team_id)
  if person_ids.is_empty() { fail calls.invalid("Choose someone to add.") }

  for person_id in person_ids {
    invariant duties.stays_within_limit(old db, db)
    invariant duties.only_gives_scheduled(old db, db, viewer.this_week)
    invariant only_adds_volunteers(old db, db, team_id, viewer.is_coordinator)
    invariant every newcomer: Text, id: Text {
      if db.serves_on(team_id, newcomer) and not (old db).serves_on(team_id, newcomer) {
        not db.is_owed(id, team_id, newcomer, viewer.this_week)
      }
    }

    if db.serves_on(team_id, person_id) { continue }

    // This comes first, since the next refusal has their name in it.
    access.check_may_add(db, viewer, team_id, person_id)
    if tx.members.get(person_id)?.disabled != false {
      fail calls.invalid("{account.name_of(db, person_id)} no longer has an account.")
    }

    db.places.put((team_id, person_id), :volunteer)
    duties.catch_up(edit db, team_id, person_id, viewer.this_week)
  }
}

export mutation ask_to_join(edit db: State, edit tx: Tx, team_id: Text) {
  _ = access.open_team(db, team_id)
  place = (team_id, tx.user_id)
  if not db.places.has(place) { db.places.insert(place, :asking) }
}

// This also takes back a request to join.
export mutation leave(edit db: State, edit tx: Tx, team_id: Text) {
  viewer = access.actor(db, tx)
  take_off(edit db, team_id, viewer.id, viewer.this_week)
}

export mutation turn_down(edit db: State, edit tx: Tx, team_id: Text, person_id: Text) {
  // It never takes anyone off a team, or changes what anyone has to acknowledge.
  claim every place: (Text, Text) {
    was = (old db).places.row(place)
    is_ended = succeeds and place == (team_id, person_id) and was == :asking
    db.places.row(place) == if is_ended { none } else { was }
  }

  claim identical(db.duties, (old db).duties)

  _ = access.team_to_run(db, access.actor(db, tx), team_id)
  if db.serves_on(team_id, person_id) { fail calls.invalid("They're already on this team.") }
  db.places.remove((team_id, person_id))
}

// Takes someone off a team. If they've since left and asked again, it ends that request.
export mutation remove(edit db: State, edit tx: Tx, team_id: Text, person_id: Text) {
  viewer = access.actor(db, tx)
  _ = access.team_to_run(db, viewer, team_id)
  if db.leads(team_id, person_id) { viewer.check_coordinator("remove a team's leader") }
  take_off(edit db, team_id, person_id, viewer.this_week)
}

export mutation set_leader(
  edit db: State,
  edit tx: Tx,
  team_id: Text,
  person_id: Text,
  is_leader: Bool,
) {
  access.actor(db, tx).check_coordinator("choose a team's leaders")
  if not db.serves_on(team_id, person_id) { fail calls.invalid("They're no longer on this team.") }
  db.places.put((team_id, person_id), if is_leader { :leader } else { :volunteer })
}

// For someone whose account is going.
pub fn remove_from_all_teams(edit db: State, person_id: Str, this_week: Week) {
  claim lets_off_leavers(old db, db, this_week)

  for place in db.places.all_with_key(it => it.person, person_id).keys() {
    invariant lets_off_leavers(old db, db, this_week)

    take_off(edit db, place.0, person_id, this_week)
  }
}

pub fn take_off(edit db: State, team_id: Str, person_id: Str, this_week: Week) {
  db.places.remove((team_id, person_id))
  duties.let_off(edit db, person_id, this_week)
}

// ## For the proofs

spec fn only_adds_volunteers(
  before: State,
  after: State,
  team_id: Str,
  by_coordinator: Bool,
) -> Bool {
  every place: (Text, Text) {
    after.places.row(place) == before.places.row(place)
      or (place.0 == team_id
        and not before.serves_on(place.0, place.1)
        and (by_coordinator or before.is_asking(place.0, place.1))
        and after.places.row(place) == :volunteer)
  }
}

// Whether those who have left a team have been let off its scheduled notices, and no other duty has
// changed.
pub spec fn lets_off_leavers(before: State, after: State, this_week: Week) -> Bool {
  duties.only_lets_off(before, after, this_week) and every place: (Text, Text), id: Text {
    after.places.row(place) == before.places.row(place)
      or (after.places.row(place) is none and after.is_let_off_from(id, place.1, this_week))
  }
}
