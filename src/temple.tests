// Helpers with which scenes set up a temple.
import calls { ExportCall, Seen }
import server/scenarios { TestClient, checkpoint, wait }
import ../share/weeks
import ../share/weeks { Week }
import ./account { signed_in }
import ./people { id_of, invited }
import ./notice { Remark, Title }
import ./posting { Posting }
import ./revising { Withdrawal }
import ./roster
import ./teams { TeamDetails }
import ./tracking

// Waits until this long after the midnight that begins a week, on UTC.
pub fn wait_until(week: Week, past_midnight: Duration = 0s) {
  wait(weeks.monday(week).start_of_day() + past_midnight - scene_time())
}

// Every scene starts on Monday, March 1, 2027, which is in this week.
pub const first_week = 2983

pub fn scene_time() -> Moment { Moment.epoch() + Duration.from_ms(checkpoint().at) }

pub data Person { id: Text, client: TestClient }

pub fn person(name: Str) -> Person {
  (client, id) = invited(name)
  Person { id, client }
}

pub fn coordinator() -> Person {
  Person { id: id_of("coordinator"), client: signed_in("coordinator") }
}

// Returns the new team's id.
pub fn add_team(name: Str, leader: Person, volunteers: [Person], purpose: Str = "") -> Text {
  office = signed_in("coordinator")
  id = office.send(Server.teams.add(TeamDetails { name, purpose }))
  office.send(Server.roster.add(id, [leader.id] + volunteers.map(it => it.id)))
  office.send(Server.roster.set_leader(id, leader.id, true))
  id
}

// The newcomer asks to join, and the leader accepts.
pub fn take_on(leader: Person, team_id: Str, newcomer: Person) {
  newcomer.client.send(Server.roster.ask_to_join(team_id))
  leader.client.send(Server.roster.add(team_id, [newcomer.id]))
}

// Meera leads the kitchen, and Ravi the garlands. Anu serves on both teams, Bala only in the
// kitchen, and Devi only on the garlands.
pub data Temple {
  office: Person,
  meera: Person,
  ravi: Person,
  anu: Person,
  bala: Person,
  devi: Person,
  kitchen: Text,
  garlands: Text,
}

pub fn small_temple() -> Temple {
  (meera, ravi) = (person("Meera"), person("Ravi"))
  (anu, bala, devi) = (person("Anu"), person("Bala"), person("Devi"))
  kitchen = add_team("Kitchen", meera, [anu, bala])
  garlands = add_team("Garlands", ravi, [anu, devi])
  Temple { office: coordinator(), meera, ravi, anu, bala, devi, kitchen, garlands }
}

pub fn required(team_ids: List<Text>, title: Title, week: Week = first_week) -> ExportCall<Text> {
  Server.posting.post(Posting { team_ids, title, kind: :required, week })
}

pub fn staggered(team_ids: List<Text>, title: Title, week: Week = first_week) -> ExportCall<Text> {
  Server.posting.post(Posting { team_ids, title, kind: :staggered, week })
}

// Posts `count` required notices.
pub fn fill(leader: Person, team_ids: List<Text>, count: Int, week: Week = first_week) {
  for number in 1..=count {
    _ = leader.client.send(required(team_ids, "Notice {number}", week))
  }
}

pub fn urgent(
  team_ids: List<Text>,
  title: Title,
  reason: Remark = "It's unsafe.",
) -> ExportCall<Text> {
  Server.posting.post(Posting { team_ids, title, kind: :exception, week: first_week, reason })
}

// The call that would withdraw a notice, from a screen that `viewer` opens now.
pub fn withdrawing(viewer: TestClient, id: Str) -> ExportCall<()> {
  shown = viewer.send(Server.tracking.one(id)).summary
  Server.revising.withdraw(Seen.of(Withdrawal {
    id,
    posted_at: shown.posted_at,
    stage: shown.stage,
  }))
}
