// The helpers that scenes share: they set up a temple, post to it, and read back what people see.
import calls { Edit, ExportCall, Seen }
import test_tabs { BrowserTab }
import time
import server/scenarios { Checkpoint, TestClient, checkpoint, wait }
import ../share/weeks
import ../share/weeks { Week }
import ./account { address_of, signed_in }
import ./board { Card }
import ./exceptions { Request }
import ./people { id_of, invited }
import ./notice { Remark, Title }
import ./posting { Posting }
import ./revising { Withdrawal }
import ./roster
import ./teams { TeamDetails }
import ./tracking

// ## Time

// Every scene starts just after 09:00 UTC on Monday, March 1, 2027, which is in this week.
pub const first_week = 2983
pub const next_week = first_week + 1

pub const one_week = 7 * 24h

pub fn scene_time() -> Moment { Moment.epoch() + Duration.from_ms(checkpoint().at) }

pub fn wait_until(later: Moment) { wait(later - scene_time()) }

// The midnight that begins a week, on UTC.
pub fn start_of(week: Week) -> Moment { weeks.monday(week).start_of_day() }

// Reads a time such as "2027-03-07T10:00:00-05:00".
pub fn moment(text: Str) -> Moment { time.parse(text) else panic("{text} isn't a time") }

// ## People and teams

pub data Person { id: Text, client: TestClient }

pub fn person(name: Str) -> Person {
  (client, id) = invited(name)
  Person { id, client }
}

pub fn coordinator() -> Person {
  Person { id: id_of("coordinator"), client: signed_in("coordinator") }
}

// Returns the new team's id.
pub fn add_team(name: Str, leader: Person, volunteers: [Person], purpose: Str = "") -> Text {
  office = signed_in("coordinator")
  id = office.send(Server.teams.add(TeamDetails { name, purpose }))
  office.send(Server.roster.add(id, [leader.id] + volunteers.map(it => it.id)))
  office.send(Server.roster.set_leader(id, leader.id, true))
  id
}

// The newcomer asks to join, and the leader accepts.
pub fn take_on(leader: Person, team_id: Str, newcomer: Person) {
  newcomer.client.send(Server.roster.ask_to_join(team_id))
  leader.client.send(Server.roster.add(team_id, [newcomer.id]))
}

// Meera leads the kitchen, and Ravi the garlands. Anu serves on both teams, Bala only in the
// kitchen, and Devi only on the garlands.
pub data Temple {
  office: Person,
  meera: Person,
  ravi: Person,
  anu: Person,
  bala: Person,
  devi: Person,
  kitchen: Text,
  garlands: Text,
}

pub fn small_temple() -> Temple {
  (meera, ravi) = (person("Meera"), person("Ravi"))
  (anu, bala, devi) = (person("Anu"), person("Bala"), person("Devi"))
  kitchen = add_team("Kitchen", meera, [anu, bala])
  garlands = add_team("Garlands", ravi, [anu, devi])
  Temple { office: coordinator(), meera, ravi, anu, bala, devi, kitchen, garlands }
}

// Ravi has filled Anu's first two weeks, and Bala has room throughout.
pub fn with_anu_full() -> Temple {
  temple = small_temple()
  for week in first_week..first_week + 2 { fill(temple.ravi, [temple.garlands], 3, week) }
  temple
}

// Meera has staggered "Aprons". Bala is asked at once, Anu in two weeks, and Devi in four.
pub fn with_three_weeks_to_ask() -> Temple {
  temple = with_anu_full()
  lamps = add_team("Lamps", temple.ravi, [temple.devi])
  for ahead in 2..4 { fill(temple.ravi, [lamps], 3, first_week + ahead) }
  take_on(temple.meera, temple.kitchen, temple.devi)
  _ = temple.meera.client.send(staggered([temple.kitchen], "Aprons"))
  wait(1m)
  temple
}

// ## Notices

pub fn required(team_ids: List<Text>, title: Title, week: Week = first_week) -> ExportCall<Text> {
  Server.posting.post(Posting { team_ids, title, kind: :required, week })
}

pub fn staggered(team_ids: List<Text>, title: Title, week: Week = first_week) -> ExportCall<Text> {
  Server.posting.post(Posting { team_ids, title, kind: :staggered, week })
}

pub fn optional(team_ids: List<Text>, title: Title) -> ExportCall<Text> {
  Server.posting.post(Posting { team_ids, title, kind: :optional, week: first_week })
}

// Posts `count` required notices.
pub fn fill(leader: Person, team_ids: List<Text>, count: Int, week: Week = first_week) {
  for number in 1..=count {
    _ = leader.client.send(required(team_ids, "Notice {number}", week))
  }
}

pub fn urgent(
  team_ids: List<Text>,
  title: Title,
  reason: Remark = "It's unsafe.",
) -> ExportCall<Text> {
  Server.posting.post(Posting { team_ids, title, kind: :exception, week: first_week, reason })
}

// Opens the form for a new notice, and types its title.
pub fn start_notice(leader: Person, title: Str) -> BrowserTab {
  tab = leader.client.open_tab("/notices")
  tab.click("New notice")
  tab.type("Title", title)
  tab
}

// The request that has waited longest, as the coordinator now sees it.
pub fn first_request(temple: Temple) -> Seen<Request> {
  Seen.of(temple.office.client.send(Server.exceptions.list()).waiting[0])
}

// Changes a notice, as from a form that was opened just now.
pub fn change(leader: Person, id: Str, make_edit: fn(edit Posting)) {
  was = leader.client.send(Server.revising.as_posted(id))
  shown = leader.client.send(Server.revising.decline_of(id))?.asked_at
  var now = copy was
  make_edit(edit now)
  _ = leader.client.send(Server.revising.revise(id, Edit.of(was, now), shown))
}

// The call that would withdraw a notice, from a screen that `viewer` opens now.
pub fn withdrawing(viewer: TestClient, id: Str) -> ExportCall<()> {
  shown = viewer.send(Server.tracking.one(id)).summary
  Server.revising.withdraw(Seen.of(Withdrawal {
    id,
    posted_at: shown.posted_at,
    stage: shown.stage,
  }))
}

// ## What people see

// Someone's count for a week that has begun, as their own board gives it. The default is this week.
pub fn load_of(someone: Person, week: Week? = none) -> Int {
  someone.client.send(Server.board.mine(week)).load
}

// Someone's counts for this week and the next three, as `viewer` sees them on a team's page.
pub fn loads_on(viewer: Person, team_id: Str, someone: Person) -> List<Int> {
  members = viewer.client.send(Server.teams.one(team_id)).members
  copy (members.first_where(it => it.id == someone.id) else panic("not on the team")).loads
}

// What someone's board asks them to acknowledge. A disabled account has no board, and so has none.
pub fn waiting_for(someone: Person) -> List<Card> {
  (someone.client.send(Server.board.mine(none)).waiting) catch refusal {
    if refusal.kind is not :signed_out { fail refusal }
    []
  }
}

// The first line of each email that the relay has read for someone, or of those with one subject.
pub fn mail_to(name: Str, since: Checkpoint, subject: Str? = none) -> List<Text> {
  since.outgoing_calls("MAIL {address_of(name)}")
    .filter(email => subject is none or email.header("subject") == subject)
    .map(email => email.body.lines()[0])
}

pub const from_meera = "Meera has posted a notice. Please read and acknowledge it:"

// How many letters each of these people has had about Meera's notices.
pub fn from_meera_to(names: [Str], since: Checkpoint) -> List<Int> {
  names.map(name => mail_to(name, since).count(line => line == from_meera))
}
