// Plays generated weeks at the temple, on the real server and on a plain model of the brief.
import calls { Edit }
import random
import server/scenarios { wait }
import ../share/weeks { Week }
import ./board
import ./exceptions
import ./main { play }
import ./outlook
import ./posting { Kind, Posting }
import ./reminding
import ./revising
import ./roster
import ./temple {
  Person, Temple, first_request, first_week, one_week, required, scene_time, small_temple,
  staggered, urgent, withdrawing,
}
import ./tracking

type Audience = kitchen | garlands | both
type Volunteer = anu | bala | devi

type Step =
  | post(to: Audience, weeks_ahead: Int)
  | stagger(to: Audience, weeks_ahead: Int)
  | grant(to: Audience)
  | revise(which: Int, to: Audience, weeks_ahead: Int, kind: Kind)
  | withdraw(which: Int)
  | acknowledge(who: Volunteer, which: Int)
  | remind(leader_of: Audience, which: Int)
  | join_or_leave(who: Volunteer, is_kitchen: Bool)
  | next_week

// Drawn lists are mostly short, and it takes many steps to fill a week, so these come from a seed.
fn steps_from(seed: u64) -> List<Step> {
  var rng = random.new(seed), steps = List<Step>()
  kinds: [Kind] = [:required, :required, :required, :optional, :staggered, :staggered]
  for _ in 0..116 {
    to = Audience.all[rng.below(3)]
    steps.push(match rng.below(36) {
      0..=9 => :post(to, rng.below(2))
      10..=11 => :grant(to)
      12..=14 => :withdraw(rng.below(100))
      15..=18 => :join_or_leave(Volunteer.all[rng.below(3)], rng.below(2) == 0)
      19..=22 => :revise(rng.below(100), to, rng.below(3), kinds[rng.below(kinds.size)])
      23..=24 => :acknowledge(Volunteer.all[rng.below(3)], rng.below(100))
      25..=29 => :stagger(to, rng.below(3))
      30..=34 => :remind(to, rng.below(100))
      else => :next_week
    })
  }

  steps
}

// `people` are those who have to acknowledge it, each with their week, and `done` those who have.
data Posted {
  id: Text,
  teams: List<Text>,
  author: Text,
  week: Int,
  posted_at: Moment,
  people: Map<Text, Int>,
  done: Set<Text> = Set(),
  reminded: Set<Text> = Set(),
  kind: Kind = :required,
  is_withdrawn: Bool = false,
}

fn Posted.has_asked(self, person_id: Str, this_week: Int) -> Bool {
  @people.get(person_id) is some(week) and week <= this_week
}

// `places` has each team's id with each of its people's.
data Model { this_week: Int = first_week, places: Set<(Text, Text)>, posted: List<Posted> = [] }

fn Model.load(self, person_id: Str, week: Int) -> Int {
  @posted.count(it => it.people.get(person_id) == week)
}

fn Model.own_week(self, person_id: Str, first: Int) -> Int? {
  for week in first..=@this_week + 26 {
    if @load(person_id, week) < 3 { return week }
  }

  none
}

// Who a new notice would be given to, and in which week. These scenes never fill 26 weeks.
fn Model.weeks_for(self, teams: [Text], author: Str, kind: Kind, week: Int) -> Map<Text, Int> {
  if kind is :optional { return Map() }
  Map.of(@reach(teams, author).keys(), id => {
    (id, if kind is :staggered { @own_week(id, week) else panic("no week") } else { week })
  })
}

fn Model.reach(self, teams: [Text], author: Str) -> Set<Text> {
  Set.of(@places.keys().filter(place => teams.has(place.0) and place.1 != author).map(it => it.1))
}

fn sender(temple: Temple, to: Audience) -> (Person, List<Text>) {
  match to {
    :kitchen => (temple.meera, [temple.kitchen])
    :garlands => (temple.ravi, [temple.garlands])
    :both => (temple.office, [temple.kitchen, temple.garlands])
  }
}

fn volunteer(temple: Temple, who: Volunteer) -> Person {
  [temple.anu, temple.bala, temple.devi][Int(who)]
}

// Compares the form's weeks with the model, which mustn't have the notice being changed.
fn Model.check_outlook(self, author: Person, teams: List<Text>, changing: Text?) {
  shown = author.client.send(Server.outlook.for_teams(teams, changing))
  people = @reach(teams, author.id).keys().sorted()
  var first_with_room: Int? = none
  for ahead in reverse 0..=26 {
    full = people.map(id => (id, @load(id, @this_week + ahead))).filter(it => it.1 >= 3)
    expect shown.weeks[ahead].full.map(it => (it.id, it.load)).sorted() == full
    if full.is_empty() { first_with_room = @this_week + ahead }
  }

  expect shown.people == people.size and shown.first_with_room == first_with_room
}

// An ordinary notice is accepted exactly when everyone has room, and an exception when they don't.
fn Model.post(edit self, temple: Temple, to: Audience, week: Int, is_urgent: Bool) {
  (author, teams) = sender(temple, to)
  @check_outlook(author, teams, none)
  people = @weeks_for(teams, author.id, :required, week)
  should_work = people.keys().all(id => @load(id, week) < 3) != is_urgent
  posting = if is_urgent { urgent(teams, "Notice") } else { required(teams, "Notice", week) }
  if not should_work {
    expect author.client.send(posting) fails e and e.kind is :invalid
    return
  }

  id = author.client.send(posting)
  if is_urgent {
    temple.office.client.send(Server.exceptions.grant(first_request(temple), ""))
  }

  @posted.push(Posted { id, teams, author: author.id, week, posted_at: scene_time(), people })
}

fn Model.stagger(edit self, temple: Temple, to: Audience, week: Int) {
  (author, teams) = sender(temple, to)
  people = @weeks_for(teams, author.id, :staggered, week)
  id = author.client.send(staggered(teams, "Notice", week))
  @posted.push(Posted {
    id,
    teams,
    author: author.id,
    week,
    posted_at: scene_time(),
    people,
    kind: :staggered,
  })
}

// The coordinator gives a scheduled notice other teams, another week or another kind.
fn Model.revise(edit self, temple: Temple, which: Int, to: Audience, week: Week, kind: Kind) {
  scheduled = @posted.filter(it => it.week > @this_week)
  if scheduled.is_empty() { return }
  (id, office, teams) = (scheduled[which % scheduled.size].id, temple.office, sender(temple, to).1)
  without_it = Model { ..self, posted: @posted.filter(it => it.id != id) }
  without_it.check_outlook(office, teams, id)

  was = office.client.send(Server.revising.as_posted(id))
  revising =
    Server.revising.revise(id, Edit.of(was, Posting { ..was, team_ids: teams, week, kind }))
  people = without_it.weeks_for(teams, office.id, kind, week)
  if people.any((person_id, theirs) => without_it.load(person_id, theirs) >= 3) {
    expect office.client.send(revising) fails e and e.code == "no_room"
    return
  }

  _ = office.client.send(revising)
  @posted = without_it.posted
    + [Posted { id, teams, author: office.id, week, posted_at: scene_time(), people, kind }]

  // A newcomer is given the ordinary ones in the order that they were first posted.
  @posted.sort_by(it => it.id)
}

fn Model.acknowledge(edit self, someone: Person, which: Int) {
  if @posted.is_empty() { return }
  edit notice = @posted[which % @posted.size]
  acknowledging = Server.board.acknowledge(notice.id)
  if not notice.has_asked(someone.id, @this_week) {
    expect someone.client.send(acknowledging) fails e and e.kind is :not_found
  } else if notice.is_withdrawn and not notice.done.has(someone.id) {
    expect someone.client.send(acknowledging) fails e and e.kind is :invalid
  } else {
    someone.client.send(acknowledging)
    notice.done.add(someone.id)
  }
}

// Each leader leads just one team, and the coordinator stands for both.
fn Model.remind(edit self, temple: Temple, leader_of: Audience, which: Int) {
  if @posted.is_empty() { return }
  (leader, led) = sender(temple, leader_of)
  (this_week, on_their_teams) = (@this_week, @reach(led, leader.id))
  edit notice = @posted[which % @posted.size]
  reminding = Server.reminding.remind(notice.id)
  if not notice.teams.any(team => led.has(team)) {
    expect leader.client.send(reminding) fails e and e.kind is :not_found
  } else if notice.kind is :optional or notice.week > this_week or notice.is_withdrawn {
    expect leader.client.send(reminding) fails e and e.kind is :invalid
  } else {
    sees_everyone = notice.teams.all(team => led.has(team))
    due = notice.people.keys().filter(id => {
      (sees_everyone or on_their_teams.has(id))
        and id != leader.id
        and notice.has_asked(id, this_week)
        and not notice.done.has(id)
        and not notice.reminded.has(id)
    })

    expect leader.client.send(reminding) == due.size
    for id in due { notice.reminded.add(id) }
  }

  receipts = temple.office.client.send(Server.tracking.one(notice.id)).receipts
  expect receipts.filter(it => it.reminded_on is not none).map(it => it.id).sorted()
    == notice.reminded.keys().sorted()
}

fn Model.withdraw(edit self, temple: Temple, which: Int) {
  if @posted.is_empty() { return }
  position = which % @posted.size
  temple.office.client.send(withdrawing(temple.office.client, @posted[position].id))
  if @posted[position].week > @this_week {
    _ = @posted.remove(position)
  } else {
    @posted[position].is_withdrawn = true
    this_week = @this_week
    @posted[position].people.retain((_, week) => week <= this_week)
  }
}

fn Model.join(edit self, temple: Temple, team: Str, who: Str) {
  temple.office.client.send(Server.roster.add(team, [who]))
  @places.add((team, who))
  for i in 0..@posted.size {
    notice = copy @posted[i]
    if notice.kind is not :required { continue }
    if notice.week > @this_week and notice.teams.has(team) and @load(who, notice.week) < 3 {
      @posted[i].people[who] = notice.week
    }
  }

  to_come =
    @posted.filter(it => it.kind is :staggered and it.week > @this_week and it.teams.has(team))
  for notice in to_come.sorted_by(it => (it.week, it.posted_at)) {
    if not notice.people.has(who) and @own_week(who, notice.week) is some(week) {
      @posted[@posted.find_where(it => it.id == notice.id) else never].people[who] = week
    }
  }
}

fn Model.leave(edit self, temple: Temple, team: Str, who: Str) {
  temple.office.client.send(Server.roster.remove(team, who))
  @places.swap_remove((team, who))
  for i in 0..@posted.size {
    notice = copy @posted[i]
    if not notice.has_asked(who, @this_week) and not @reach(notice.teams, notice.author).has(who) {
      @posted[i].people.swap_remove(who)
    }
  }
}

fn Model.apply(edit self, temple: Temple, step: Step) {
  match step {
    :post(to, ahead) => @post(temple, to, @this_week + ahead, false)
    :stagger(to, ahead) => @stagger(temple, to, @this_week + ahead)
    :grant(to) => @post(temple, to, @this_week, true)
    :revise(which, to, ahead, kind) => @revise(temple, which, to, @this_week + ahead, kind)
    :withdraw(which) => @withdraw(temple, which)
    :acknowledge(who, which) => @acknowledge(volunteer(temple, who), which)
    :remind(leader_of, which) => @remind(temple, leader_of, which)
    :join_or_leave(who, is_kitchen) => {
      id = volunteer(temple, who).id
      team = if is_kitchen { temple.kitchen } else { temple.garlands }
      if @places.has((team, id)) { @leave(temple, team, id) } else { @join(temple, team, id) }
    }
    :next_week if @this_week == first_week + 4 => {}  // Everyone's session ends after 30 days.
    :next_week => {
      wait(one_week)
      @this_week += 1
    }
  }
}

// This goes by the cards on the board, and not by the count that the server keeps.
fn Model.check_board(self, someone: Person) {
  board = someone.client.send(Server.board.mine(none))
  cards = board.waiting.filter(card => card.week == board.week) + board.settled
  expect cards.count(card => not card.is_urgent) <= 3

  expected = @posted.filter(it => it.people.get(someone.id) == @this_week)
  expect cards.map(card => card.id).sorted() == expected.map(it => it.id).sorted()
  expect board.load == expected.size

  waiting = @posted.filter(it => {
    it.has_asked(someone.id, @this_week) and not it.done.has(someone.id) and not it.is_withdrawn
  })

  expect board.waiting.map(card => card.id).sorted() == waiting.map(it => it.id).sorted()

  later = @posted.filter(it => it.week <= @this_week).filter_map(it => {
    week = try it.people.get(someone.id)
    if week > @this_week { (it.id, week) } else { none }
  })

  expect board.later.map(card => (card.id, Int(card.week))).sorted() == later.sorted()
}

test "everyone's board matches a plain model, and has at most three ordinary notices" (seed: u64)
    with scenarios {
  set_time_limit(5m)
  play(() => {
    temple = small_temple()
    kitchen = [temple.meera, temple.anu, temple.bala].map(it => (temple.kitchen, it.id))
    garlands = [temple.ravi, temple.anu, temple.devi].map(it => (temple.garlands, it.id))
    var model = Model { places: Set.of(kitchen + garlands) }
    for step in steps_from(seed) {
      wait(1s)  // so that no two are posted at the same moment
      model.apply(temple, step)
      for someone in [temple.meera, temple.ravi, temple.anu, temple.bala, temple.devi] {
        model.check_board(someone)
      }
    }
  })
}
