import calls { Edit }
import random
import tasks
import test_tabs { css }
import server/scenarios { TestClient, wait }
import ./account { address_of, signed_in }
import ./board
import ./main { play }
import ./people
import ./posting { Posting }
import ./revising
import ./teams { Standing, TeamPage }
import ./temple {
  Person, Temple, add_team, fill, first_week, load_of, loads_on, next_week, one_week, person,
  required, small_temple, take_on, waiting_for,
}
import ./tracking

with scenarios

fn names_on(team_id: Str, viewer: TestClient) -> List<Text> {
  viewer.send(Server.teams.one(team_id)).members.map(it => it.name).sorted()
}

test "a leader accepts and removes their own team's volunteers, and nobody else's" {
  play(() => {
    temple = small_temple()
    meera = temple.meera.client
    take_on(temple.meera, temple.kitchen, temple.devi)
    meera.send(Server.roster.remove(temple.kitchen, temple.bala.id))
    expect names_on(temple.kitchen, meera) == ["Anu", "Devi", "Meera"]

    temple.bala.client.send(Server.roster.ask_to_join(temple.garlands))
    for outsider in [copy meera, temple.anu.client] {
      expect outsider.send(Server.roster.add(temple.garlands, [temple.bala.id])) fails e
        and e.message == "Only this team's leaders and the coordinator can do that."
      expect outsider.send(Server.roster.remove(temple.garlands, temple.devi.id)) fails e
        and e.kind is :forbidden
      for someone in [temple.bala, temple.devi] {
        expect outsider.send(Server.roster.turn_down(temple.garlands, someone.id)) fails e
          and e.kind is :forbidden
      }

      expect outsider.send(Server.roster.candidates(temple.garlands)) fails e
        and e.kind is :forbidden
    }
  })
}

test "only the coordinator chooses and removes leaders" {
  play(() => {
    temple = small_temple()
    promote_anu = Server.roster.set_leader(temple.kitchen, temple.anu.id, true)
    expect temple.meera.client.send(promote_anu) fails e and e.kind is :forbidden
    temple.office.client.send(promote_anu)
    expect temple.anu.client.send(Server.roster.remove(temple.kitchen, temple.meera.id)) fails e
      and e.message == "Only the coordinator can remove a team's leader."

    // Adding someone who is there already, as from an old screen, doesn't demote them.
    temple.anu.client.send(Server.roster.add(temple.kitchen, [temple.meera.id]))
    expect temple.meera.client.send(Server.teams.one(temple.kitchen)).may_run
  })
}

test "asking to join shows a newcomer nothing until they're accepted" {
  play(() => {
    (temple, gita) = (small_temple(), person("Gita"))
    gita.client.send(Server.roster.ask_to_join(temple.kitchen))
    expect names_on(temple.kitchen, gita.client) fails e and e.kind is :forbidden
    expect temple.anu.client.send(Server.teams.one(temple.kitchen)).asking.is_empty()
    temple.meera.client.send(Server.roster.add(temple.kitchen, [gita.id]))
    expect names_on(temple.kitchen, gita.client) == ["Anu", "Bala", "Gita", "Meera"]
  })
}

test "someone who is disabled leaves their teams, and can't be added to one" {
  play(() => {
    temple = small_temple()
    (meera, office) = (temple.meera.client, temple.office.client)
    office.send(Server.people.set_disabled(temple.anu.id, true))
    expect names_on(temple.kitchen, meera) == ["Bala", "Meera"]
    expect office.send(Server.roster.candidates(temple.kitchen)).map(it => it.name)
      == ["Coordinator", "Ravi", "Devi"]
    adding_anu = Server.roster.add(temple.kitchen, [temple.anu.id])
    expect office.send(adding_anu) fails e and e.message == "Anu no longer has an account."
    expect meera.send(adding_anu) fails e and e.message == not_asking
  })
}

// ## A leader only accepts those who ask

const not_asking = "They aren't asking to join this team."

fn standing_on(team_id: Str, someone: Person) -> Standing? {
  someone.client.send(Server.teams.list()).teams.first_where(it => it.id == team_id)?.my_standing
}

test "a leader can't take another team's volunteer and use up his week, but the coordinator can add him" {
  play(() => {
    temple = small_temple()
    (ravi, adding_bala) = (temple.ravi.client, Server.roster.add(temple.garlands, [temple.bala.id]))
    expect ravi.send(adding_bala) fails e and e.message == not_asking
    expect ravi.send(Server.roster.candidates(temple.garlands)) fails e and e.kind is :forbidden
    fill(temple.ravi, [temple.garlands], 3)
    expect load_of(temple.bala) == 0

    temple.office.client.send(adding_bala)
    expect standing_on(temple.garlands, temple.bala) == :volunteer
  })
}

test "someone who has left has to ask again" {
  play(() => {
    temple = small_temple()
    (ravi, bala) = (temple.ravi.client, temple.bala.client)
    accepting = Server.roster.add(temple.garlands, [temple.bala.id])
    bala.send(Server.roster.ask_to_join(temple.garlands))
    ravi.send(accepting)
    ravi.send(accepting)
    expect standing_on(temple.garlands, temple.bala) == :volunteer

    bala.send(Server.roster.leave(temple.garlands))
    expect ravi.send(accepting) fails e and e.message == not_asking
    expect standing_on(temple.garlands, temple.bala) is none

    bala.send(Server.roster.ask_to_join(temple.garlands))
    ravi.send(accepting)
    expect standing_on(temple.garlands, temple.bala) == :volunteer
  })
}

test "a request that has just been taken back can't be accepted from an old screen" with test_tabs {
  play(() => {
    temple = small_temple()
    temple.devi.client.send(Server.roster.ask_to_join(temple.kitchen))
    meera = temple.meera.client.open_tab("/teams/{temple.kitchen}")
    meera.set_network(:late_request(5s))
    meera.click("Accept Devi")
    temple.devi.client.send(Server.roster.leave(temple.kitchen))
    meera.set_network(:ok)
    wait(6s)
    expect meera.is_visible(not_asking)
    expect standing_on(temple.kitchen, temple.devi) is none
  })
}

test "someone who has been taken off or turned down has to ask again" {
  play(() => {
    temple = small_temple()
    (meera, someone) = (temple.meera.client, each(temple.bala, temple.devi))
    temple.devi.client.send(Server.roster.ask_to_join(temple.kitchen))
    meera.send(Server.roster.remove(temple.kitchen, temple.bala.id))
    meera.send(Server.roster.turn_down(temple.kitchen, temple.devi.id))
    expect meera.send(Server.roster.add(temple.kitchen, [someone.id])) fails e
      and e.message == not_asking
    take_on(temple.meera, temple.kitchen, someone)
    expect standing_on(temple.kitchen, someone) == :volunteer
  })
}

test "someone who takes back a request as it's accepted ends up off the team" {
  play(() => {
    (meera, devi) = (person("Meera"), person("Devi"))
    kitchen = add_team("Kitchen", meera, [])
    devi.client.send(Server.roster.ask_to_join(kitchen))
    simulate(only: [], () => {
      replies = tasks.map_index(2, i => match i {
        0 => meera.client.post_call(Server.roster.add(kitchen, [devi.id]))
        else => devi.client.post_call(Server.roster.leave(kitchen))
      })

      expect replies[0].status() == 200 or replies[0].contains(not_asking)
      expect standing_on(kitchen, devi) is none
    })
  })
}

test "a request is for one team, and one person who isn't asking stops the whole call" {
  play(() => {
    temple = small_temple()
    (ravi, shoes) = (temple.ravi.client, add_team("Shoe counter", temple.ravi, []))
    temple.bala.client.send(Server.roster.ask_to_join(shoes))
    expect ravi.send(Server.roster.add(temple.garlands, [temple.bala.id])) fails e
      and e.message == not_asking

    both = each([temple.bala.id, temple.meera.id], [temple.meera.id, temple.bala.id])
    expect ravi.send(Server.roster.add(shoes, both)) fails e and e.message == not_asking
    expect standing_on(shoes, temple.bala) == :asking and standing_on(shoes, temple.meera) is none
  })
}

test "a leader is told how people join, in place of the box for adding them" with test_tabs {
  play(() => {
    temple = small_temple()
    hint = "Volunteers ask to join from the Teams screen, or the coordinator can add them."
    tabs = [temple.office, temple.meera, temple.anu].map(
      it => it.client.open_tab("/teams/{temple.kitchen}")
    )
    expect tabs.map(tab => tab.is_visible("Add to team")) == [true, false, false]
    expect tabs.map(tab => tab.is_visible(hint)) == [false, true, false]
  })
}

// ## Turning down a request

const already_on = "They're already on this team."

test "a Turn down that an Accept overtakes is refused, and Take off the team still removes her"
    with test_tabs {
  play(() => {
    temple = small_temple()
    (refuser, accepter) = each((temple.meera, temple.office), (temple.office, temple.meera))
    _ = temple.meera.client.send(required([temple.kitchen], "Pots", first_week + 1))
    temple.devi.client.send(Server.roster.ask_to_join(temple.kitchen))
    tab = refuser.client.open_tab("/teams/{temple.kitchen}")
    tab.set_network(:late_request(5s))
    tab.click("Turn down Devi")
    accepter.client.send(Server.roster.add(temple.kitchen, [temple.devi.id]))
    tab.set_network(:ok)
    wait(10s)
    expect standing_on(temple.kitchen, temple.devi) == :volunteer
      and loads_on(temple.ravi, temple.garlands, temple.devi)[1] == 1
    expect tab.is_visible(already_on)

    tab.click("Actions for Devi")
    tab.click("Take off the team")
    expect standing_on(temple.kitchen, temple.devi) is none
      and loads_on(temple.ravi, temple.garlands, temple.devi)[1] == 0
  })
}

test "if Accept and Turn down are pressed at once, one is refused and the other stands" {
  play(() => {
    (meera, ravi, devi) = (person("Meera"), person("Ravi"), person("Devi"))
    kitchen = add_team("Kitchen", meera, [ravi])
    signed_in("coordinator").send(Server.roster.set_leader(kitchen, ravi.id, true))
    devi.client.send(Server.roster.ask_to_join(kitchen))
    simulate(only: [], () => {
      replies = tasks.map_index(2, i => match i {
        0 => ravi.client.post_call(Server.roster.add(kitchen, [devi.id]))
        else => meera.client.post_call(Server.roster.turn_down(kitchen, devi.id))
      })

      is_on_team = standing_on(kitchen, devi) == :volunteer
      expect replies[1].contains(already_on) == is_on_team
      expect replies[0].contains(not_asking) == not is_on_team
    })
  })
}

// ## Generated comings and goings

// Each has a team's id and a person's, as the key of a place.
type Places = Map<(Text, Text), Standing>

// Makes one drawn change, on the server and in a plain model of who stands where.
fn come_or_go(edit places: Places, edit rng: random.Rng, temple: Temple, people: [Person]) {
  team = [temple.kitchen, temple.garlands][rng.below(2)]
  (someone, actor) = (people[rng.below(people.size)], people[rng.below(2)])
  place = (copy team, copy someone.id)
  (standing, by_leader) = (places.get(place), places.get((team, actor.id)) == :leader)
  match rng.below(8) {
    0..=2 => {
      someone.client.send(Server.roster.ask_to_join(team))
      if standing is none { places[place] = :asking }
    }
    3 => {
      someone.client.send(Server.roster.leave(team))
      places.swap_remove(place)
    }
    4..=5 => {
      reply = actor.client.post_call(Server.roster.add(team, [someone.id]))
      expect (reply.status() == 200) == (by_leader and standing is not none)
      expect reply.contains(not_asking) == (by_leader and standing is none)
      if by_leader and standing == :asking { places[place] = :volunteer }
    }
    6 => {
      temple.office.client.send(Server.roster.remove(team, someone.id))
      places.swap_remove(place)
    }
    else => {
      is_leader = standing != :leader
      temple.office.client.send(Server.roster.add(team, [someone.id]))
      temple.office.client.send(Server.roster.set_leader(team, someone.id, is_leader))
      places[place] = if is_leader { :leader } else { :volunteer }
    }
  }
}

test "a team's page has an address just while its owner is asking, and just for those who run it" (
  seed: u64,
) {
  set_time_limit(5m)
  play(() => {
    temple = small_temple()
    (names, people) = (["Meera", "Ravi", "Devi"], [temple.meera, temple.ravi, temple.devi])
    var rng = random.new(seed), places = Places()
    places[(temple.kitchen, temple.meera.id)] = :leader
    places[(temple.garlands, temple.ravi.id)] = :leader
    places[(temple.garlands, temple.devi.id)] = :volunteer
    for _ in 0..20 {
      come_or_go(edit places, edit rng, temple, people)
      for team in [temple.kitchen, temple.garlands] {
        for reader in [temple.office, temple.meera, temple.ravi, temple.devi] {
          runs_it = reader.id == temple.office.id or places.get((team, reader.id)) == :leader
          page = reader.client.post_call(Server.teams.one(team))
          expect names.map(name => page.contains(address_of(name)))
            == people.map(it => runs_it and places.get((team, it.id)) == :asking)
        }
      }
    }
  })
}

test "whatever overtakes a Turn down, it ends a waiting request and changes nothing else"
    with test_tabs {
  set_time_limit(5m)
  (by_coordinator, standing) = (each(false, true), each(none, some(each(Standing.all))))
  play(() => {
    temple = small_temple()
    (office, devi, kitchen) = (temple.office.client, temple.devi, temple.kitchen)
    _ = temple.meera.client.send(required([kitchen], "Pots", first_week + 1))
    devi.client.send(Server.roster.ask_to_join(kitchen))
    temple.ravi.client.send(Server.roster.ask_to_join(kitchen))
    tab = (if by_coordinator { office } else { temple.meera.client }).open_tab("/teams/{kitchen}")
    tab.set_network(:late_request(5s))
    tab.click("Turn down Devi")

    // She's accepted, and then comes to stand in each way that there is.
    office.send(Server.roster.add(kitchen, [devi.id]))
    is_on_team = standing is some(:volunteer | :leader)
    if not is_on_team { devi.client.send(Server.roster.leave(kitchen)) }
    if standing == :asking { devi.client.send(Server.roster.ask_to_join(kitchen)) }
    if standing == :leader {
      office.send(Server.roster.set_leader(kitchen, devi.id, true))
    }

    before = office.send(Server.teams.one(kitchen))
    tab.set_network(:ok)
    wait(10s)
    expect office.send(Server.teams.one(kitchen))
      == TeamPage { ..before, asking: before.asking.filter(it => it.name == "Ravi") }
    expect tab.is_visible(already_on) == is_on_team
  })
}

// ## Notices that were posted before someone joined or left

test "a newcomer is given their team's scheduled notices, as far as they have room" with test_tabs {
  play(() => {
    temple = small_temple()
    meera = temple.meera.client
    fill(temple.ravi, [temple.garlands], 2, first_week + 1)
    meera.send(Server.roster.remove(temple.kitchen, temple.anu.id))
    _ = meera.send(required([temple.kitchen], "Already out"))
    _ = meera.send(required([temple.kitchen], "Pots", first_week + 1))
    pans = meera.send(required([temple.kitchen], "Pans", first_week + 1))
    take_on(temple.meera, temple.kitchen, temple.devi)
    expect meera.open_tab("/notices/{pans}").texts(css(".not-asked"))
      == ["Devi joined too late, or with no room, and can read it without acknowledging."]

    board = temple.devi.client.send(Server.board.mine(none))
    expect board.load == 0 and board.optional.map(it => it.title) == ["Already out"]
  })
}

test "joining a team never takes someone past three, even if the coordinator adds them" {
  play(() => {
    temple = small_temple()
    temple.meera.client.send(Server.roster.remove(temple.kitchen, temple.anu.id))
    fill(temple.ravi, [temple.garlands], 2, first_week + 1)
    for title in ["Pots", "Pans"] {
      _ = temple.meera.client.send(required([temple.kitchen], title, first_week + 1))
    }

    temple.office.client.send(Server.roster.add(temple.kitchen, [temple.devi.id]))
    wait(one_week)
    expect waiting_for(temple.devi).map(it => it.title) == ["Notice 1", "Notice 2", "Pots"]
    expect temple.devi.client.send(Server.board.mine(none)).optional.map(it => it.title) == ["Pans"]
  })
}

test "a last place goes to one notice, when joining, posting and moving a notice all race for it" {
  play(() => {
    temple = small_temple()
    (meera, ravi) = (temple.meera.client, temple.ravi.client)
    ravi.send(Server.roster.remove(temple.garlands, temple.anu.id))
    fill(temple.ravi, [temple.garlands], 2, next_week)
    _ = meera.send(required([temple.kitchen], "Pots", next_week))
    later = ravi.send(required([temple.garlands], "Jasmine", next_week + 1))
    was = ravi.send(Server.revising.as_posted(later))
    moving = Server.revising.revise(later, Edit.of(was, Posting { ..was, week: next_week }))
    temple.devi.client.send(Server.roster.ask_to_join(temple.kitchen))
    simulate(only: [], () => {
      replies = tasks.map_index(3, i => match i {
        0 => meera.post_call(Server.roster.add(temple.kitchen, [temple.devi.id]))
        1 => ravi.post_call(required([temple.garlands], "Roses", next_week))
        else => ravi.post_call(moving)
      })

      accepted = replies.map(reply => reply.status() == 200)
      expect accepted[0] and not (accepted[1] and accepted[2])
      third = if accepted[1] { "Roses" } else if accepted[2] { "Jasmine" } else { "Pots" }
      wait(one_week)
      expect waiting_for(temple.devi).map(it => it.title) == ["Notice 1", "Notice 2", third]
    })
  })
}

test "someone who leaves keeps what has gone out, and what's for another of their teams" {
  play(() => {
    temple = small_temple()
    both = [temple.kitchen, temple.garlands].list()
    _ = temple.meera.client.send(required([temple.kitchen], "Already out"))
    _ = temple.meera.client.send(required([temple.kitchen], "Pots", first_week + 1))
    _ = temple.office.client.send(required(both, "Fire drill", first_week + 1))
    temple.anu.client.send(Server.roster.leave(temple.kitchen))
    wait(one_week)
    expect waiting_for(temple.anu).map(it => it.title) == ["Already out", "Fire drill"]
  })
}

test "taking someone off a team and back on doesn't make room for a fourth" {
  play(() => {
    temple = small_temple()
    meera = temple.meera.client
    fill(temple.ravi, [temple.garlands], 3)
    meera.send(Server.roster.remove(temple.kitchen, temple.anu.id))
    _ = meera.send(required([temple.kitchen], "Fourth"))
    take_on(temple.meera, temple.kitchen, temple.anu)
    expect waiting_for(temple.anu).map(it => it.title) == ["Notice 1", "Notice 2", "Notice 3"]
  })
}

test "someone who joins a team isn't given a notice that they wrote" {
  play(() => {
    temple = small_temple()
    id = temple.office.client.send(required([temple.kitchen], "Pots", first_week + 1))
    temple.office.client.send(Server.roster.add(temple.kitchen, [temple.office.id]))
    expect temple.office.client.send(Server.tracking.one(id)).receipts.map(it => it.name)
      == ["Anu", "Bala", "Meera"]
  })
}

test "withdrawing an invitation takes the person off their teams" {
  play(() => {
    temple = small_temple()
    office = temple.office.client
    office.send(Server.people.invite("Gita", "gita@example.com", :volunteer))
    gita = people.id_of("Gita")
    office.send(Server.roster.add(temple.kitchen, [gita]))
    expect names_on(temple.kitchen, office) == ["Anu", "Bala", "Gita", "Meera"]
    office.send(Server.people.withdraw(gita))
    expect names_on(temple.kitchen, office) == ["Anu", "Bala", "Meera"]
  })
}
