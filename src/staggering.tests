// Staggered notices, from posting to acknowledging.
import calls { Seen }
import tasks
import test_tabs { css }
import server/scenarios { wait }
import ../share/weeks
import ./account { signed_in }
import ./board
import ./exceptions
import ./main { play }
import ./revising
import ./people
import ./posting { Posting }
import ./roster
import ./teams { TeamDetails }
import ./tracking
import ./temple {
  Person, Temple, change, fill, first_request, first_week, load_of, loads_on, moment, next_week,
  one_week, required, small_temple, staggered, start_notice, start_of, take_on, urgent, wait_until,
  waiting_for, with_anu_full, withdrawing,
}

with scenarios, test_tabs

// What someone will be asked to acknowledge later, as in "Aprons 8–14 Mar".
fn to_come(someone: Person) -> List<Text> {
  someone.client.send(Server.board.mine(none)).later.map(it => "{it.title} {weeks.dates(it.week)}")
}

// Ravi fills Anu's week, and Meera posts "Aprons". Returns the notice's id too.
fn with_aprons() -> (Temple, Text) {
  temple = small_temple()
  fill(temple.ravi, [temple.garlands], 3)
  id = temple.meera.client.send(staggered([temple.kitchen], "Aprons"))
  (temple, id)
}

test "someone who is full reads a notice now, and is asked in their own week" {
  play(() => {
    (temple, id) = with_aprons()
    (anu, bala) = (temple.anu.client.open_tab("/"), temple.bala.client.open_tab("/"))
    expect bala.texts(css(".tally")) == ["1 of 3 required notices this week"]
    bala.click("Acknowledge Aprons")
    expect bala.texts(css(".settled h3")) == ["Aprons"] and not bala.screen().contains("8 Mar")

    expect anu.texts(css("h3")) == ["Notice 1", "Notice 2", "Notice 3", "Aprons"]
    expect anu.texts(css(".later .status"))
      == ["You'll be asked to acknowledge this in the week of 8 Mar."]
    expect anu.count(css(".later button")) == 0 and anu.count(css(".later .badge")) == 0
    expect anu.texts(css(".tally")) == ["3 of 3 required notices this week"]
    expect anu.texts(css(".waiting-count")) == ["3"]

    // The test browser takes a week of polling for a loop.
    anu.close()
    bala.close()
    wait_until(start_of(next_week) - 1s)
    (anu_again, bala_again) = (temple.anu.client.open_tab("/"), temple.bala.client.open_tab("/"))
    expect temple.anu.client.send(Server.board.acknowledge(id)) fails e and e.kind is :not_found
    wait_until(start_of(next_week))
    expect waiting_for(temple.anu).size == 4
    wait(1m)
    expect anu_again.texts(css(".tally")) == ["1 of 3 required notices this week"]
    expect bala_again.texts(css(".tally")) == ["0 of 3 required notices this week"]
    expect anu_again.count(css(".later")) == 0 and anu_again.count(css("article .badge")) == 3

    // It now belongs to this week, and not to the one in which it went out.
    anu_again.click("Acknowledge Aprons")
    expect anu_again.texts(css(".settled h3")) == ["Aprons"]
    anu_again.click("Earlier week")
    expect anu_again.texts(css("h3")) == ["Notice 1", "Notice 2", "Notice 3"]
  })
}

test "each notice takes the first week with room, and stays there" {
  play(() => {
    temple = small_temple()
    (ravi, garlands) = (temple.ravi.client, temple.garlands)
    for (ahead, count) in [(0, 3), (1, 1), (2, 3)] {
      fill(temple.ravi, [garlands], count, first_week + ahead)
    }

    second = ravi.send(required([garlands], "Second", next_week))
    for title in ["A", "B"] {
      _ = temple.meera.client.send(staggered([temple.kitchen], title))
    }

    expect loads_on(temple.office, temple.kitchen, temple.bala) == [2, 0, 0, 0]
    expect to_come(temple.anu) == ["A 8–14 Mar", "B 22–28 Mar"]
    expect ravi.send(required([garlands], "Third", next_week)) fails e and e.code == "no_room"

    ravi.send(withdrawing(ravi, second))
    expect loads_on(temple.office, garlands, temple.anu) == [3, 2, 3, 1]
    wait_until(start_of(first_week + 2))
    expect to_come(temple.anu) == ["B 22–28 Mar"]
    for week in first_week..=first_week + 2 {
      shown = temple.anu.client.send(Server.board.mine(week))
      expect not (shown.waiting + shown.settled + shown.optional).any(it => it.title == "B")
      expect shown.later.size == if week == first_week + 2 { 1 } else { 0 }
    }
  })
}

test "a staggered notice and an ordinary one can't both take someone's last place" {
  play(() => {
    temple = small_temple()
    fill(temple.ravi, [temple.garlands], 3)
    fill(temple.ravi, [temple.garlands], 2, next_week)
    meera_first = each(0, 1)
    simulate(only: [], () => {
      replies = tasks.map_index(2, i => {
        if i == meera_first {
          temple.meera.client.post_call(staggered([temple.kitchen], "Aprons"))
        } else {
          temple.ravi.client.post_call(required([temple.garlands], "Roses", next_week))
        }
      })

      expect replies[meera_first].status() == 200
      if replies[1 - meera_first].status() == 200 {
        expect to_come(temple.anu) == ["Aprons 15–21 Mar"]
      } else {
        expect replies[1 - meera_first].contains("Anu is already full next week")
        expect to_come(temple.anu) == ["Aprons 8–14 Mar"]
      }

      expect loads_on(temple.office, temple.kitchen, temple.anu)[1] == 3
    })
  })
}

test "withdrawing gives room back just to those whose week hasn't come" {
  play(() => {
    (temple, id) = with_aprons()
    meera = temple.meera.client
    expect change(temple.meera, id, it => it.title = "Pots") fails e
      and e.message.contains("has gone out")
    is_too_late = each(false, true)
    wait_until(if is_too_late { start_of(next_week) } else { moment("2027-03-03T12:00:00Z") })
    meera.send(withdrawing(meera, id))
    expect load_of(temple.bala, first_week) == 1
    expect to_come(temple.anu).is_empty()

    wait(one_week)
    board = temple.anu.client.send(Server.board.mine(next_week))
    expect board.load == if is_too_late { 1 } else { 0 }
    expect board.waiting.size == 3 and board.settled.size == board.load
  })
}

test "someone who is let off by a withdrawal sees just its title, under the week that it went out" {
  play(() => {
    temple = small_temple()
    meera = temple.meera.client
    fill(temple.ravi, [temple.garlands], 3)
    id = meera.send(Server.posting.post(Posting {
      team_ids: [temple.kitchen],
      title: "Aprons",
      body: "Bring one.",
      kind: :staggered,
      week: first_week,
    }))

    meera.send(withdrawing(meera, id))
    anu = temple.anu.client.open_tab("/")
    expect anu.texts(css(".optional h2, .optional h3, .optional .status"))
      == ["Optional reading", "Aprons", "This notice has been withdrawn."]
    expect not anu.screen().contains("Bring one.")
    anu.close()
    expect meera.send(Server.tracking.one(id)).receipts.map(it => it.name) == ["Bala"]

    wait_until(start_of(next_week))
    expect load_of(temple.anu) == 0
    expect not temple.anu.client.open_tab("/").screen().contains("Aprons")
  })
}

// Ravi fills Anu's and Devi's week, and the coordinator posts to both teams.
fn with_fire_drill() -> (Temple, Text) {
  temple = small_temple()
  fill(temple.ravi, [temple.garlands], 3)
  id = temple.office.client.send(staggered([temple.kitchen, temple.garlands], "Fire drill"))
  (temple, id)
}

test "someone who leaves all its teams is let off, and just reads it if they come back" {
  play(() => {
    (temple, id) = with_fire_drill()
    (anu, kitchen, garlands) = (temple.anu.client, temple.kitchen, temple.garlands)
    for someone in [temple.meera, temple.ravi, temple.bala] {
      expect waiting_for(someone).map(it => it.id) == [id]
    }

    for someone in [temple.anu, temple.devi] {
      expect loads_on(temple.office, garlands, someone) == [3, 1, 0, 0]
    }

    anu.send(Server.roster.leave(kitchen))
    expect loads_on(temple.office, garlands, temple.anu) == [3, 1, 0, 0]
    anu.send(Server.roster.leave(garlands))
    temple.office.client.send(Server.roster.add(kitchen, [temple.anu.id]))
    expect loads_on(temple.office, kitchen, temple.anu) == [3, 0, 0, 0]
    expect anu.send(Server.board.mine(none)).optional.map(it => it.id) == [id]

    wait_until(start_of(next_week))
    expect anu.send(Server.board.acknowledge(id)) fails e and e.kind is :not_found
  })
}

test "a team isn't closed while anyone is still to be asked for one of its notices" {
  play(() => {
    (temple, id) = with_fire_drill()
    office = temple.office.client

    // That leaves only Devi, who isn't in the kitchen.
    office.send(Server.people.set_disabled(temple.anu.id, true))
    (team_id, name) = each((temple.garlands, "Garlands"), (temple.kitchen, "Kitchen"))
    closing = Server.teams.close(team_id, Seen.of(TeamDetails { name }))
    expect office.send(closing) fails e and e.message.contains("still to be asked")
    match each("wait", "withdraw", "leave") {
      "wait" => wait_until(start_of(next_week))
      "withdraw" => office.send(withdrawing(office, id))
      else => temple.devi.client.send(Server.roster.leave(temple.garlands))
    }

    office.send(closing)
  })
}

test "a newcomer gets the ordinary notices first, and a change works out the weeks again" {
  play(() => {
    temple = small_temple()
    (meera, devi, kitchen) = (temple.meera.client, temple.devi.client, temple.kitchen)
    temple.anu.client.send(Server.roster.leave(kitchen))
    fill(temple.ravi, [temple.garlands], 2, next_week)
    s = meera.send(staggered([kitchen], "Ss", next_week))
    r = meera.send(required([kitchen], "R", next_week))
    take_on(temple.meera, kitchen, temple.devi)
    expect loads_on(temple.office, kitchen, temple.devi) == [0, 3, 1, 0]

    change(temple.meera, s, it => it.title = "S")
    was = meera.send(Server.revising.as_posted(s))
    expect change(temple.meera, s, it => it.kind = :required) fails e and e.code == "no_room"
    expect meera.send(Server.revising.as_posted(s)) == was and was.kind is :staggered
    change(temple.meera, r, it => it.kind = :staggered)
    expect loads_on(temple.office, kitchen, temple.devi) == [0, 3, 1, 0]

    wait_until(start_of(next_week) - 1s)
    board = devi.send(Server.board.mine(none))
    expect (board.waiting + board.later + board.settled + board.optional).is_empty()
    wait_until(start_of(next_week))
    expect devi.send(Server.board.mine(none)).waiting.any(it => it.id == r)
    expect to_come(temple.devi) == ["S 15–21 Mar"]
  })
}

test "a newcomer gets staggered notices by earliest week, and then by when they were last posted" {
  play(() => {
    temple = small_temple()
    (meera, kitchen) = (temple.meera.client, temple.kitchen)
    temple.anu.client.send(Server.roster.leave(kitchen))
    for ahead in 1..=3 { fill(temple.ravi, [temple.garlands], 2, first_week + ahead) }
    _ = meera.send(staggered([kitchen], "C", first_week + 2))
    b = meera.send(staggered([kitchen], "Bb", next_week))
    _ = meera.send(staggered([kitchen], "A", next_week))
    wait(1s)
    change(temple.meera, b, it => it.title = "B")
    take_on(temple.meera, kitchen, temple.devi)

    wait_until(start_of(next_week))
    expect to_come(temple.devi) == ["B 15–21 Mar"]
    wait_until(start_of(first_week + 2))
    expect to_come(temple.devi) == ["C 22–28 Mar"]
  })
}

test "a newcomer who has no week just reads it" {
  play(() => {
    temple = small_temple()
    last = first_week + 26
    temple.anu.client.send(Server.roster.leave(temple.kitchen))
    fill(temple.ravi, [temple.garlands], 3, last)
    id = temple.meera.client.send(staggered([temple.kitchen], "Aprons", last))
    take_on(temple.meera, temple.kitchen, temple.devi)
    wait_until(start_of(last))
    board = signed_in("Devi").send(Server.board.mine(none))
    expect board.optional.map(it => it.id) == [id] and board.later.is_empty()
  })
}

// Ravi fills Anu up to the week of 23 August, and Meera fills the one week that's left.
fn with_no_week_for_anu() -> Temple {
  temple = small_temple()
  for ahead in 0..26 { fill(temple.ravi, [temple.garlands], 3, first_week + ahead) }
  for title in ["A", "B", "C"] {
    _ = temple.meera.client.send(staggered([temple.kitchen], title))
  }

  temple
}

test "nothing is posted if someone has no week" {
  play(() => {
    temple = with_no_week_for_anu()
    expect waiting_for(temple.bala).size == 3
    expect to_come(temple.anu) == ["A 30 Aug – 5 Sep", "B 30 Aug – 5 Sep", "C 30 Aug – 5 Sep"]

    // The 26 weeks are counted from this one, and not from the notice's.
    (week, when) = each((first_week, "this week"), (next_week, "next week"))
    expect temple.meera.client.send(staggered([temple.kitchen], "D", week)) fails e
      and e.code == "no_room"
      and e.message
        == "Not posted: Anu is already full {when}, and in every later week that can be scheduled."
    expect loads_on(temple.office, temple.kitchen, temple.bala) == [3, 0, 0, 0]
  })
}

test "a staggered notice goes out even if everyone is full, and an exception leaves its weeks alone" {
  play(() => {
    temple = small_temple()
    fill(temple.meera, [temple.kitchen], 3)
    id = temple.meera.client.send(staggered([temple.kitchen], "Aprons"))
    expect change(temple.meera, id, it => it.title = "Pots") fails e
      and e.message.contains("has gone out")
    _ = temple.meera.client.send(urgent([temple.kitchen], "Gas leak"))
    temple.office.client.send(Server.exceptions.grant(first_request(temple), ""))
    for someone in [temple.anu, temple.bala] {
      expect to_come(someone) == ["Aprons 8–14 Mar"]
      expect loads_on(temple.office, temple.kitchen, someone) == [4, 1, 0, 0]
    }
  })
}

// ## The form

test "a leader who is held up sees who would be asked later, and staggers the notice" {
  play(() => {
    temple = small_temple()
    fill(temple.ravi, [temple.garlands], 3)
    expect temple.meera.client.send(required([temple.kitchen], "Aprons")) fails e
      and e.code == "no_room"
    tab = start_notice(temple.meera, "Aprons")
    expect tab.is_disabled("Post now")
    tab.click("Make it staggered")
    expect tab.is_checked("Staggered") and tab.is_visible("1 of 2 would be asked later")
    expect tab.texts(css(".own-weeks .name")) == ["Anu"]
    expect tab.texts(css(".own-weeks strong")) == ["8–14 Mar"]

    // Her screen is out of date when it arrives, and there's no second look.
    tab.set_network(:late_request(2s))
    tab.click("Post now")
    fill(temple.ravi, [temple.garlands], 3, next_week)
    tab.set_network(:ok)
    wait(10s)
    expect tab.texts(css("td .status")) == ["Not yet", "To be asked 15–21 Mar"]
  })
}

test "the form gives each person's first week with room, from the week that's chosen" {
  play(() => {
    temple = with_anu_full()
    fill(temple.ravi, [temple.garlands], 3, first_week + 3)
    fill(temple.meera, [temple.kitchen], 3, first_week + 4)
    tab = start_notice(temple.office, "Fire drill")
    for choice in ["Kitchen", "Garlands", "Staggered"] { tab.click(choice) }
    expect tab.texts(css(".own-weeks strong")) == ["15–21 Mar", "15–21 Mar"]
    tab.click("15–21 Mar")
    expect tab.is_visible("Everyone has room in the week of 15 Mar.")
    tab.click("22–28 Mar")
    expect tab.texts(css(".own-weeks .name")) == ["Anu", "Devi"]
    expect tab.texts(css(".own-weeks strong")) == ["5–11 Apr", "29 Mar – 4 Apr"]
    tab.click("Schedule for 22–28 Mar")
    expect tab.texts(css("td .name"))[3..] == ["Devi", "Anu"]
    expect tab.texts(css("td .status"))[3..]
      == ["To be asked 29 Mar – 4 Apr", "To be asked 5–11 Apr"]
  })
}

test "a staggered notice that's being changed isn't in its own way" {
  play(() => {
    temple = with_anu_full()
    fill(temple.ravi, [temple.garlands], 2, first_week + 2)
    id = temple.meera.client.send(staggered([temple.kitchen], "Aprons", next_week))
    tab = temple.meera.client.open_tab("/notices/{id}/change")
    expect tab.is_checked("Staggered") and tab.texts(css(".own-weeks strong")) == ["15–21 Mar"]
  })
}

test "the form shows who has no week" {
  play(() => {
    tab = start_notice(with_no_week_for_anu().meera, "D")
    tab.click("Staggered")
    expect tab.is_visible("It can't be posted, since 1 of 2 would have no week")
    expect tab.texts(css(".own-weeks .name")) == ["Anu", "Bala"]
    expect tab.texts(css(".own-weeks strong")) == ["No week with room", "8–14 Mar"]
    expect tab.is_disabled("Post now")
  })
}
