// The form for a notice, as leaders use it.
import calls { Seen }
import test_tabs { css }
import server/scenarios { wait }
import ./board
import ./exceptions
import ./main { play }
import ./roster
import ./teams { TeamDetails }
import ./temple {
  add_team, fill, first_request, first_week, load_of, next_week, required, small_temple,
  start_notice, start_of, urgent, wait_until, with_anu_full,
}

with scenarios, test_tabs

test "a leader posts a notice when everyone has room" {
  play(() => {
    temple = small_temple()
    tab = start_notice(temple.meera, "Aprons")
    tab.type("Message", "Bring a clean one.")
    expect tab.is_visible("It will reach 2 people.")
      and tab.is_visible("Everyone has room this week.")
    tab.click("Post now")
    expect tab.is_visible("It went out this week.") and tab.texts(css(".count")) == ["0 of 2"]
    expect tab.texts(css(".message")) == ["Bring a clean one."]
    expect temple.bala.client.open_tab("/").texts(css(".message")) == ["Bring a clean one."]

    tab.visit("/notices/new")
    expect tab.value("Title") == ""
  })
}

test "a leader sees who is full and the first week with room, and schedules it then" {
  play(() => {
    tab = start_notice(with_anu_full().meera, "Aprons")
    expect tab.texts(css(".week small"))
      == ["1 full", "1 full", "All have room", "All have room", "All have room", "All have room"]
    expect tab.is_visible("1 of 2 is already full this week")
    expect tab.texts(css(".full-people .name")) == ["Anu"]
    expect tab.texts(css(".first-room")) == ["The first week when everyone has room is 15–21 Mar."]
    expect tab.is_disabled("Post now")

    tab.click("8–14 Mar")
    expect tab.is_visible("1 of 2 is already full next week")
    tab.click("Use that week")
    tab.click("Schedule for 15–21 Mar")
    expect tab.is_visible("It goes out on Monday 15 Mar.")
  })
}

test "each week counts its own full people, and lamps show an earlier exception" {
  play(() => {
    temple = with_anu_full()
    fill(temple.meera, [temple.kitchen], 3, first_week + 2)
    _ = temple.ravi.client.send(urgent([temple.garlands], "Frost"))
    temple.office.client.send(Server.exceptions.grant(first_request(temple), ""))
    tab = start_notice(temple.meera, "Aprons")
    expect tab.texts(css(".week small"))[..4] == ["1 full", "1 full", "2 full", "All have room"]
    expect tab.count(css(".full-people .lit")) == 4
    tab.click("15–21 Mar")
    expect tab.is_visible("2 of 2 are already full in the week of 15 Mar")
    expect tab.texts(css(".full-people .name")) == ["Anu", "Bala"]
  })
}

test "if no week has room for everyone, the form offers only the other ways round" {
  play(() => {
    temple = small_temple()
    fill(temple.meera, [temple.kitchen], 3)
    expect temple.meera.client.send(required([temple.kitchen], "Fourth")) fails e
      and e.message
        == "Not posted: Anu and Bala are already full this week. Everyone has room next week."

    for ahead in 1..=26 { fill(temple.meera, [temple.kitchen], 3, first_week + ahead) }
    tab = start_notice(temple.meera, "Aprons")
    expect tab.is_visible("Somebody is full in every week of the next six months.")
    expect tab.is_visible("Make it optional") and not tab.is_visible("Use that week")
  })
}

test "each kind of notice says whether it can be sent, and the button agrees" {
  (kind, is_anu_full, says, is_blocked) = each(
    ("Required", false, "Everyone has room this week.", false),
    ("Required", true, "1 of 2 is already full this week", true),
    ("Staggered", false, "Everyone has room this week.", false),
    ("Staggered", true, "1 of 2 would be asked later", false),
    ("Optional", false, "", false),
    ("Optional", true, "", false),
    ("Urgent exception", false, "Everyone has room this week, so it needs no exception.", true),
    ("Urgent exception", true, "This would take 1 person past 3 this week", false),
  )

  play(() => {
    temple = if is_anu_full { with_anu_full() } else { small_temple() }
    tab = start_notice(temple.meera, "Aprons")
    tab.click(kind)
    expect tab.texts(css(".composer .alert, .no-room h3")).join("") == says
    expect tab.is_disabled(css(".composer footer .primary")) == is_blocked
    expect tab.count(css(".week")) == if kind == "Urgent exception" { 0 } else { 6 }
  })
}

test "a leader who is typing a reason isn't interrupted when someone else fills up" {
  play(() => {
    temple = with_anu_full()
    tab = start_notice(temple.meera, "Gas leak")
    tab.click("Ask for an exception")
    tab.type("Why can't it wait?", "The stove")
    fill(temple.ravi, [add_team("Lamps", temple.ravi, [temple.bala])], 3)
    wait(5s)
    expect tab.is_visible("This would take 2 people past 3 this week")
    expect tab.is_focused("Why can't it wait?") and tab.value("Why can't it wait?") == "The stove"
  })
}

test "a leader makes a notice optional instead" {
  play(() => {
    temple = with_anu_full()
    tab = start_notice(temple.meera, "Aprons")
    tab.click("Make it optional")
    tab.click("Post now")
    board = temple.anu.client.send(Server.board.mine(none))
    expect board.optional.map(it => it.title) == ["Aprons"] and board.load == 3
  })
}

test "of two leaders who both see room for one more, the second is told, and keeps their words" {
  play(() => {
    temple = small_temple()
    fill(temple.ravi, [temple.garlands], 2)
    (meera, ravi) = (start_notice(temple.meera, "Aprons"), start_notice(temple.ravi, "Jasmine"))

    // Meera's page would follow Ravi's notice at once. So she clicks first, and he overtakes her.
    meera.set_network(:late_request(2s))
    meera.click("Post now")
    ravi.click("Post now")
    wait(10s)
    expect ravi.is_visible("It went out this week.")
    expect meera.is_visible(
      "Not posted: Anu is already full this week. Everyone has room next week."
    )
    expect meera.value("Title") == "Aprons" and meera.texts(css(".full-people .name")) == ["Anu"]
  })
}

test "the coordinator chooses several teams, and is told of mistakes" {
  play(() => {
    tab = start_notice(small_temple().office, " ")
    expect tab.is_visible("Choose a team to see who has room.")
    tab.click("Post now")
    expect tab.is_visible("Choose at least one team.")
    tab.click("Kitchen")
    tab.click("Garlands")
    expect tab.is_visible(
      "It will reach 5 people. One is on several of these teams, and gets it just once."
    )
    tab.click("Post now")
    expect tab.is_visible("Give it a title of up to 100 characters.")
  })
}

test "a volunteer who opens the form is told that it isn't for them" {
  play(() => {
    tab = small_temple().anu.client.open_tab("/notices/new")
    expect tab.texts(css("h1")) == ["That's only for a team's leaders."]
  })
}

test "a form shows six weeks at first, and later ones on request" {
  play(() => {
    tab = start_notice(small_temple().meera, "Navaratri")
    expect tab.count(css(".week")) == 6
    tab.click("Show later weeks")
    expect tab.count(css(".week")) == 27
    tab.click("30 Aug – 5 Sep")
    tab.click("Schedule for 30 Aug – 5 Sep")
    expect tab.is_visible("It goes out on Monday 30 Aug.")
  })
}

test "a notice is posted once, whatever the network does" {
  play(() => {
    temple = small_temple()
    tab = start_notice(temple.meera, "Aprons")
    tab.set_network(each(:lost_request(1), :lost_reply(1), :repeat(5s)))
    tab.click("Post now")
    wait(45s)
    expect load_of(temple.anu) == 1
  })
}

test "a form that's left open into a new week moves on to it" {
  play(() => {
    temple = small_temple()
    wait_until(start_of(next_week) - 2m)
    tab = start_notice(temple.meera, "Aprons")
    wait(3m)
    tab.click("Post now")
    board = temple.anu.client.send(Server.board.mine(none))
    expect board.week == first_week + 1 and board.load == 1
  })
}

test "a half-written notice survives a reload, and is dropped by Cancel" {
  play(() => {
    tab = start_notice(small_temple().meera, "Aprons")
    wait(2s)
    tab.reload()
    expect tab.value("Title") == "Aprons"
    tab.click("Cancel")
    tab.click("New notice")
    expect tab.value("Title") == ""
  })
}

// ## Parts of a draft that are no longer on the screen

test "a notice can still be posted after one of its ticked teams is closed" {
  play(() => {
    temple = small_temple()
    lamps = add_team("Lamps", temple.meera, [temple.devi])
    tab = start_notice(temple.meera, "Aprons")
    tab.click("Kitchen")
    tab.click("Lamps")
    temple.office.client.send(Server.teams.close(lamps, Seen.of(TeamDetails { name: "Lamps" })))
    wait(2s)
    tab.click("Post now")
    expect tab.is_visible("Meera, to Kitchen")
  })
}

test "a reason that's too long doesn't stop a notice that needs none" {
  play(() => {
    tab = start_notice(with_anu_full().meera, "Aprons")
    tab.click("Ask for an exception")
    tab.type("Why can't it wait?", "x".repeat(501))
    tab.click("Optional")
    tab.click("Post now")
    expect tab.texts(css("main .badge")) == ["Posted", "Optional"]
  })
}

type Loss = closed | replaced | taken_off

test "a form sends just what it shows, whatever was in its draft before" {
  set_time_limit(5m)
  (loss, is_reloaded) = (each(Loss.all), each(false, true))
  (was_only_team, kind) = (each(false, true), each("Required", "Optional", "Urgent exception"))
  play(() => {
    temple = with_anu_full()
    (office, lamps) = (temple.office.client, add_team("Lamps", temple.meera, [temple.anu]))
    tab = start_notice(temple.meera, "Aprons")
    tab.click("Lamps")
    if not was_only_team { tab.click("Kitchen") }
    tab.click("Ask for an exception")
    tab.type("Why can't it wait?", "x".repeat(501))
    tab.click("Required")
    tab.click("Use that week")
    wait(2s)

    if is_reloaded { tab.visit("/teams") }
    office.send(match loss {
      :closed => Server.teams.close(lamps, Seen.of(TeamDetails { name: "Lamps" }))
      :replaced => Server.roster.set_leader(lamps, temple.meera.id, false)
      :taken_off => Server.roster.remove(lamps, temple.meera.id)
    })

    wait(2s)
    if is_reloaded {
      tab.visit("/notices/new")
      tab.click("Continue here")
    }

    // A notice never moves to a team that wasn't chosen.
    expect tab.is_checked("Kitchen") == not was_only_team
    if was_only_team { tab.click("Kitchen") }
    tab.click(kind)
    if kind == "Urgent exception" {
      expect tab.value("Why can't it wait?") == "x".repeat(501)
      tab.click("Ask the coordinator")
      expect tab.texts(css(".field-error")) == ["Keep this to 500 characters."]
      tab.type("Why can't it wait?", "It's unsafe.")
      tab.click("Ask the coordinator")
    } else {
      tab.click("Schedule for 15–21 Mar")
    }

    expect tab.texts(css("h1")) == ["Aprons"] and tab.is_visible("Meera, to Kitchen")
    expect tab.is_visible("It's unsafe.") == (kind == "Urgent exception")
  })
}

test "someone who stops being a leader can still read the notice that they were writing" {
  play(() => {
    temple = small_temple()
    tab = start_notice(temple.meera, "Aprons")
    tab.type("Message", "Bring a clean one.")
    wait(2s)
    tab.close()
    temple.office.client.send(Server.roster.set_leader(temple.kitchen, temple.meera.id, false))
    reopened = temple.meera.client.open_tab("/notices/new")
    expect reopened.is_visible("That's only for a team's leaders.")
    expect reopened.screen().contains("Bring a clean one.")
  })
}
