// Reminders, from the press to the email.
import calls { Edit }
import tasks
import test_tabs { css }
import server/scenarios {
  Checkpoint, becomes_true, checkpoint, kill, mail_relay_address, set_peer, start, wait,
}
import ../share/weeks { Week }
import ./account { address_of }
import ./board
import ./clock
import ./exceptions
import ./main { play }
import ./people
import ./relay
import ./roster
import ./temple {
  Person, Temple, fill, first_request, first_week, load_of, mail_to, moment, next_week, optional,
  person, required, small_temple, staggered, start_of, urgent, wait_until, withdrawing,
}

with scenarios

fn press(someone: Person, id: Str) -> Int { someone.client.send(Server.reminding.remind(id)) }

// Each reminder that has been mailed, as in "Meera to Anu", in the order of their readers' names.
fn mailed(since: Checkpoint) -> List<Text> {
  wait(5s)
  ["Anu", "Bala", "Coordinator", "Devi", "Meera", "Ravi"].flat_map(name => {
    mail_to(name, since, subject: "A reminder").map(line => "{line.cut(' ').0} to {name}")
  })
}

fn fire_drill(temple: Temple) -> Text {
  temple.office.client.send(required([temple.kitchen, temple.garlands], "Fire drill"))
}

test "a reminder goes to whoever hasn't acknowledged, and leaves their board as it was" {
  play(() => {
    temple = small_temple()
    id = temple.meera.client.send(required([temple.kitchen], "Aprons"))
    temple.bala.client.send(Server.board.acknowledge(id))
    wait(48h)
    (since, before) = (checkpoint(), temple.anu.client.send(Server.board.mine(none)))
    expect press(temple.meera, id) == 1
    expect mailed(since) == ["Meera to Anu"] and since.outgoing_calls("MAIL").size == 1
    email = copy since.outgoing_calls("MAIL")[0]
    expect email.body.trim().lines()
      == ["Meera is waiting for you to acknowledge a notice:", "", "https://app.example"]
    expect not email.contains("Aprons")
    expect temple.anu.client.send(Server.board.mine(none)) == before and before.load == 1
  })
}

test "nobody is reminded of a notice again, even after a restart" {
  play(() => {
    (temple, since) = (small_temple(), checkpoint())
    aprons = temple.meera.client.send(required([temple.kitchen], "Aprons"))
    pots = temple.meera.client.send(required([temple.kitchen], "Pots"))
    expect press(temple.meera, aprons) == 2
    expect press(temple.meera, aprons) == 0
    wait_until(moment("2027-03-10T09:00:00Z"))
    kill()
    start([])
    expect press(temple.meera, aprons) == 0
    expect mailed(since) == ["Meera to Anu", "Meera to Bala"]

    later = checkpoint()
    expect press(temple.meera, pots) == 2
    expect mailed(later) == ["Meera to Anu", "Meera to Bala"]
  })
}

test "the leader of one of a notice's teams reminds only their own people" {
  play(() => {
    (temple, since) = (small_temple(), checkpoint())
    id = fire_drill(temple)
    expect press(temple.ravi, id) == 2
    expect mailed(since) == ["Ravi to Anu", "Ravi to Devi"]
    expect press(temple.office, id) == 3
    expect mailed(since) == [
      "Ravi to Anu",
      "Coordinator to Bala",
      "Ravi to Devi",
      "Coordinator to Meera",
      "Coordinator to Ravi",
    ]
  })
}

test "of two leaders who press at once, only one reminds someone on both teams" {
  play(() => {
    (temple, since) = (small_temple(), checkpoint())
    (id, leaders, meera) = (fire_drill(temple), [temple.meera, temple.ravi], each(0, 1))
    told = simulate(only: [], () => tasks.map_index(2, i => press(leaders[(i + meera) % 2], id)))
    expect told.sorted() == [1, 2]
    to_anu: Text = if told[meera] == 2 { "Meera to Anu" } else { "Ravi to Anu" }
    expect mailed(since) == [to_anu, "Meera to Bala", "Ravi to Devi"]
  })
}

test "Remind is refused to anyone who can't see the notice's list" {
  play(() => {
    (temple, since) = (small_temple(), checkpoint())
    id = temple.meera.client.send(required([temple.kitchen], "Aprons"))
    for outsider in [temple.anu, temple.ravi] {
      expect press(outsider, id) fails e and e.kind is :not_found
    }

    expect press(temple.office, "no such notice") fails e and e.kind is :not_found
    expect mailed(since).is_empty()
  })
}

test "Remind is refused for a notice that's optional, withdrawn or not yet out" {
  play(() => {
    (temple, since) = (small_temple(), checkpoint())
    (meera, kitchen) = (temple.meera.client, [temple.kitchen].list())
    aprons = meera.send(required(kitchen, "Aprons"))
    meera.send(withdrawing(meera, aprons))
    fill(temple.ravi, [temple.garlands], 2)
    declined = meera.send(urgent(kitchen, "Knives"))
    temple.office.client.send(Server.exceptions.decline(first_request(temple), ""))
    not_out = "That notice hasn't gone out."
    refusals: List<(Text, Str)> = [
      (aprons, "That notice has been withdrawn."),
      (meera.send(optional(kitchen, "Tip")), "Nobody has to acknowledge that notice."),
      (meera.send(required(kitchen, "Pots", first_week + 1)), not_out),
      (meera.send(staggered(kitchen, "Pans", first_week + 1)), not_out),
      (meera.send(urgent(kitchen, "Gas leak")), not_out),
      (declined, not_out),
    ]

    for (id, why) in refusals {
      expect press(temple.meera, id) fails e and e.message == why
      expect press(temple.office, id) fails e and e.message == why
    }

    expect mailed(since).is_empty()
  })
}

test "a reminder that has to wait only goes if it's still needed" {
  play(() => {
    temple = small_temple()
    meera = temple.meera.client
    aprons = meera.send(required([temple.kitchen], "Aprons"))
    pots = meera.send(required([temple.kitchen], "Pots"))
    wait(1m)
    set_peer("smtp", :down)
    expect press(temple.meera, aprons) == 2 and press(temple.meera, pots) == 2
    wait(5s)
    temple.bala.client.send(Server.board.acknowledge(aprons))
    meera.send(withdrawing(meera, pots))
    kill()
    start([])
    since = checkpoint()
    set_peer("smtp", :ok)
    wait(1h)
    expect mailed(since) == ["Meera to Anu"] and since.outgoing_calls("MAIL").size == 1
  })
}

test "someone who has left and is past three is reminded, but a disabled account isn't" {
  play(() => {
    (temple, since) = (small_temple(), checkpoint())
    office = temple.office.client
    fill(temple.ravi, [temple.garlands], 3)
    id = temple.meera.client.send(urgent([temple.kitchen], "Gas leak"))
    office.send(Server.exceptions.grant(first_request(temple), ""))
    temple.anu.client.send(Server.roster.leave(temple.kitchen))
    office.send(Server.people.set_disabled(temple.bala.id, true))
    wait_until(moment("2027-03-10T09:00:00Z"))
    expect press(temple.meera, id) == 1
    expect mailed(since) == ["Meera to Anu"]
    expect (load_of(temple.anu, first_week), load_of(temple.anu, first_week + 1)) == (4, 0)

    // Being skipped didn't use up Bala's reminder.
    office.send(Server.people.set_disabled(temple.bala.id, false))
    expect press(temple.meera, id) == 1
    expect mailed(since) == ["Meera to Anu", "Meera to Bala"]
  })
}

test "nobody is reminded of a staggered notice before their own week" {
  play(() => {
    (temple, since) = (small_temple(), checkpoint())
    fill(temple.ravi, [temple.garlands], 3)
    id = temple.meera.client.send(staggered([temple.kitchen], "Aprons"))
    expect press(temple.meera, id) == 1
    wait_until(start_of(next_week) - 1m)
    expect press(temple.meera, id) == 0
    expect mailed(since) == ["Meera to Bala"]
    wait(2m)
    expect press(temple.meera, id) == 1
    expect mailed(since) == ["Meera to Anu", "Meera to Bala"]
  })
}

test "someone whose invitation has been withdrawn isn't counted as reminded" {
  play(() => {
    temple = small_temple()
    office = temple.office.client
    office.send(Server.people.invite("Gita", address_of("Gita"), :volunteer))
    gita = office.send(Server.people.list()).first_where(it => it.name == "Gita")?.id else never
    office.send(Server.roster.add(temple.kitchen, [gita]))
    id = temple.meera.client.send(required([temple.kitchen], "Aprons"))
    office.send(Server.people.withdraw(gita))
    expect press(temple.meera, id) == 2
  })
}

// ## The notice's page

test "the page says how many were reminded, and each one's line says when" with test_tabs {
  play(() => {
    temple = small_temple()
    id = temple.meera.client.send(required([temple.kitchen], "Aprons"))
    temple.bala.client.send(Server.board.acknowledge(id))
    wait(48h)
    tab = temple.meera.client.open_tab("/notices/{id}")
    expect tab.texts(css("td .status")) == ["Not yet", "2 days ago"]
    tab.click("Remind")
    expect tab.is_visible("Reminded 1 person.")
    expect tab.texts(css("td .name")) == ["Anu", "Bala"]
    expect tab.texts(css("td .status")) == ["Not yet, reminded 3 Mar", "2 days ago"]

    temple.anu.client.send(Server.board.acknowledge(id))
    wait(10m)
    expect tab.texts(css("td .status.success")) == ["10 minutes ago", "2 days ago"]
    expect not tab.screen().contains("reminded")
  })
}

test "a second press has nobody to remind, and a lost reply isn't a second press" with test_tabs {
  play(() => {
    (temple, since) = (small_temple(), checkpoint())
    id = temple.meera.client.send(required([temple.kitchen], "Aprons"))
    tab = temple.meera.client.open_tab("/notices/{id}")
    tab.set_network(each(:ok, :lost_reply(1)))
    tab.click("Remind")
    expect becomes_true(30s, () => tab.is_visible("Reminded 2 people."))
    tab.click("Remind")
    expect tab.is_visible("There's nobody to remind.")
    expect mailed(since) == ["Meera to Anu", "Meera to Bala"]
  })
}

test "the leader of one of a notice's teams has the button, and sees another's reminders"
    with test_tabs {
  play(() => {
    temple = small_temple()
    id = fire_drill(temple)
    temple.ravi.client.open_tab("/notices/{id}").click("Remind")
    tab = temple.meera.client.open_tab("/notices/{id}")
    expect tab.texts(css("td .name")) == ["Anu", "Bala", "Meera"]
    expect tab.texts(css("td .status")) == ["Not yet, reminded 1 Mar", "Not yet", "Not yet"]
  })
}

test "only a required notice that's out and isn't withdrawn has the button" with test_tabs {
  play(() => {
    temple = small_temple()
    (meera, kitchen) = (temple.meera.client, [temple.kitchen].list())
    aprons = meera.send(required(kitchen, "Aprons"))
    fill(temple.ravi, [temple.garlands], 2)
    granted = meera.send(urgent(kitchen, "Gas leak"))
    temple.office.client.send(Server.exceptions.grant(first_request(temple), ""))
    tab = meera.open_tab("/notices")
    for (id, has_button) in [
      (meera.send(optional(kitchen, "Tip")), false),
      (meera.send(required(kitchen, "Pots", first_week + 1)), false),
      (meera.send(urgent(kitchen, "Knives")), false),
      (meera.send(staggered(kitchen, "Pans")), true),
      (granted, true),
      (aprons, true),
    ] {
      tab.visit("/notices/{id}")
      expect tab.is_visible("Withdraw") and tab.is_visible("Remind") == has_button
    }

    tab.click("Remind")
    meera.send(withdrawing(meera, aprons))
    wait(10s)
    expect not tab.is_visible("Remind") and not tab.screen().contains("Not yet")
  })
}

test "the day of a reminder is by the temple's clock" with test_tabs {
  play(() => {
    temple = small_temple()
    (zone_name, day) = each(("UTC", "3 Mar"), ("Asia/Kolkata", "4 Mar"))
    _ = temple.office.client.send(Server.clock.set_zone(Edit.of("UTC", zone_name)))
    id = temple.meera.client.send(required([temple.kitchen], "Aprons"))
    wait_until(moment("2027-03-03T20:00:00Z"))
    _ = press(temple.meera, id)
    wait(48h)
    tab = temple.meera.client.open_tab("/notices/{id}")
    expect tab.texts(css("td .status")) == ["Not yet, reminded {day}", "Not yet, reminded {day}"]
  })
}

test "on a phone, the list fits the screen and keeps its dates on one line" with test_tabs {
  set_time_limit(2m)
  play(() => {
    temple = small_temple()
    temple.office.client.send(Server.roster.add(temple.kitchen, [person("Venkatanarasimha").id]))
    week: Week = first_week + 3
    wait_until(moment("2027-03-24T02:00:00Z"))
    fill(temple.ravi, [temple.garlands], 3, week)
    id = temple.meera.client.send(staggered([temple.kitchen], "Aprons", week))
    _ = press(temple.meera, id)
    tab = temple.meera.client.open_tab("/notices/{id}")
    expect tab.texts(css("td .date")) == ["24 Mar", "24 Mar", "29 Mar – 4 Apr"]
    one_line = tab.bounding_boxes(css("td .date"))[0].height
    for width in [320, 360, 390] {
      tab.resize(width, 900)
      card = tab.bounding_box(css(".card", showing: "Remind"))
      expect tab.bounding_boxes(css("td .date")).all(date => date.height == one_line)
      expect tab.bounding_boxes(css("td")).all(cell => cell.x + cell.width <= card.x + card.width)
      expect not tab.overflows_horizontally(css("html"))
    }
  })
}

// ## Once at most, whatever fails

test "a crash or a lost reply never sends a reminder twice" {
  set_time_limit(5m)
  play(() => {
    temple = small_temple()
    id = temple.meera.client.send(required([temple.kitchen], "Aprons"))
    temple.bala.client.send(Server.board.acknowledge(id))
    wait(1m)
    since = checkpoint()
    simulate(() => {
      _ = temple.meera.client.post_call(Server.reminding.remind(id))
      wait(1s)
    })

    _ = press(temple.office, id)
    wait(1h)
    expect mailed(since).size <= 1
  })
}

test "a reminder is tried again if the relay put it off, but not if the relay may have taken it" {
  play(() => {
    temple = small_temple()
    id = temple.meera.client.send(required([temple.kitchen], "Aprons"))
    wait(1m)
    since = checkpoint()

    // With `drop` and `stall`, the relay takes each email and never says so.
    set_peer("smtp", each(:status(451), :down, :drop, :stall))
    expect press(temple.meera, id) == 2
    wait(20m)
    set_peer("smtp", :ok)
    wait(1h)
    expect mailed(since) == ["Meera to Anu", "Meera to Bala"]
  })
}

test "a reminder is tried again if the relay puts it off after reading it all" {
  play(() => {
    temple = small_temple()
    id = temple.meera.client.send(required([temple.kitchen], "Aprons"))
    temple.bala.client.send(Server.board.acknowledge(id))
    wait(1m)
    start(["SMTP=127.0.0.1:2525"])
    expect press(temple.meera, id) == 1
    expect relay.read_email_and_answer(each("451 try later", "421 closing")).contains("A reminder")

    since = checkpoint()
    start(["SMTP={mail_relay_address("smtp")}"])
    wait(1h)
    expect mailed(since) == ["Meera to Anu"]
  })
}
