import calls { Edit }
import test_tabs { css }
import tzdata
import server/scenarios { checkpoint, kill, start, stored_rows, wait }
import ../share/weeks
import ../share/weeks { Week }
import ./clock
import ./exceptions
import ./main { play }
import ./people
import ./roster
import ./temple {
  fill, first_request, first_week, from_meera, from_meera_to, mail_to, moment, next_week, optional,
  required, scene_time, small_temple, staggered, start_of, urgent, wait_until, with_anu_full,
  with_three_weeks_to_ask, withdrawing,
}

with scenarios

test "a required notice is mailed once to each person, and an optional one isn't" {
  play(() => {
    (temple, since) = (small_temple(), checkpoint())
    _ = temple.office.client.send(required([temple.kitchen, temple.garlands], "Fire drill"))
    _ = temple.meera.client.send(optional([temple.kitchen], "Tip"))
    wait(1h)
    names = ["Anu", "Bala", "Devi", "Meera", "Ravi", "Coordinator"]
    expect names.map(name => mail_to(name, since).size) == [1, 1, 1, 1, 1, 0]
    expect not since.outgoing_calls("MAIL").any(call => call.contains("Fire drill"))
  })
}

test "a scheduled notice is mailed on its Monday morning, even after a restart, unless it's withdrawn" {
  play(() => {
    (temple, since) = (small_temple(), checkpoint())
    meera = temple.meera.client
    _ = meera.send(required([temple.kitchen], "Pots", first_week + 1))
    id = meera.send(required([temple.kitchen], "Pans", first_week + 1))
    wait(24h)
    meera.send(withdrawing(meera, id))
    kill()
    start([])
    wait_until(start_of(next_week) + 7h - 10m)
    expect mail_to("Anu", since).is_empty()
    wait(20m)
    expect mail_to("Anu", since) == [from_meera]
  })
}

test "a notice that was scheduled before the clock was set isn't mailed in the night" {
  play(() => {
    (temple, since) = (small_temple(), checkpoint())
    _ = temple.meera.client.send(required([temple.kitchen], "Pots", first_week + 1))
    wait(1h)
    _ = temple.office.client.send(Server.clock.set_zone(Edit.of("UTC", "America/New_York")))

    wait_until(moment("2027-03-08T06:50:00-05:00"))
    expect mail_to("Anu", since).is_empty()
    wait(20m)
    expect mail_to("Anu", since) == [from_meera]
  })
}

// The scene is this many hours old when it's first 07:00 on the next Monday somewhere.
const hours_until_any_morning = 152

fn next_monday_in(zone_name: Str) -> Moment {
  (tzdata.load(zone_name) else never).start_of_day(weeks.monday(first_week + 1))
}

test "a scheduled notice is mailed once, at 7 on its Monday by the temple's clock as it is then" (
  first_zone: u16,
  second_zone: u16,
  hours_before: u8,
) {
  set_time_limit(5m)
  names = tzdata.names()
  (first, second) = (names[Int(first_zone) % names.size], names[Int(second_zone) % names.size])
  play(() => {
    (temple, since) = (small_temple(), checkpoint())
    _ = temple.office.client.send(Server.clock.set_zone(Edit.of("UTC", first)))
    _ = temple.meera.client.send(required([temple.kitchen], "Pots", first_week + 1))
    wait(1h * (hours_until_any_morning - 1 - Int(hours_before) % hours_until_any_morning))
    is_too_soon = next_monday_in(second) <= scene_time() < next_monday_in(first)
    reply = temple.office.client.post_call(Server.clock.set_zone(Edit.of(first, second)))
    expect if is_too_soon { reply.contains("already Monday there") } else { reply.status() == 200 }

    seven = next_monday_in(if is_too_soon { first } else { second }) + 7h
    wait_until(seven - 1m)
    expect temple.office.client.send(Server.clock.settings()).local_time
      .starts_with("Monday 8 March, 06:5")
    expect mail_to("Anu", since).is_empty()
    wait(2m)
    expect mail_to("Anu", since) == [from_meera]
    wait(48h)
    expect mail_to("Anu", since) == [from_meera]
  })
}

test "the coordinator is told of a request, and its leader of the answer" {
  play(() => {
    temple = with_anu_full()
    wait(1m)
    since = checkpoint()
    _ = temple.meera.client.send(urgent([temple.kitchen], "Gas leak"))
    wait(1m)
    expect mail_to("Coordinator", since) == ["Meera has asked for an urgent exception:"]
    expect mail_to("Anu", since).is_empty()

    (seen, is_granted) = (first_request(temple), each(true, false))
    temple.office.client.send(
      if is_granted {
        Server.exceptions.grant(seen, "")
      } else {
        Server.exceptions.decline(seen, "")
      }
    )
    wait(1m)
    expect mail_to("Meera", since) == ["The coordinator has answered your request:"]
    expect mail_to("Anu", since).join("") == if is_granted { from_meera } else { "" }
  })
}

test "one coordinator's request is mailed to the other, whose grant names him" with test_tabs {
  play(() => {
    temple = small_temple()
    (office, bala) = (temple.office.client, temple.bala.client)
    office.send(Server.people.set_role(temple.bala.id, :coordinator))
    fill(temple.ravi, [temple.garlands], 3)
    wait(1m)
    asked = checkpoint()
    id = office.send(urgent([temple.garlands], "Frost"))
    wait(1m)
    expect asked.outgoing_calls("MAIL").size == 1
    expect mail_to("Bala", asked, subject: "A request for an exception").size == 1

    granted = checkpoint()
    bala.send(Server.exceptions.grant(first_request(temple), "Just this once."))
    wait(1m)
    expect granted.outgoing_calls("MAIL").size == 4
    expect mail_to("Coordinator", granted, subject: "Your request for an exception").size == 1
    for name in ["Anu", "Devi", "Ravi"] {
      expect mail_to(name, granted, subject: "An urgent notice for you").size == 1
    }

    tab = temple.ravi.client.open_tab("/notices/{id}")
    expect tab.texts(css(".remark small")) == ["Why it can't wait", "Bala granted the exception"]
    expect tab.texts(css(".remark .message")) == ["It's unsafe.", "Just this once."]
  })
}

// ## Staggered notices

test "a staggered notice is mailed once to each person, at 7 in their own week, even after a restart" {
  play(() => {
    (temple, since) = (with_anu_full(), checkpoint())
    goes_out: Week = first_week + each(0, 1)
    _ = temple.meera.client.send(staggered([temple.kitchen], "Aprons", goes_out))
    wait(1m)
    expect from_meera_to(["Anu", "Bala"], since) == [0, if goes_out == first_week { 1 } else { 0 }]
    wait_until(start_of(first_week + 2) + 1h)
    kill()
    start([])
    wait_until(start_of(first_week + 2) + 7h - 1m)
    expect from_meera_to(["Anu", "Bala"], since) == [0, 1]
    wait(2m)
    expect from_meera_to(["Anu", "Bala"], since) == [1, 1]
    wait_until(moment("2027-03-23T08:00:00Z"))
    expect from_meera_to(["Anu", "Bala"], since) == [1, 1]
  })
}

test "a server that was down for weeks mails those whose week it missed, and nobody before 7" {
  play(() => {
    (temple, since) = (with_anu_full(), checkpoint())
    _ = temple.meera.client.send(staggered([temple.kitchen], "Aprons", first_week + 1))
    wait(1m)
    kill()
    wait_until(start_of(first_week + 2) + 3h)
    start([])
    wait(1m)
    expect from_meera_to(["Anu", "Bala"], since) == [0, 1]
    wait(4h)
    expect from_meera_to(["Anu", "Bala"], since) == [1, 1]
  })
}

test "someone who is let off a staggered notice before their week is never mailed about it" {
  play(() => {
    (temple, since) = (with_anu_full(), checkpoint())
    meera = temple.meera.client
    id = meera.send(staggered([temple.kitchen], "Aprons"))
    wait(48h)
    if each(true, false) {
      meera.send(withdrawing(meera, id))
    } else {
      meera.send(Server.roster.remove(temple.kitchen, temple.anu.id))
      temple.office.client.send(Server.roster.add(temple.kitchen, [temple.anu.id]))
    }

    wait_until(start_of(first_week + 3))
    expect from_meera_to(["Anu", "Bala"], since) == [0, 1]
  })
}

test "the mail for someone's own week follows the temple's clock" {
  play(() => {
    (temple, since) = (with_anu_full(), checkpoint())
    _ = temple.meera.client.send(staggered([temple.kitchen], "Aprons"))
    wait(1h)
    zone_name = each("America/New_York", "Asia/Kolkata")
    _ = temple.office.client.send(Server.clock.set_zone(Edit.of("UTC", zone_name)))
    midnight = (tzdata.load(zone_name) else never).start_of_day(weeks.monday(first_week + 2))
    wait_until(midnight + 7h - 1m)
    expect from_meera_to(["Anu", "Bala"], since) == [0, 1]
    wait(2m)
    expect from_meera_to(["Anu", "Bala"], since) == [1, 1]
  })
}

test "each later week is mailed in turn, even if the one before it had nobody left to ask" {
  play(() => {
    since = checkpoint()
    temple = with_three_weeks_to_ask()
    has_left = each(false, true)
    if has_left { temple.anu.client.send(Server.roster.leave(temple.kitchen)) }
    to_anu = if has_left { 0 } else { 1 }
    wait_until(start_of(first_week + 4) + 7h - 1m)
    expect from_meera_to(["Bala", "Anu", "Devi"], since) == [1, to_anu, 0]
    wait(2m)
    expect from_meera_to(["Bala", "Anu", "Devi"], since) == [1, to_anu, 1]
    expect stored_rows("announcements").is_empty()
  })
}

test "a server that missed several of a notice's weeks mails each of them once" {
  play(() => {
    since = checkpoint()
    _ = with_three_weeks_to_ask()
    kill()
    wait_until(start_of(first_week + 5))
    start([])
    wait(1h)
    expect from_meera_to(["Bala", "Anu", "Devi"], since) == [1, 1, 1]
  })
}
