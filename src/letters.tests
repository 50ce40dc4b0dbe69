import calls { Edit, Seen }
import random
import test_tabs { css }
import tzdata
import server/scenarios {
  Checkpoint, PeerResponse, checkpoint, kill, power_loss, set_peer, start, stored_rows,
  mail_relay_address, wait,
}
import ../share/weeks
import ../share/weeks { Week }
import ./board
import ./clock
import ./exceptions
import ./main { play }
import ./people
import ./posting { Kind }
import ./relay
import ./reminding
import ./revising
import ./roster
import ./temple {
  Person, Temple, add_team, change, fill, first_request, first_week, mail_to, moment, next_week,
  optional, person, required, scene_time, small_temple, staggered, start_of, urgent, wait_until,
  waiting_for, with_anu_full, withdrawing,
}
import ./tracking

with scenarios

const from_meera = "Meera has posted a notice. Please read and acknowledge it:"

test "a required notice is mailed once to each person, and an optional one isn't" {
  play(() => {
    (temple, since) = (small_temple(), checkpoint())
    _ = temple.office.client.send(required([temple.kitchen, temple.garlands], "Fire drill"))
    _ = temple.meera.client.send(optional([temple.kitchen], "Tip"))
    wait(1h)
    names = ["Anu", "Bala", "Devi", "Meera", "Ravi", "Coordinator"]
    expect names.map(name => mail_to(name, since).size) == [1, 1, 1, 1, 1, 0]
    expect not since.outgoing_calls("MAIL").any(call => call.contains("Fire drill"))
  })
}

test "a scheduled notice is mailed on its Monday morning, even after a restart, unless it's withdrawn" {
  play(() => {
    (temple, since) = (small_temple(), checkpoint())
    meera = temple.meera.client
    _ = meera.send(required([temple.kitchen], "Pots", first_week + 1))
    id = meera.send(required([temple.kitchen], "Pans", first_week + 1))
    wait(24h)
    meera.send(withdrawing(meera, id))
    kill()
    start([])
    wait_until(start_of(next_week) + 7h - 10m)
    expect mail_to("Anu", since).is_empty()
    wait(20m)
    expect mail_to("Anu", since) == [from_meera]
  })
}

test "a notice that was scheduled before the clock was set isn't mailed in the night" {
  play(() => {
    (temple, since) = (small_temple(), checkpoint())
    _ = temple.meera.client.send(required([temple.kitchen], "Pots", first_week + 1))
    wait(1h)
    _ = temple.office.client.send(Server.clock.set_zone(Edit.of("UTC", "America/New_York")))

    wait_until(moment("2027-03-08T06:50:00-05:00"))
    expect mail_to("Anu", since).is_empty()
    wait(20m)
    expect mail_to("Anu", since) == [from_meera]
  })
}

// The scene is this many hours old when it's first 07:00 on the next Monday somewhere.
const hours_until_any_morning = 152

fn next_monday_in(zone_name: Str) -> Moment {
  (tzdata.load(zone_name) else never).start_of_day(weeks.monday(first_week + 1))
}

test "a scheduled notice is mailed once, at 7 on its Monday by the temple's clock as it is then" (
  first_zone: u16,
  second_zone: u16,
  hours_before: u8,
) {
  set_time_limit(5m)
  names = tzdata.names()
  (first, second) = (names[Int(first_zone) % names.size], names[Int(second_zone) % names.size])
  play(() => {
    (temple, since) = (small_temple(), checkpoint())
    _ = temple.office.client.send(Server.clock.set_zone(Edit.of("UTC", first)))
    _ = temple.meera.client.send(required([temple.kitchen], "Pots", first_week + 1))
    wait(1h * (hours_until_any_morning - 1 - Int(hours_before) % hours_until_any_morning))
    is_too_soon = next_monday_in(second) <= scene_time() < next_monday_in(first)
    reply = temple.office.client.post_call(Server.clock.set_zone(Edit.of(first, second)))
    expect if is_too_soon { reply.contains("already Monday there") } else { reply.status() == 200 }

    seven = next_monday_in(if is_too_soon { first } else { second }) + 7h
    wait_until(seven - 1m)
    expect temple.office.client.send(Server.clock.settings()).local_time
      .starts_with("Monday 8 March, 06:5")
    expect mail_to("Anu", since).is_empty()
    wait(2m)
    expect mail_to("Anu", since) == [from_meera]
    wait(48h)
    expect mail_to("Anu", since) == [from_meera]
  })
}

test "the coordinator is told of a request, and its leader of the answer" {
  play(() => {
    temple = with_anu_full()
    wait(1m)
    since = checkpoint()
    _ = temple.meera.client.send(urgent([temple.kitchen], "Gas leak"))
    wait(1m)
    expect mail_to("Coordinator", since) == ["Meera has asked for an urgent exception:"]
    expect mail_to("Anu", since).is_empty()

    (seen, is_granted) = (first_request(temple), each(true, false))
    temple.office.client.send(
      if is_granted {
        Server.exceptions.grant(seen, "")
      } else {
        Server.exceptions.decline(seen, "")
      }
    )
    wait(1m)
    expect mail_to("Meera", since) == ["The coordinator has answered your request:"]
    expect mail_to("Anu", since).join("") == if is_granted { from_meera } else { "" }
  })
}

test "one coordinator's request is mailed to the other, whose grant names him" with test_tabs {
  play(() => {
    temple = small_temple()
    (office, bala) = (temple.office.client, temple.bala.client)
    office.send(Server.people.set_role(temple.bala.id, :coordinator))
    fill(temple.ravi, [temple.garlands], 3)
    wait(1m)
    asked = checkpoint()
    id = office.send(urgent([temple.garlands], "Frost"))
    wait(1m)
    expect asked.outgoing_calls("MAIL").size == 1
    expect mail_to("Bala", asked, subject: "A request for an exception").size == 1

    granted = checkpoint()
    bala.send(Server.exceptions.grant(first_request(temple), "Just this once."))
    wait(1m)
    expect granted.outgoing_calls("MAIL").size == 4
    expect mail_to("Coordinator", granted, subject: "Your request for an exception").size == 1
    for name in ["Anu", "Devi", "Ravi"] {
      expect mail_to(name, granted, subject: "An urgent notice for you").size == 1
    }

    tab = temple.ravi.client.open_tab("/notices/{id}")
    expect tab.texts(css(".remark small")) == ["Why it can't wait", "Bala granted the exception"]
    expect tab.texts(css(".remark .message")) == ["It's unsafe.", "Just this once."]
  })
}

test "someone who has acknowledged a notice before 7 isn't then asked to" {
  play(() => {
    (temple, since) = (small_temple(), checkpoint())
    id = temple.meera.client.send(required([temple.kitchen], "Pots", first_week + 1))
    wait_until(start_of(next_week) + 5h)
    temple.anu.client.send(Server.board.acknowledge(id))
    wait(3h)
    expect mail_to("Anu", since).is_empty() and mail_to("Bala", since) == [from_meera]
  })
}

test "someone who is no longer a coordinator isn't told of a request" {
  play(() => {
    temple = with_anu_full()
    temple.office.client.send(Server.people.set_role(temple.bala.id, :coordinator))
    wait(1m)
    set_peer("smtp", :down)
    _ = temple.meera.client.send(urgent([temple.kitchen], "Gas leak"))
    wait(5s)
    temple.office.client.send(Server.people.set_role(temple.bala.id, :volunteer))
    since = checkpoint()
    set_peer("smtp", :ok)
    wait(1h)
    expect mail_to("Bala", since).is_empty() and mail_to("Coordinator", since).size == 1
  })
}

// ## Staggered notices

// How many letters Anu and Bala have had about Meera's notices.
fn from_meera_to_anu_and_bala(since: Checkpoint) -> (Int, Int) {
  (
    mail_to("Anu", since).count(it => it == from_meera),
    mail_to("Bala", since).count(it => it == from_meera),
  )
}

test "a staggered notice is mailed once to each person, at 7 in their own week, even after a restart" {
  play(() => {
    (temple, since) = (with_anu_full(), checkpoint())
    goes_out: Week = first_week + each(0, 1)
    _ = temple.meera.client.send(staggered([temple.kitchen], "Aprons", goes_out))
    wait(1m)
    expect from_meera_to_anu_and_bala(since) == (0, if goes_out == first_week { 1 } else { 0 })
    wait_until(start_of(first_week + 2) + 1h)
    kill()
    start([])
    wait_until(start_of(first_week + 2) + 7h - 1m)
    expect from_meera_to_anu_and_bala(since) == (0, 1)
    wait(2m)
    expect from_meera_to_anu_and_bala(since) == (1, 1)
    wait_until(moment("2027-03-23T08:00:00Z"))
    expect from_meera_to_anu_and_bala(since) == (1, 1)
  })
}

test "a server that was down for weeks mails those whose week it missed, and nobody before 7" {
  play(() => {
    (temple, since) = (with_anu_full(), checkpoint())
    _ = temple.meera.client.send(staggered([temple.kitchen], "Aprons", first_week + 1))
    wait(1m)
    kill()
    wait_until(start_of(first_week + 2) + 3h)
    start([])
    wait(1m)
    expect from_meera_to_anu_and_bala(since) == (0, 1)
    wait(4h)
    expect from_meera_to_anu_and_bala(since) == (1, 1)
  })
}

test "someone who is let off a staggered notice before their week is never mailed about it" {
  play(() => {
    (temple, since) = (with_anu_full(), checkpoint())
    meera = temple.meera.client
    id = meera.send(staggered([temple.kitchen], "Aprons"))
    wait(48h)
    if each(true, false) {
      meera.send(withdrawing(meera, id))
    } else {
      meera.send(Server.roster.remove(temple.kitchen, temple.anu.id))
      temple.office.client.send(Server.roster.add(temple.kitchen, [temple.anu.id]))
    }

    wait_until(start_of(first_week + 3))
    expect from_meera_to_anu_and_bala(since) == (0, 1)
  })
}

test "the mail for someone's own week follows the temple's clock" {
  play(() => {
    (temple, since) = (with_anu_full(), checkpoint())
    _ = temple.meera.client.send(staggered([temple.kitchen], "Aprons"))
    wait(1h)
    zone_name = each("America/New_York", "Asia/Kolkata")
    _ = temple.office.client.send(Server.clock.set_zone(Edit.of("UTC", zone_name)))
    midnight = (tzdata.load(zone_name) else never).start_of_day(weeks.monday(first_week + 2))
    wait_until(midnight + 7h - 1m)
    expect from_meera_to_anu_and_bala(since) == (0, 1)
    wait(2m)
    expect from_meera_to_anu_and_bala(since) == (1, 1)
  })
}

// ## Letters that have to wait

type Event =
  | grant
  | decline
  | ask_again
  | make_optional
  | withdraw
  | acknowledge
  | demote_bala
  | demote_meera
  | disable_bala

// One that no longer makes sense, such as a second answer, does nothing.
fn happen(temple: Temple, request_id: Str, event: Event) {
  office = temple.office.client
  match event {
    :grant | :decline => {
      seen = Seen.of(office.send(Server.exceptions.list()).waiting.first() else return)
      office.send(
        if event is :grant {
          Server.exceptions.grant(seen, "")
        } else {
          Server.exceptions.decline(seen, "")
        }
      )
    }
    :ask_again | :make_optional => {
      _ = temple.meera.client.send(Server.revising.as_posted(request_id)) catch _ { return }
      kind = if event is :ask_again { Kind.exception } else { :optional }
      change(temple.meera, request_id, it => it.kind = kind)
    }
    :withdraw => {
      _ = office.send(Server.tracking.one(request_id)) catch _ { return }
      office.send(withdrawing(office, request_id))
    }
    :acknowledge => {
      card = waiting_for(temple.bala).first() else return
      temple.bala.client.send(Server.board.acknowledge(card.id))
    }
    :demote_bala => office.send(Server.people.set_role(temple.bala.id, :volunteer))
    :demote_meera => office.send(Server.roster.set_leader(temple.kitchen, temple.meera.id, false))
    :disable_bala => office.send(Server.people.set_disabled(temple.bala.id, true))
  }
}

// These two say what someone would find at an email's link. A refusal shows them nothing.
fn sees_a_request(someone: Person) -> Bool {
  (not someone.client.send(Server.exceptions.list()).waiting.is_empty()) catch _ { false }
}

fn sees_an_answer(someone: Person, id: Str) -> Bool {
  page = someone.client.send(Server.tracking.one(id)) catch _ { return false }
  page.exchange?.answered_by is not none and page.summary.stage is not :withdrawn
}

test "whatever happens while the mail is down, people get a letter just if its link has something for them" {
  set_time_limit(5m)
  events = [each(Event.all), each(Event.all)]
  play(() => {
    temple = with_anu_full()
    temple.office.client.send(Server.people.set_role(temple.bala.id, :coordinator))
    wait(1m)
    set_peer("smtp", :down)
    id = temple.meera.client.send(urgent([temple.kitchen], "Gas leak"))
    for event in events {
      wait(5s)
      happen(temple, id, event)
    }

    since = checkpoint()
    set_peer("smtp", :ok)
    wait(1h)

    to_bala = mail_to("Bala", since)
    expect to_bala.count(line => line == from_meera) == waiting_for(temple.bala).size
    expect to_bala.has("Meera has asked for an urgent exception:") == sees_a_request(temple.bala)
    expect mail_to("Meera", since).has("The coordinator has answered your request:")
      == sees_an_answer(temple.meera, id)
  })
}

// ## A relay that hangs

test "after the relay has hung, only the reminder that's still needed goes" {
  play(() => {
    temple = small_temple()
    meera = temple.meera.client
    aprons = meera.send(required([temple.kitchen], "Aprons"))
    pots = meera.send(required([temple.kitchen], "Pots"))
    wait(1m)
    relay.hang()
    for id in [aprons, pots] { _ = meera.send(Server.reminding.remind(id)) }
    wait(5s)
    temple.bala.client.send(Server.board.acknowledge(aprons))
    meera.send(withdrawing(meera, pots))
    wait(20s)
    expect relay.recover(() => {}) == ["anu: A reminder"]
  })
}

test "after the relay has hung, nobody is mailed for a withdrawn notice or a disabled account" {
  play(() => {
    temple = small_temple()
    meera = temple.meera.client
    relay.hang()
    _ = meera.send(required([temple.kitchen], "Aprons"))
    pots = meera.send(required([temple.kitchen], "Pots"))
    wait(5s)
    meera.send(withdrawing(meera, pots))
    temple.office.client.send(Server.people.set_disabled(temple.bala.id, true))
    wait(20s)
    expect relay.recover(() => {}) == ["anu: A notice for you"]
  })
}

test "whatever happens at the relay's last moment, a letter goes just if its link still has something" {
  set_time_limit(5m)
  (answer, event) = (each(none, some(Event.grant), some(Event.decline)), each(Event.all))
  play(() => {
    temple = with_anu_full()
    temple.office.client.send(Server.people.set_role(temple.bala.id, :coordinator))
    wait(1m)
    relay.hang()
    id = temple.meera.client.send(urgent([temple.kitchen], "Gas leak"))
    wait(1s)
    if answer is some(given) { happen(temple, id, given) }
    if answer == :grant { _ = temple.meera.client.send(Server.reminding.remind(id)) }
    wait(5s)
    taken = relay.recover(() => happen(temple, id, event))

    to_acknowledge = waiting_for(temple.bala).size
    expect taken.count(it => it == "bala: An urgent notice for you") == to_acknowledge
    expect taken.count(it => it == "bala: A reminder")
      == if answer == :grant { to_acknowledge } else { 0 }
    expect taken.has("bala: A request for an exception") == sees_a_request(temple.bala)
    expect taken.has("meera: Your request for an exception") == sees_an_answer(temple.meera, id)
  })
}

// ## A relay whose answers are lost

test "a relay that hangs up without answering is handed an email twice, even across a restart" {
  play(() => {
    (temple, since) = (small_temple(), checkpoint())
    set_peer("smtp", :drop)
    _ = temple.meera.client.send(required([temple.kitchen], "Aprons"))
    wait(2m)
    kill()
    start([])
    wait(2m)
    set_peer("smtp", :ok)
    wait(24h)
    expect from_meera_to_anu_and_bala(since) == (2, 2)
    expect stored_rows("hand_overs").is_empty()
  })
}

test "an email waits out a day's outage and a restart, and then goes once" {
  play(() => {
    (temple, since) = (small_temple(), checkpoint())
    set_peer("smtp", :down)
    _ = temple.meera.client.send(required([temple.kitchen], "Aprons"))
    wait(12h)
    kill()
    start([])
    wait(12h)
    set_peer("smtp", :ok)
    wait(24h)
    expect from_meera_to_anu_and_bala(since) == (1, 1)
  })
}

test "an email is given up after three days' outage, and its notice is still on the board" {
  set_time_limit(2m)
  (outage, emails) = each((71h, 1), (80h, 0))
  play(() => {
    (temple, since) = (small_temple(), checkpoint())
    set_peer("smtp", :down)
    _ = temple.meera.client.send(required([temple.kitchen], "Aprons"))
    wait(outage)
    set_peer("smtp", :ok)
    wait(24h)
    expect mail_to("Anu", since).size == emails
    expect waiting_for(temple.anu).map(it => it.title) == ["Aprons"]
  })
}

test "the email for someone's own week isn't handed over before 7, and then only twice" {
  play(() => {
    temple = small_temple()
    fill(temple.ravi, [temple.garlands], 3)
    _ = temple.meera.client.send(staggered([temple.kitchen], "Aprons"))
    wait_until(start_of(next_week) + 6h)
    since = checkpoint()
    set_peer("smtp", :drop)
    wait_until(start_of(next_week) + 7h - 1s)
    expect since.outgoing_calls("MAIL").is_empty()
    wait_until(start_of(next_week) + 9h)
    set_peer("smtp", :ok)
    wait(24h)
    expect since.outgoing_calls("MAIL").size == 2
    expect mail_to("Anu", since, subject: "A notice for you").size == 2
  })
}

test "a try doesn't count if the relay puts the email off after reading it all" {
  play(() => {
    (meera, anu) = (person("Meera"), person("Anu"))
    kitchen = add_team("Kitchen", meera, [anu])
    start(["SMTP=127.0.0.1:2525"])
    _ = meera.client.send(required([kitchen], "Aprons"))
    for answer in ["451 try later", "421 closing", "", "451 try later"] {
      expect relay.read_email_and_answer(answer).contains("A notice for you")
    }

    expect stored_rows("hand_overs").size == 1
    since = checkpoint()
    set_peer("smtp", :drop)
    start(["SMTP={mail_relay_address("smtp")}"])
    wait(24h)
    expect mail_to("Anu", since) == [from_meera]
  })
}

test "a request that's made again has a new email, with its own two tries" {
  play(() => {
    temple = with_anu_full()
    wait(1m)
    since = checkpoint()
    set_peer("smtp", :drop)
    id = temple.meera.client.send(urgent([temple.kitchen], "Gas leak"))
    wait(each(100ms, 1h))
    change(temple.meera, id, it => it.body = "Stay out.")
    wait(24h)
    expect mail_to("Coordinator", since).size == 4
  })
}

test "a crash or a full disk never has a letter handed over three times" {
  set_time_limit(5m)
  play(() => {
    (meera, anu) = (person("Meera"), person("Anu"))
    (kitchen, since) = (add_team("Kitchen", meera, [anu]), checkpoint())
    set_peer("smtp", :drop)
    simulate(() => {
      _ = meera.client.post_call(required([kitchen], "Aprons"))
      wait(10s)
    })

    wait(1h)
    expect mail_to("Anu", since).size <= 2 * waiting_for(anu).size
  })
}

// How many times the relay has read each kind of letter to its end. The reminder comes last.
fn times_handed_over(since: Checkpoint) -> List<Int> {
  [
    ("Coordinator", "A request for an exception"),
    ("Meera", "Your request for an exception"),
    ("Bala", "An urgent notice for you"),
    ("Ravi", "A notice for you"),
    ("Bala", "A reminder"),
  ].map(((name, subject)) => mail_to(name, since, subject: subject).size)
}

// With `drop` and `stall`, the relay reads each email and never answers.
const troubles: List<PeerResponse> = [:drop, :stall, :down, :status(451)]

test "whatever the relay does, a letter goes again just once, and just if its answer was lost" (
  seed: u64,
) {
  set_time_limit(5m)
  play(() => {
    var rng = random.new(seed)
    temple = with_anu_full()
    meera = temple.meera.client
    lamps = add_team("Lamps", temple.meera, [temple.ravi])
    granted = meera.send(urgent([temple.kitchen], "Gas leak"))
    wait(1m)
    since = checkpoint()
    set_peer("smtp", :down)
    temple.office.client.send(Server.exceptions.grant(first_request(temple), ""))
    _ = meera.send(Server.reminding.remind(granted))
    _ = meera.send(urgent([temple.kitchen], "Knives"))
    _ = meera.send(required([lamps], "Wicks"))

    // Each letter's fate is settled by the spell in which the relay first reads it.
    var expected = [0; 5]
    for spells_left in reverse 0..8 {
      spell: PeerResponse = if spells_left == 0 { :ok } else { troubles[rng.below(4)] }
      set_peer("smtp", spell, optional: true)
      wait(if spell is :ok { 24h } else { [3s, 2m, 1h][rng.below(3)] })
      for kind, times in times_handed_over(since) {
        is_repeated = spell is not :ok and kind != 4
        if times > 0 and expected[kind] == 0 {
          expected[kind] = if is_repeated { 2 } else { 1 }
        }
      }

      if rng.below(3) == 0 {
        power_loss()
        start([])
      }
    }

    expect times_handed_over(since) == expected and not expected.has(0)
  })
}
