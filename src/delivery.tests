import random
import server/scenarios {
  Checkpoint, PeerResponse, checkpoint, kill, power_loss, set_peer, start, stored_rows,
  mail_relay_address, wait,
}
import ./exceptions
import ./main { play }
import ./relay
import ./reminding
import ./temple {
  add_team, change, fill, first_request, from_meera, from_meera_to, mail_to, next_week, person,
  required, small_temple, staggered, start_of, urgent, wait_until, waiting_for, with_anu_full,
}

with scenarios

test "a relay that hangs up without answering is handed an email twice, even across a restart" {
  play(() => {
    (temple, since) = (small_temple(), checkpoint())
    set_peer("smtp", :drop)
    _ = temple.meera.client.send(required([temple.kitchen], "Aprons"))
    wait(2m)
    kill()
    start([])
    wait(2m)
    set_peer("smtp", :ok)
    wait(24h)
    expect from_meera_to(["Anu", "Bala"], since) == [2, 2]
    expect stored_rows("hand_overs").is_empty()
  })
}

test "an email waits out a day's outage and a restart, and then goes once" {
  play(() => {
    (temple, since) = (small_temple(), checkpoint())
    set_peer("smtp", :down)
    _ = temple.meera.client.send(required([temple.kitchen], "Aprons"))
    wait(12h)
    kill()
    start([])
    wait(12h)
    set_peer("smtp", :ok)
    wait(24h)
    expect from_meera_to(["Anu", "Bala"], since) == [1, 1]
  })
}

test "an email is given up after three days' outage, and its notice is still on the board" {
  set_time_limit(2m)
  (outage, emails) = each((71h, 1), (80h, 0))
  play(() => {
    (temple, since) = (small_temple(), checkpoint())
    set_peer("smtp", :down)
    _ = temple.meera.client.send(required([temple.kitchen], "Aprons"))
    wait(outage)
    set_peer("smtp", :ok)
    wait(24h)
    expect mail_to("Anu", since).size == emails
    expect waiting_for(temple.anu).map(it => it.title) == ["Aprons"]
  })
}

test "the email for someone's own week isn't handed over before 7, and then only twice" {
  play(() => {
    temple = small_temple()
    fill(temple.ravi, [temple.garlands], 3)
    _ = temple.meera.client.send(staggered([temple.kitchen], "Aprons"))
    wait_until(start_of(next_week) + 6h)
    since = checkpoint()
    set_peer("smtp", :drop)
    wait_until(start_of(next_week) + 7h - 1s)
    expect since.outgoing_calls("MAIL").is_empty()
    wait_until(start_of(next_week) + 9h)
    set_peer("smtp", :ok)
    wait(24h)
    expect since.outgoing_calls("MAIL").size == 2
    expect mail_to("Anu", since, subject: "A notice for you").size == 2
  })
}

test "a try doesn't count if the relay puts the email off after reading it all" {
  play(() => {
    (meera, anu) = (person("Meera"), person("Anu"))
    kitchen = add_team("Kitchen", meera, [anu])
    start(["SMTP=127.0.0.1:2525"])
    _ = meera.client.send(required([kitchen], "Aprons"))
    for answer in ["451 try later", "421 closing", "", "451 try later"] {
      expect relay.read_email_and_answer(answer).contains("A notice for you")
    }

    expect stored_rows("hand_overs").size == 1
    since = checkpoint()
    set_peer("smtp", :drop)
    start(["SMTP={mail_relay_address("smtp")}"])
    wait(24h)
    expect mail_to("Anu", since) == [from_meera]
  })
}

test "a request that's made again has a new email, with its own two tries" {
  play(() => {
    temple = with_anu_full()
    wait(1m)
    since = checkpoint()
    set_peer("smtp", :drop)
    id = temple.meera.client.send(urgent([temple.kitchen], "Gas leak"))
    wait(each(100ms, 1h))
    change(temple.meera, id, it => it.body = "Stay out.")
    wait(24h)
    expect mail_to("Coordinator", since).size == 4
  })
}

test "a crash or a full disk never has a letter handed over three times" {
  set_time_limit(5m)
  play(() => {
    (meera, anu) = (person("Meera"), person("Anu"))
    (kitchen, since) = (add_team("Kitchen", meera, [anu]), checkpoint())
    set_peer("smtp", :drop)
    simulate(() => {
      _ = meera.client.post_call(required([kitchen], "Aprons"))
      wait(10s)
    })

    wait(1h)
    expect mail_to("Anu", since).size <= 2 * waiting_for(anu).size
  })
}

// How many times the relay has read each kind of letter to its end. The reminder comes last.
fn times_handed_over(since: Checkpoint) -> List<Int> {
  [
    ("Coordinator", "A request for an exception"),
    ("Meera", "Your request for an exception"),
    ("Bala", "An urgent notice for you"),
    ("Ravi", "A notice for you"),
    ("Bala", "A reminder"),
  ].map(((name, subject)) => mail_to(name, since, subject: subject).size)
}

// With `drop` and `stall`, the relay reads each email and never answers.
const troubles: List<PeerResponse> = [:drop, :stall, :down, :status(451)]

test "whatever the relay does, a letter goes again just once, and just if its answer was lost" (
  seed: u64,
) {
  set_time_limit(5m)
  play(() => {
    var rng = random.new(seed)
    temple = with_anu_full()
    meera = temple.meera.client
    lamps = add_team("Lamps", temple.meera, [temple.ravi])
    granted = meera.send(urgent([temple.kitchen], "Gas leak"))
    wait(1m)
    since = checkpoint()
    set_peer("smtp", :down)
    temple.office.client.send(Server.exceptions.grant(first_request(temple), ""))
    _ = meera.send(Server.reminding.remind(granted))
    _ = meera.send(urgent([temple.kitchen], "Knives"))
    _ = meera.send(required([lamps], "Wicks"))

    // Each letter's fate is settled by the spell in which the relay first reads it.
    var expected = [0; 5]
    for spells_left in reverse 0..8 {
      spell: PeerResponse = if spells_left == 0 { :ok } else { troubles[rng.below(4)] }
      set_peer("smtp", spell, optional: true)
      wait(if spell is :ok { 24h } else { [3s, 2m, 1h][rng.below(3)] })
      for kind, times in times_handed_over(since) {
        is_repeated = spell is not :ok and kind != 4
        if times > 0 and expected[kind] == 0 {
          expected[kind] = if is_repeated { 2 } else { 1 }
        }
      }

      if rng.below(3) == 0 {
        power_loss()
        start([])
      }
    }

    expect times_handed_over(since) == expected and not expected.has(0)
  })
}
