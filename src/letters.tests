import calls { Seen }
import server/scenarios { checkpoint, set_peer, wait }
import ./board
import ./exceptions
import ./main { play }
import ./people
import ./posting { Kind }
import ./relay
import ./reminding
import ./revising
import ./roster
import ./temple {
  Person, Temple, change, first_week, from_meera, mail_to, next_week, required, small_temple,
  start_of, urgent, wait_until, waiting_for, with_anu_full, withdrawing,
}
import ./tracking

with scenarios

test "someone who has acknowledged a notice before 7 isn't then asked to" {
  play(() => {
    (temple, since) = (small_temple(), checkpoint())
    id = temple.meera.client.send(required([temple.kitchen], "Pots", first_week + 1))
    wait_until(start_of(next_week) + 5h)
    temple.anu.client.send(Server.board.acknowledge(id))
    wait(3h)
    expect mail_to("Anu", since).is_empty() and mail_to("Bala", since) == [from_meera]
  })
}

test "someone who is no longer a coordinator isn't told of a request" {
  play(() => {
    temple = with_anu_full()
    temple.office.client.send(Server.people.set_role(temple.bala.id, :coordinator))
    wait(1m)
    set_peer("smtp", :down)
    _ = temple.meera.client.send(urgent([temple.kitchen], "Gas leak"))
    wait(5s)
    temple.office.client.send(Server.people.set_role(temple.bala.id, :volunteer))
    since = checkpoint()
    set_peer("smtp", :ok)
    wait(1h)
    expect mail_to("Bala", since).is_empty() and mail_to("Coordinator", since).size == 1
  })
}

// ## Letters that have to wait

type Event =
  | grant
  | decline
  | ask_again
  | make_optional
  | withdraw
  | acknowledge
  | demote_bala
  | demote_meera
  | disable_bala

// One that no longer makes sense, such as a second answer, does nothing.
fn happen(temple: Temple, request_id: Str, event: Event) {
  office = temple.office.client
  match event {
    :grant | :decline => {
      seen = Seen.of(office.send(Server.exceptions.list()).waiting.first() else return)
      office.send(
        if event is :grant {
          Server.exceptions.grant(seen, "")
        } else {
          Server.exceptions.decline(seen, "")
        }
      )
    }
    :ask_again | :make_optional => {
      _ = temple.meera.client.send(Server.revising.as_posted(request_id)) catch _ { return }
      kind = if event is :ask_again { Kind.exception } else { :optional }
      change(temple.meera, request_id, it => it.kind = kind)
    }
    :withdraw => {
      _ = office.send(Server.tracking.one(request_id)) catch _ { return }
      office.send(withdrawing(office, request_id))
    }
    :acknowledge => {
      card = waiting_for(temple.bala).first() else return
      temple.bala.client.send(Server.board.acknowledge(card.id))
    }
    :demote_bala => office.send(Server.people.set_role(temple.bala.id, :volunteer))
    :demote_meera => office.send(Server.roster.set_leader(temple.kitchen, temple.meera.id, false))
    :disable_bala => office.send(Server.people.set_disabled(temple.bala.id, true))
  }
}

// These two say what someone would find at an email's link. A refusal shows them nothing.
fn sees_a_request(someone: Person) -> Bool {
  (not someone.client.send(Server.exceptions.list()).waiting.is_empty()) catch _ { false }
}

fn sees_an_answer(someone: Person, id: Str) -> Bool {
  page = someone.client.send(Server.tracking.one(id)) catch _ { return false }
  page.exchange?.answered_by is not none and page.summary.stage is not :withdrawn
}

test "whatever happens while the mail is down, people get a letter just if its link has something for them" {
  set_time_limit(5m)
  events = [each(Event.all), each(Event.all)]
  play(() => {
    temple = with_anu_full()
    temple.office.client.send(Server.people.set_role(temple.bala.id, :coordinator))
    wait(1m)
    set_peer("smtp", :down)
    id = temple.meera.client.send(urgent([temple.kitchen], "Gas leak"))
    for event in events {
      wait(5s)
      happen(temple, id, event)
    }

    since = checkpoint()
    set_peer("smtp", :ok)
    wait(1h)

    to_bala = mail_to("Bala", since)
    expect to_bala.count(line => line == from_meera) == waiting_for(temple.bala).size
    expect to_bala.has("Meera has asked for an urgent exception:") == sees_a_request(temple.bala)
    expect mail_to("Meera", since).has("The coordinator has answered your request:")
      == sees_an_answer(temple.meera, id)
  })
}

// ## A relay that hangs

test "after the relay has hung, only the reminder that's still needed goes" {
  play(() => {
    temple = small_temple()
    meera = temple.meera.client
    aprons = meera.send(required([temple.kitchen], "Aprons"))
    pots = meera.send(required([temple.kitchen], "Pots"))
    wait(1m)
    relay.hang()
    for id in [aprons, pots] { _ = meera.send(Server.reminding.remind(id)) }
    wait(5s)
    temple.bala.client.send(Server.board.acknowledge(aprons))
    meera.send(withdrawing(meera, pots))
    wait(20s)
    expect relay.recover(() => {}) == ["anu: A reminder"]
  })
}

test "after the relay has hung, nobody is mailed for a withdrawn notice or a disabled account" {
  play(() => {
    temple = small_temple()
    meera = temple.meera.client
    relay.hang()
    _ = meera.send(required([temple.kitchen], "Aprons"))
    pots = meera.send(required([temple.kitchen], "Pots"))
    wait(5s)
    meera.send(withdrawing(meera, pots))
    temple.office.client.send(Server.people.set_disabled(temple.bala.id, true))
    wait(20s)
    expect relay.recover(() => {}) == ["anu: A notice for you"]
  })
}

test "whatever happens at the relay's last moment, a letter goes just if its link still has something" {
  set_time_limit(5m)
  (answer, event) = (each(none, some(Event.grant), some(Event.decline)), each(Event.all))
  play(() => {
    temple = with_anu_full()
    temple.office.client.send(Server.people.set_role(temple.bala.id, :coordinator))
    wait(1m)
    relay.hang()
    id = temple.meera.client.send(urgent([temple.kitchen], "Gas leak"))
    wait(1s)
    if answer is some(given) { happen(temple, id, given) }
    if answer == :grant { _ = temple.meera.client.send(Server.reminding.remind(id)) }
    wait(5s)
    taken = relay.recover(() => happen(temple, id, event))

    to_acknowledge = waiting_for(temple.bala).size
    expect taken.count(it => it == "bala: An urgent notice for you") == to_acknowledge
    expect taken.count(it => it == "bala: A reminder")
      == if answer == :grant { to_acknowledge } else { 0 }
    expect taken.has("bala: A request for an exception") == sees_a_request(temple.bala)
    expect taken.has("meera: Your request for an exception") == sees_an_answer(temple.meera, id)
  })
}
