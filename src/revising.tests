import random
import test_tabs { BrowserTab, css }
import server/scenarios { checkpoint, move_clock, set_peer, wait }
import ./board
import ./exceptions
import ./main { play }
import ./notice { Remark }
import ./outlook
import ./roster
import ./temple {
  Temple, add_team, change, fill, first_request, first_week, load_of, next_week, one_week, required,
  small_temple, start_of, urgent, wait_until, with_anu_full, withdrawing,
}

with scenarios

test "a scheduled notice can be reworded, and isn't in its own way" with test_tabs {
  play(() => {
    temple = small_temple()
    fill(temple.meera, [temple.kitchen], 2, first_week + 1)
    id = temple.meera.client.send(required([temple.kitchen], "Aprns", first_week + 1))
    tab = temple.meera.client.open_tab("/notices/{id}")
    tab.click("Change")
    expect tab.is_visible("Everyone has room next week.")
    tab.type("Title", "Aprons")
    tab.click("Schedule for 8–14 Mar")
    expect tab.texts(css("h1")) == ["Aprons"] and tab.texts(css(".count")) == ["2 will be asked"]
    expect temple.meera.client.send(required([temple.kitchen], "More", first_week + 1)) fails e
      and e.code == "no_room"
  })
}

test "a declined request can be posted as optional, or scheduled" with test_tabs {
  play(() => {
    temple = with_anu_full()
    id = temple.meera.client.send(urgent([temple.kitchen], "Aprons"))
    temple.office.client.send(Server.exceptions.decline(first_request(temple), ""))
    tab = temple.meera.client.open_tab("/notices/{id}")
    tab.click("Change")
    if each(true, false) {
      tab.click("Optional")
      tab.click("Post now")
      expect tab.texts(css("main .badge")) == ["Posted", "Optional"]
    } else {
      tab.click("Required")
      tab.click("Use that week")
      tab.click("Schedule for 15–21 Mar")
      expect tab.texts(css("main .badge")) == ["Scheduled"]
    }
  })
}

test "moving a notice frees its week, and can't take anyone past three" {
  play(() => {
    temple = with_anu_full()
    fill(temple.meera, [temple.kitchen], 2, first_week + 2)
    id = temple.meera.client.send(required([temple.kitchen], "Aprons", first_week + 2))
    outlook = Server.outlook.for_teams([temple.kitchen], none)
    expect change(temple.meera, id, it => it.week = first_week + 1) fails e and e.code == "no_room"
    expect temple.meera.client.send(outlook).first_with_room == first_week + 3
    change(temple.meera, id, it => it.week = first_week + 5)
    expect temple.meera.client.send(outlook).first_with_room == first_week + 2
  })
}

test "withdrawing a scheduled notice gives its room back" with test_tabs {
  play(() => {
    temple = small_temple()
    fill(temple.meera, [temple.kitchen], 2, first_week + 1)
    id = temple.meera.client.send(required([temple.kitchen], "Aprons", first_week + 1))
    tab = temple.meera.client.open_tab("/notices/{id}")
    tab.click("Withdraw")
    tab.click("Withdraw it")
    expect tab.texts(css(".title")) == ["Notice 2", "Notice 1"]
    fill(temple.meera, [temple.kitchen], 1, first_week + 1)
  })
}

test "a notice that has gone out can't be changed, and still counts if it's withdrawn"
    with test_tabs {
  play(() => {
    temple = small_temple()
    fill(temple.meera, [temple.kitchen], 2)
    id = temple.meera.client.send(required([temple.kitchen], "Aprons"))
    expect change(temple.meera, id, it => it.title = "Pots") fails e
      and e.message.contains("has gone out")
    tab = temple.meera.client.open_tab("/notices/{id}")
    expect tab.count(css("a", text: "Change")) == 0
    tab.click("Withdraw")
    tab.click("Withdraw it")
    expect tab.texts(css("main .badge")) == ["Withdrawn"]

    anu = temple.anu.client.open_tab("/")
    expect anu.texts(css(".waiting h3")) == ["Notice 1", "Notice 2"]
    expect anu.texts(css(".withdrawn h3")) == ["Aprons"]
    expect temple.anu.client.send(Server.board.acknowledge(id)) fails e
      and e.message.contains("has been withdrawn")
    expect temple.meera.client.send(required([temple.kitchen], "Pots")) fails e
      and e.code == "no_room"
  })
}

test "a screen from before a notice went out can't change or erase it" {
  play(() => {
    temple = small_temple()
    meera = temple.meera.client
    id = meera.send(required([temple.kitchen], "Aprons", first_week + 1))
    (was, erasing) = (meera.send(Server.revising.as_posted(id)), withdrawing(meera, id))
    wait(one_week)
    expect meera.send(Server.revising.revise(id, Edit.of(was, Posting {
      ..was,
      title: "Pots",
    }))) fails e and e.message == "That notice has gone out, so it can't be changed."

    expect meera.send(erasing) fails e and e.code == "changed_elsewhere"
  })
}

test "a leader who is withdrawing a notice doesn't delete a message that they haven't seen"
    with test_tabs {
  play(() => {
    temple = small_temple()
    id = temple.meera.client.send(required([temple.kitchen], "Pots", first_week + 1))
    tab = temple.meera.client.open_tab("/notices/{id}")
    tab.click("Withdraw")
    change(temple.office, id, it => it.body = "The new rota.")
    wait(2s)
    tab.click("Withdraw it")
    expect tab.texts(css(".message")) == ["The new rota."]
  })
}

test "whatever is changed before a withdrawal arrives, the leader has to look again"
    with test_tabs {
  (part, is_late) = (each("teams", "title", "body", "kind", "week", "reason"), each(false, true))
  play(() => {
    temple = with_anu_full()
    meera = temple.meera.client
    lamps = add_team("Lamps", temple.meera, [])
    id = meera.send(
      if part == "reason" {
        urgent([temple.kitchen], "Pots")
      } else {
        required([temple.kitchen], "Pots", first_week + 2)
      }
    )

    // The change comes while she's being asked to confirm, or overtakes her answer.
    tab = meera.open_tab("/notices/{id}")
    tab.click("Withdraw")
    if is_late {
      tab.set_network(:late_request(5s))
      tab.click("Withdraw it")
    }

    change(temple.office, id, it => match part {
      "teams" => it.team_ids = [temple.kitchen, lamps]
      "title" => it.title = "Pans"
      "body" => it.body = "The new rota."
      "kind" => it.kind = :optional
      "week" => it.week = first_week + 3
      else => it.reason = "It's worse."
    })

    tab.set_network(:ok)
    wait(10s)
    if not is_late { tab.click("Withdraw it") }
    expect meera.send(Server.tracking.one(id)) succeeds

    tab.click("Withdraw")
    tab.click("Withdraw it")
    expect meera.send(Server.tracking.one(id)) fails e and e.kind is :not_found
  })
}

test "the coordinator can't grant a request that has been reworded or taken back" {
  play(() => {
    temple = with_anu_full()
    id = temple.meera.client.send(urgent([temple.kitchen], "Gas leak"))
    granting = Server.exceptions.grant(first_request(temple), "")
    change(temple.meera, id, it => it.title = "New aprons")
    expect temple.office.client.send(granting) fails e and e.code == "changed_elsewhere"
    temple.meera.client.send(withdrawing(temple.meera.client, id))
    expect temple.office.client.send(granting) fails e and e.message.contains("taken back")
  })
}

test "only a leader of all its teams can change or withdraw a notice" {
  play(() => {
    temple = small_temple()
    both = [temple.kitchen, temple.garlands].list()
    id = temple.office.client.send(required(both, "Fire drill", first_week + 1))
    was = temple.office.client.send(Server.revising.as_posted(id))
    taking_over = Edit.of(was, Posting { ..was, team_ids: [temple.kitchen] })
    for (other, kind) in [
      (temple.meera, calls.CallErrorKind.forbidden),
      (temple.anu, calls.CallErrorKind.not_found),
    ] {
      expect other.client.send(Server.revising.revise(id, taking_over)) fails e and e.kind == kind
      expect other.client.send(withdrawing(temple.office.client, id)) fails e and e.kind == kind
      expect other.client.send(Server.revising.decline_of(id)) fails e and e.kind == kind
    }

    expect not temple.meera.client.send(Server.tracking.one(id)).may_manage
  })
}

test "a notice that's withdrawn at once is neither shown nor mailed to volunteers" {
  play(() => {
    temple = small_temple()
    set_peer("smtp", :down)
    mistake = Posting {
      team_ids: [temple.kitchen],
      title: "Oops",
      body: "The safe's code",
      kind: :required,
      week: first_week,
    }

    id = temple.meera.client.send(Server.posting.post(mistake))
    wait(5s)
    temple.meera.client.send(withdrawing(temple.meera.client, id))
    since = checkpoint()
    set_peer("smtp", :ok)
    wait(1h)
    expect since.outgoing_calls("MAIL").is_empty()
    expect temple.anu.client.send(Server.board.mine(none)).settled.map(it => it.body) == [""]
  })
}

// ## A decline that comes while the form is open

const ring_me = "Do not post this. Ring me first."

// Meera has asked for an exception for "Gas leak", pressed Change and typed a message.
fn changing_a_request() -> (Temple, Text, BrowserTab) {
  temple = with_anu_full()
  id = temple.meera.client.send(urgent([temple.kitchen], "Gas leak"))
  tab = temple.meera.client.open_tab("/notices/{id}")
  tab.click("Change")
  tab.type("Message", "Stay out.")
  (temple, id, tab)
}

fn decline(temple: Temple, note: Remark) {
  temple.office.client.send(Server.exceptions.decline(first_request(temple), note))
}

fn shows_decline(tab: BrowserTab, note: Str) -> Bool {
  tab.is_visible("Coordinator declined it") and tab.is_visible(note)
}

test "the first press after a decline saves nothing and shows it, and the second goes ahead"
    with test_tabs {
  play(() => {
    (temple, id, tab) = changing_a_request()
    office = temple.office.client
    decline(temple, ring_me)
    wait(2m)
    tab.click("Ask the coordinator")
    expect office.send(Server.exceptions.list()).answered.map(it => (it.id, it.stage))
      == [(id, :declined)]
    expect shows_decline(tab, ring_me) and tab.value("Message") == "Stay out."

    tab.click("Ask the coordinator")
    expect tab.is_visible("With the coordinator")
    expect office.send(Server.exceptions.list()).waiting.map(it => it.body) == ["Stay out."]
  })
}

test "a decline that overtakes the press stops it, but doesn't stop a form that's opened later"
    with test_tabs {
  play(() => {
    (temple, _, tab) = changing_a_request()
    tab.click("Optional")
    tab.set_network(:late_request(5s))
    tab.click("Post now")
    decline(temple, ring_me)
    tab.set_network(:ok)
    wait(10s)
    expect temple.bala.client.send(Server.board.mine(none)).optional.is_empty()
    expect shows_decline(tab, ring_me)

    tab.click("Cancel")
    tab.click("Change")
    expect shows_decline(tab, ring_me)
    tab.click("Optional")
    tab.click("Post now")
    expect temple.bala.client.send(Server.board.mine(none)).optional.map(it => it.title)
      == ["Gas leak"]
  })
}

test "a press that fails for another reason doesn't count as being shown the decline"
    with test_tabs {
  play(() => {
    (temple, id, tab) = changing_a_request()
    decline(temple, ring_me)
    wait(10s)
    if each(true, false) { tab.type("Title", "") } else { tab.set_network(:offline) }

    tab.click("Ask the coordinator")
    wait(1m)
    tab.set_network(:ok)
    tab.type("Title", "Gas leak")
    wait(10s)
    tab.click("Ask the coordinator")
    expect tab.is_visible("Not saved: this request has been declined. To go ahead, press again.")
    expect temple.office.client.send(Server.tracking.one(id)).summary.stage is :declined
  })
}

test "a decline that has since been replaced stops nothing, since there's none to erase"
    with test_tabs {
  play(() => {
    (temple, id, tab) = changing_a_request()
    decline(temple, ring_me)
    wait(10s)
    change(temple.office, id, _ => {})
    wait(10s)
    expect not tab.is_visible(ring_me)
    tab.click("Ask the coordinator")
    expect temple.office.client.send(Server.exceptions.list()).waiting.map(it => it.body)
      == ["Stay out."]
  })
}

// Declines the request afresh, and returns the note. If it's declined already, Meera first asks
// again from another device, in the same words. So two declines may differ in nothing that's shown.
fn decline_afresh(temple: Temple, id: Str, edit rng: random.Rng) -> Remark {
  if temple.office.client.send(Server.tracking.one(id)).summary.stage is :declined {
    change(temple.meera, id, _ => {})
  }

  note: Remark = if rng.below(2) == 0 { ring_me } else { "It can wait." }
  decline(temple, note)
  note
}

test "whenever declines come, a press saves just if I've been shown the latest" (seed: u64)
    with test_tabs {
  set_time_limit(5m)
  play(() => {
    var rng = random.new(seed)
    temple = with_anu_full()
    id = temple.meera.client.send(urgent([temple.kitchen], "Gas leak"))
    var note: Remark? = none
    if rng.below(2) == 0 { note = decline_afresh(temple, id, edit rng) }
    tab = temple.meera.client.open_tab("/notices/{id}/change")
    has_typed = rng.below(2) == 0
    if has_typed { tab.type("Message", "Stay out.") }
    if note is some(words) { expect shows_decline(tab, words) }

    // Each press but the last has a new decline, which comes before it or overtakes it.
    for presses_left in reverse 0..=rng.below(4) {
      timing = if presses_left == 0 { "never" } else { ["before", "overtakes"][rng.below(2)] }
      if timing == "before" { note = decline_afresh(temple, id, edit rng) }

      // The page hasn't heard of it yet, has just heard, or heard long ago.
      wait([0s, 10s, 11m][rng.below(3)])
      kind = ["Required", "Staggered", "Optional", "Urgent exception"][rng.below(4)]
      tab.click(kind)
      if kind == "Required" { tab.click("15–21 Mar") }
      if timing == "overtakes" { tab.set_network(:late_request(5s)) }
      send = css(".composer footer .primary")
      if rng.below(2) == 0 { tab.click(send) } else { tab.double_click(send) }
      if timing == "overtakes" {
        note = decline_afresh(temple, id, edit rng)
        tab.set_network(:ok)
      }

      wait(10s)
      saved = temple.office.client.send(Server.tracking.one(id))
      if timing == "never" {
        expect saved.summary.stage is not :declined and tab.address() == "/notices/{id}"
        expect saved.body == if has_typed { "Stay out." } else { "" }
      } else {
        expect saved.summary.stage is :declined and saved.exchange?.note == note
        expect shows_decline(tab, note else never)
        expect saved.body == "" and tab.is_checked(kind)
      }
    }
  })
}

// ## If the server's clock is put back

// Anu acknowledges Meera's "Pots" at 00:02 on its Monday, and then it's Sunday again.
fn acknowledged_before_the_clock_went_back() -> (Temple, Text) {
  temple = small_temple()
  id = temple.meera.client.send(required([temple.kitchen], "Pots", first_week + 1))
  wait_until(start_of(next_week) + 2m)
  temple.anu.client.send(Server.board.acknowledge(id))
  move_clock(0s - 5m)
  (temple, id)
}

test "a notice that someone has acknowledged can't be rewritten, and they keep it if they leave" {
  play(() => {
    (temple, id) = acknowledged_before_the_clock_went_back()
    if each(true, false) {
      expect change(temple.meera, id, it => it.title = "Knives") fails e
        and e.message == "That notice has gone out, so it can't be changed."
    } else {
      temple.meera.client.send(Server.roster.remove(temple.kitchen, temple.anu.id))
    }

    wait(10m)
    expect temple.anu.client.send(Server.board.mine(none)).settled.map(it => it.title) == ["Pots"]
  })
}

test "a notice that someone has acknowledged stays on record when it's withdrawn" with test_tabs {
  play(() => {
    (temple, id) = acknowledged_before_the_clock_went_back()
    tab = temple.meera.client.open_tab("/notices/{id}")
    tab.click("Withdraw")
    tab.click("Withdraw it")
    expect tab.texts(css("main .badge")) == ["Withdrawn"] and tab.texts(css(".count")) == ["1 of 2"]
    wait(10m)
    expect load_of(temple.anu) == 1
  })
}
