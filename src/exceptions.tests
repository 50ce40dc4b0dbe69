import tasks
import test_tabs { css }
import server/scenarios { wait }
import ./board
import ./main { play }
import ./roster
import ./temple {
  fill, first_request, first_week, load_of, one_week, required, small_temple, start_notice, take_on,
  urgent, waiting_for, with_anu_full,
}

with scenarios

test "a leader asks, the coordinator sees who it takes past three, and grants it" with test_tabs {
  play(() => {
    temple = with_anu_full()
    meera = start_notice(temple.meera, "Gas leak")
    meera.click("Ask for an exception")
    meera.click("Ask the coordinator")
    expect meera.is_visible("Say why it can't wait.")
    meera.type("Why can't it wait?", "The stove is unsafe.")
    meera.click("Ask the coordinator")
    expect meera.is_visible("With the coordinator")
    expect load_of(temple.anu) == 3 and load_of(temple.bala) == 0

    office = temple.office.client.open_tab("/exceptions")
    expect office.texts(css(".waiting-count")) == ["1"]
    expect office.is_visible("The stove is unsafe.")
    expect office.is_visible("This takes 1 person past 3 this week")
    expect office.attribute(css(".full-people .lamps"), "aria-label") == "4 of 3"
    office.click("Grant Gas leak")
    expect office.is_visible("Nobody is waiting for an answer.")
    expect office.texts(css(".answered .badge")) == ["Posted", "Urgent"]

    anu = temple.anu.client.open_tab("/")
    expect anu.texts(css("h3")) == ["Gas leak", "Notice 1", "Notice 2", "Notice 3"]
    expect anu.texts(css(".tally"))
      == ["4 required notices this week, by the coordinator's exception"]
    expect anu.count(css(".lamps .extra")) == 1 and anu.texts(css(".waiting-count")) == ["4"]

    // It counts like any other, and doesn't open the way for more.
    expect load_of(temple.bala) == 1
    expect temple.meera.client.send(required([temple.kitchen], "More")) fails e
      and e.code == "no_room"
  })
}

test "a request that's declined reaches nobody, and its leader reads why" with test_tabs {
  play(() => {
    temple = with_anu_full()
    id = temple.meera.client.send(urgent([temple.kitchen], "New aprons"))
    office = temple.office.client.open_tab("/exceptions")
    office.type("Note to Meera (optional)", "It can wait.")
    office.click("Decline New aprons")
    meera = temple.meera.client.open_tab("/notices")
    expect meera.texts(css("td .badge")) == ["Exception declined"]
    meera.click("New aprons")
    expect meera.is_visible("It can wait.") and meera.is_visible("Coordinator declined it")
    board = temple.bala.client.send(Server.board.mine(none))
    expect board.load == 0 and board.optional.is_empty()
    expect temple.bala.client.send(Server.board.acknowledge(id)) fails e and e.kind is :not_found
  })
}

test "the coordinator's own exception takes the same second look as anyone's" with test_tabs {
  play(() => {
    temple = with_anu_full()
    tab = start_notice(temple.office, "Closed today")
    tab.click("Kitchen")
    tab.click("Urgent exception")
    tab.type("Why can't it wait?", "Snow.")
    tab.click("Review the exception")
    expect tab.texts(css(".full-people .name")) == ["Anu"] and load_of(temple.anu) == 3
    tab.click("Grant Closed today")
    expect load_of(temple.anu) == 4
  })
}

test "nobody but the coordinator sees or answers requests" {
  play(() => {
    temple = with_anu_full()
    _ = temple.meera.client.send(urgent([temple.kitchen], "Gas leak"))
    seen = first_request(temple)
    for other in [temple.meera, temple.ravi, temple.anu] {
      expect other.client.send(Server.exceptions.list()) fails e and e.kind is :forbidden
      expect other.client.send(Server.exceptions.grant(seen, "")) fails e
        and e.message == "Only the coordinator can answer a request for an exception."
      expect other.client.send(Server.exceptions.decline(seen, "")) fails e and e.kind is :forbidden
    }
  })
}

test "a grant is refused if it would take someone past three whom the coordinator didn't see" {
  play(() => {
    temple = with_anu_full()
    _ = temple.meera.client.send(urgent([temple.kitchen], "Gas leak"))
    seen = first_request(temple)
    take_on(temple.meera, temple.kitchen, temple.devi)
    expect temple.office.client.send(Server.exceptions.grant(seen, "")) fails e
      and e.code == "changed_elsewhere"
    expect first_request(temple).value.full.map(it => it.name) == ["Anu", "Devi"]
  })
}

test "a request is answered once, even if several answers arrive together" {
  play(() => {
    temple = with_anu_full()
    _ = temple.meera.client.send(urgent([temple.kitchen], "Gas leak"))
    granting = Server.exceptions.grant(first_request(temple), "")
    declining = Server.exceptions.decline(first_request(temple), "")
    simulate(only: [], () => {
      replies = tasks.map_index(3, i => {
        temple.office.client.post_call(if i == 0 { declining } else { granting })
      })

      expect replies.count(reply => reply.status() == 200) == 1
      expect replies.count(reply => reply.contains("has already been answered")) == 2
      expect load_of(temple.anu) == if replies[0].status() == 200 { 3 } else { 4 }
    })
  })
}

test "a request that waits into the next week goes out then" {
  play(() => {
    temple = small_temple()
    fill(temple.ravi, [temple.garlands], 3)
    _ = temple.meera.client.send(urgent([temple.kitchen], "Gas leak"))
    last_weeks = first_request(temple)
    wait(one_week)
    expect temple.office.client.send(Server.exceptions.grant(last_weeks, "")) fails e
      and e.code == "changed_elsewhere"
    temple.office.client.send(Server.exceptions.grant(first_request(temple), ""))
    expect load_of(temple.anu) == 1
    expect load_of(temple.anu, first_week) == 3
  })
}

test "a request can still be granted once the person who was full has left" with test_tabs {
  play(() => {
    temple = small_temple()
    fill(temple.ravi, [temple.garlands], 3)
    _ = temple.meera.client.send(urgent([temple.kitchen], "Gas leak"))
    temple.anu.client.send(Server.roster.leave(temple.kitchen))
    office = temple.office.client.open_tab("/exceptions")
    expect office.is_visible("Everyone now has room for it this week")
    expect office.count(css(".full-people")) == 0
    office.click("Grant Gas leak")

    expect waiting_for(temple.bala).map(it => (it.title, it.is_urgent)) == [("Gas leak", true)]
    expect load_of(temple.bala) == 1 and load_of(temple.anu) == 3
    expect not temple.anu.client.open_tab("/").screen().contains("Gas leak")
  })
}

test "there's no asking for an exception while everyone has room" {
  play(() => {
    temple = small_temple()
    expect temple.meera.client.send(urgent([temple.kitchen], "Aprons")) fails e
      and e.message == "Everyone has room this week, so you can post it as a required notice."
  })
}
