import test_tabs { css }
import server/scenarios { becomes_true, wait }
import ./main { play }
import ./temple {
  fill, first_week, load_of, next_week, optional, person, required, small_temple, start_of,
  wait_until,
}

with scenarios

test "a volunteer sees each notice once, acknowledges it, and counts their week" with test_tabs {
  play(() => {
    temple = small_temple()
    tab = temple.anu.client.open_tab("/")
    expect tab.is_visible("There are no notices for you this week.")

    _ = temple.office.client.send(required([temple.kitchen, temple.garlands], "Fire drill"))
    _ = temple.ravi.client.send(required([temple.garlands], "Jasmine"))
    _ = temple.ravi.client.send(required([temple.garlands], "Not yet", first_week + 1))
    _ = temple.meera.client.send(optional([temple.kitchen], "Recipe"))
    wait(5s)
    expect tab.texts(css(".waiting h3")) == ["Fire drill", "Jasmine"]
    expect tab.texts(css(".waiting .byline"))
      == ["Coordinator, to Garlands and Kitchen", "Ravi, to Garlands"]
    expect tab.texts(css(".optional h3")) == ["Recipe"]
    expect tab.texts(css(".tally")) == ["2 of 3 required notices this week"]
    expect tab.count(css(".lamps svg")) == 3 and tab.count(css(".lamps .lit")) == 2

    tab.click("Acknowledge Jasmine")
    expect tab.texts(css(".waiting h3")) == ["Fire drill"]
    expect tab.texts(css(".settled h3")) == ["Jasmine"]
    expect tab.texts(css(".tally")) == ["2 of 3 required notices this week"]
    expect temple.devi.client.open_tab("/").texts(css("h3")) == ["Fire drill", "Jasmine"]
  })
}

test "a scheduled notice goes out on its Monday, and an older one keeps waiting" with test_tabs {
  play(() => {
    temple = small_temple()
    fill(temple.meera, [temple.kitchen], 2)
    later = temple.meera.client.send(required([temple.kitchen], "Holi", first_week + 1))
    bala = temple.bala.client
    expect bala.send(Server.board.acknowledge(later)) fails e and e.kind is :not_found
    expect bala.send(Server.board.mine(first_week + 1)).week == first_week

    wait_until(start_of(next_week) - 2m)
    tab = bala.open_tab("/")
    expect tab.texts(css("h3")) == ["Notice 1", "Notice 2"]
    expect becomes_true(3m, () => tab.texts(css("h3")) == ["Notice 1", "Notice 2", "Holi"])
    expect tab.texts(css("article .badge")) == ["From 1–7 Mar", "From 1–7 Mar"]
    expect tab.texts(css(".tally")) == ["1 of 3 required notices this week"]

    wait(1s)
    tab.click("Acknowledge Notice 1")
    tab.click("Earlier week")
    expect tab.texts(css(".tally")) == ["2 of 3 required notices last week"]
    expect tab.texts(css(".settled h3")) == ["Notice 1"]
  })
}

test "acknowledging works through a bad network, and keeps its first time" with test_tabs {
  play(() => {
    temple = small_temple()
    id = temple.meera.client.send(required([temple.kitchen], "Aprons"))
    tab = temple.anu.client.open_tab("/")
    tab.set_network(each(:lost_request(1), :lost_reply(1)))
    tab.click("Acknowledge Aprons")
    wait(2h)
    temple.anu.client.send(Server.board.acknowledge(id))
    tab.reload()
    expect tab.has_text(css(".settled"), "You acknowledged this on Mar 1, 2027, 9:0")
  })
}

test "nobody acknowledges a notice that wasn't asked of them, and its author isn't asked" {
  play(() => {
    temple = small_temple()
    id = temple.meera.client.send(required([temple.kitchen], "Aprons"))
    for other in [temple.meera, temple.devi, temple.office] {
      expect other.client.send(Server.board.acknowledge(id)) fails e and e.kind is :not_found
      expect load_of(other) == 0
    }

    expect temple.meera.client.send(Server.board.mine(none)).optional[0].asked is :own
  })
}

test "a newcomer's board is empty, and leads them to the teams" with test_tabs {
  play(() => {
    temple = small_temple()
    fill(temple.meera, [temple.kitchen], 1)
    tab = person("Gita").client.open_tab("/")
    expect tab.count(css("article")) == 0
    tab.click("See the teams")
    expect tab.is_visible("Ask to join Kitchen")
  })
}
