import test_tabs { css, role }
import server/scenarios { wait }
import ./account { signed_in }
import ./board
import ./main { play }
import ./roster
import ./temple {
  fill, first_week, next_week, one_week, optional, person, required, small_temple, staggered,
  start_of, wait_until,
}

with scenarios

test "a leader sees where each of their notices stands, and who is still to answer" with test_tabs {
  play(() => {
    temple = small_temple()
    (meera, kitchen) = (temple.meera.client, temple.kitchen)
    tab = meera.open_tab("/notices")
    expect tab.is_visible("There are no notices for these weeks.")

    _ = meera.send(required([kitchen], "Holi", first_week + 2))
    aprons = meera.send(required([kitchen], "Aprons"))
    _ = meera.send(optional([kitchen], "Recipe"))
    _ = temple.ravi.client.send(required([temple.garlands], "Jasmine"))
    temple.anu.client.send(Server.board.acknowledge(aprons))
    wait(5s)
    expect tab.texts(css(".title")) == ["Holi", "Recipe", "Aprons"]
    expect tab.texts(css("td .badge")) == ["Scheduled", "Posted", "Optional", "Posted"]
    expect tab.texts(css(".count")) == ["2 will be asked", "1 of 2"]
    expect tab.attribute(css("progress"), "max") == "2"
      and tab.count(css("progress[value='1']")) == 1
    expect tab.has_text(css("tr", showing: "Holi"), "15–21 Mar")

    wait(10m)
    tab.click("Aprons")
    expect tab.texts(css("td .name")) == ["Bala", "Anu"]
    expect tab.texts(css("td .status")) == ["Not yet", "10 minutes ago"]
    expect tab.is_visible("It went out this week.")
  })
}

test "the leader of one of a notice's teams sees only their own volunteers' answers" {
  play(() => {
    temple = small_temple()
    id = temple.office.client.send(required([temple.kitchen, temple.garlands], "Fire drill"))
    temple.devi.client.send(Server.board.acknowledge(id))
    page = temple.meera.client.send(Server.tracking.one(id))
    expect page.receipts.map(it => it.name) == ["Anu", "Bala", "Meera"]
    expect page.summary.asked == 3 and page.summary.acknowledged == 0 and not page.may_manage
    whole = temple.office.client.send(Server.tracking.one(id)).summary
    expect whole.asked == 5 and whole.acknowledged == 1
  })
}

test "a volunteer, or another team's leader, can't follow a notice" with test_tabs {
  play(() => {
    temple = small_temple()
    id = temple.meera.client.send(required([temple.kitchen], "Aprons"))
    for outsider in [temple.anu, temple.ravi] {
      expect outsider.client.send(Server.tracking.one(id)) fails e and e.kind is :not_found
    }

    expect temple.anu.client.send(Server.tracking.list(none)) fails e and e.kind is :forbidden
    expect not temple.anu.client.open_tab("/").is_visible(role(:link, "Notices"))
    expect temple.meera.client.open_tab("/").is_visible(role(:link, "Notices"))
  })
}

test "older notices are listed eight weeks at a time, with none missed or repeated" {
  play(() => {
    temple = small_temple()
    for ahead in [0, 1, 8, 9, 17] {
      _ = temple.meera.client.send(required([temple.kitchen], "{ahead}", first_week + ahead))
    }

    wait(17 * one_week)
    meera = signed_in("Meera")
    latest = meera.send(Server.tracking.list(none))
    earlier = meera.send(Server.tracking.list(latest.earlier))
    earliest = meera.send(Server.tracking.list(earlier.earlier))
    expect [latest, earlier, earliest].map(list => list.notices.map(it => it.title).join(" "))
      == ["17 9", "8 1", "0"]
    expect earliest.earlier is none
  })
}

// ## Staggered notices

test "a leader sees the week of each person who is still to be asked, and counts them apart"
    with test_tabs {
  play(() => {
    temple = small_temple()
    fill(temple.ravi, [temple.garlands], 3)
    id = temple.meera.client.send(staggered([temple.kitchen], "Aprons"))
    tab = temple.meera.client.open_tab("/notices/{id}")
    expect tab.texts(css("main .badge")) == ["Posted", "Staggered"]
    expect tab.texts(css("td .name")) == ["Bala", "Anu"]
    expect tab.texts(css("td .status")) == ["Not yet", "To be asked 8–14 Mar"]
    temple.bala.client.send(Server.board.acknowledge(id))
    wait(5s)
    expect tab.texts(css(".count")) == ["1 of 1, and 1 to be asked later"]

    // The test browser takes a week of polling for a loop.
    tab.close()
    wait_until(start_of(next_week))
    reopened = temple.meera.client.open_tab("/notices/{id}")
    expect reopened.texts(css(".count")) == ["1 of 2"]
    expect reopened.has_text(css("tr", showing: "Anu"), "Not yet")
  })
}

test "a staggered notice that has asked nobody yet shows everyone's week, until it's withdrawn"
    with test_tabs {
  play(() => {
    temple = small_temple()
    fill(temple.meera, [temple.kitchen], 3)
    fill(temple.ravi, [temple.garlands], 3, first_week + 1)
    is_scheduled = each(false, true)
    week = if is_scheduled { first_week + 1 } else { first_week }
    id = temple.meera.client.send(staggered([temple.kitchen], "Aprons", week))
    tab = temple.meera.client.open_tab("/notices/{id}")
    expect tab.texts(css(".count"))
      == if is_scheduled { ["2 will be asked"] } else { ["2 to be asked later"] }
    expect tab.texts(css("td .name")) == ["Bala", "Anu"]
    expect tab.texts(css("td .status")) == ["To be asked 8–14 Mar", "To be asked 15–21 Mar"]

    tab.click("Withdraw")
    expect tab.screen().contains("get their room back") == not is_scheduled
    tab.click("Withdraw it")
    expect not tab.screen().contains("Anu")
  })
}

test "the leader of one of a staggered notice's teams sees only their own volunteers' weeks" {
  play(() => {
    temple = small_temple()
    fill(temple.ravi, [temple.garlands], 3)
    id = temple.office.client.send(staggered([temple.kitchen, temple.garlands], "Fire drill"))
    page = temple.ravi.client.send(Server.tracking.one(id))
    expect page.receipts.map(it => it.name) == ["Ravi", "Anu", "Devi"]
    expect page.receipts.filter_map(it => it.week_to_come) == [first_week + 1, first_week + 1]
    expect (page.summary.asked, page.summary.later) == (1, 2)
    in_kitchen = temple.meera.client.send(Server.tracking.one(id)).summary
    expect (in_kitchen.asked, in_kitchen.later) == (2, 1)

    temple.office.client.send(Server.roster.add(temple.garlands, [person("Gita").id]))
    expect temple.ravi.client.send(Server.tracking.one(id)).not_asked == ["Gita"]
  })
}
