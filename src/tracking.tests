import test_tabs { css, role }
import server/scenarios { wait }
import ./account { signed_in }
import ./board
import ./main { play }
import ./posting { Posting }
import ./temple { first_week, required, small_temple }

with scenarios

test "a leader sees where each of their notices stands, and who is still to answer" with test_tabs {
  play(() => {
    temple = small_temple()
    (meera, kitchen) = (temple.meera.client, temple.kitchen)
    tab = meera.open_tab("/notices")
    expect tab.is_visible("There are no notices for these weeks.")

    _ = meera.send(required([kitchen], "Holi", first_week + 2))
    aprons = meera.send(required([kitchen], "Aprons"))
    tip = Posting { team_ids: [kitchen], title: "Recipe", kind: :optional, week: first_week }
    _ = meera.send(Server.posting.post(tip))
    _ = temple.ravi.client.send(required([temple.garlands], "Jasmine"))
    temple.anu.client.send(Server.board.acknowledge(aprons))
    wait(5s)
    expect tab.texts(css(".title")) == ["Holi", "Recipe", "Aprons"]
    expect tab.texts(css("td .badge")) == ["Scheduled", "Posted", "Optional", "Posted"]
    expect tab.texts(css(".count")) == ["2 will be asked", "1 of 2"]
    expect tab.attribute(css("progress"), "max") == "2"
      and tab.count(css("progress[value='1']")) == 1
    expect tab.has_text(css("tr", showing: "Holi"), "15–21 Mar")

    wait(10m)
    tab.click("Aprons")
    expect tab.texts(css("td .name")) == ["Bala", "Anu"]
    expect tab.texts(css("td .status")) == ["Not yet", "10 minutes ago"]
    expect tab.is_visible("It went out this week.")
  })
}

test "the leader of one of a notice's teams sees only their own volunteers' answers" {
  play(() => {
    temple = small_temple()
    id = temple.office.client.send(required([temple.kitchen, temple.garlands], "Fire drill"))
    temple.devi.client.send(Server.board.acknowledge(id))
    page = temple.meera.client.send(Server.tracking.one(id))
    expect page.receipts.map(it => it.name) == ["Anu", "Bala", "Meera"]
    expect page.summary.asked == 3 and page.summary.acknowledged == 0 and not page.may_manage
    whole = temple.office.client.send(Server.tracking.one(id)).summary
    expect whole.asked == 5 and whole.acknowledged == 1
  })
}

test "a volunteer, or another team's leader, can't follow a notice" with test_tabs {
  play(() => {
    temple = small_temple()
    id = temple.meera.client.send(required([temple.kitchen], "Aprons"))
    for outsider in [temple.anu, temple.ravi] {
      expect outsider.client.send(Server.tracking.one(id)) fails e and e.kind is :not_found
    }

    expect temple.anu.client.send(Server.tracking.list(none)) fails e and e.kind is :forbidden
    expect not temple.anu.client.open_tab("/").is_visible(role(:link, "Notices"))
    expect temple.meera.client.open_tab("/").is_visible(role(:link, "Notices"))
  })
}

test "older notices are listed eight weeks at a time, with none missed or repeated" {
  play(() => {
    temple = small_temple()
    for ahead in [0, 1, 8, 9, 17] {
      _ = temple.meera.client.send(required([temple.kitchen], "{ahead}", first_week + ahead))
    }

    wait(17 * 7 * 24h)
    meera = signed_in("Meera")
    latest = meera.send(Server.tracking.list(none))
    earlier = meera.send(Server.tracking.list(latest.earlier))
    earliest = meera.send(Server.tracking.list(earlier.earlier))
    expect [latest, earlier, earliest].map(list => list.notices.map(it => it.title).join(" "))
      == ["17 9", "8 1", "0"]
    expect earliest.earlier is none
  })
}
