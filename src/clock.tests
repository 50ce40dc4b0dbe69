import test_tabs
import server/scenarios { TestClient }
import ./account { joined, signed_in }
import ./board
import ./main { play }
import ./temple { fill, first_week, moment, small_temple, wait_until }
import ./tracking

with scenarios

test "the coordinator sets the temple's clock" with test_tabs {
  play(() => {
    tab = signed_in("coordinator").open_tab("/teams")
    tab.click("Set the temple's clock")
    expect tab.is_visible("Monday 1 March, 09:00")
    tab.type("Time zone", "Asia/Kolkata")
    tab.click("Set the clock")
    expect tab.is_visible("Monday 1 March, 14:30")
    tab.visit("/teams")
    expect not tab.is_visible("Set the temple's clock")
  })
}

test "a volunteer can't set the clock, and nobody can choose a made-up zone" {
  play(() => {
    expect joined("anu").send(Server.clock.set_zone(Edit.of("UTC", "Asia/Kolkata"))) fails e
      and e.kind is :forbidden
    expect signed_in("coordinator").send(Server.clock.set_zone(Edit.of("UTC", "Lanka"))) fails e
      and e.message == "There's no time zone called “Lanka”."
  })
}

// ## Setting the clock doesn't end the week

const already_monday =
  "It's already Monday there. Choose it again once this week has ended at the temple."

fn zone_of(office: TestClient) -> Text { office.send(Server.clock.settings()).zone_name }

fn choose(office: TestClient, zone_name: Text) {
  _ = office.send(Server.clock.set_zone(Edit.of(zone_of(office), zone_name)))
}

test "a slip in the list of zones on a Sunday doesn't send out next week's notices" with test_tabs {
  play(() => {
    temple = small_temple()
    (office, anu) = (temple.office.client, temple.anu.client)
    choose(office, "America/New_York")
    fill(temple.meera, [temple.kitchen], 3)
    fill(temple.ravi, [temple.garlands], 3, first_week + 1)
    wait_until(moment("2027-03-07T10:00:00-05:00"))

    tab = office.open_tab("/clock")
    tab.type("Time zone", "Pacific/Auckland")
    tab.click("Set the clock")
    expect tab.is_visible(already_monday) and tab.is_visible("Sunday 7 March, 10:00")
    expect zone_of(office) == "America/New_York"
    expect anu.send(Server.board.mine(none)).waiting.size == 3
    expect temple.ravi.client.send(Server.tracking.list(none)).notices.map(it => it.stage)
      == [:scheduled, :scheduled, :scheduled]

    tab.type("Time zone", "Asia/Kolkata")
    tab.click("Set the clock")
    expect tab.is_visible("Sunday 7 March, 20:30") and not tab.is_visible(already_monday)
    expect anu.send(Server.board.mine(none)).waiting.size == 3
  })
}

test "a zone is refused from its midnight until the temple's" {
  (when, is_refused) = each(
    ("2027-03-07T05:59:00-05:00", false),
    ("2027-03-07T06:00:00-05:00", true),
    ("2027-03-07T23:59:00-05:00", true),
    ("2027-03-08T00:00:00-05:00", false),
  )

  play(() => {
    office = signed_in("coordinator")
    choose(office, "America/New_York")
    wait_until(moment(when))
    if is_refused {
      expect choose(office, "Pacific/Auckland") fails e and e.message == already_monday
    } else {
      choose(office, "Pacific/Auckland")
    }

    expect zone_of(office) == if is_refused { "America/New_York" } else { "Pacific/Auckland" }
  })
}

test "the first setting is refused too, and it's the temple's week that counts, not its date" {
  play(() => {
    office = signed_in("coordinator")
    wait_until(moment("2027-03-07T20:00:00Z"))
    expect choose(office, "Asia/Kolkata") fails e and e.message == already_monday
    expect office.send(Server.account.me()).should_set_clock

    wait_until(moment("2027-03-08T01:00:00Z"))
    for zone_name in ["America/Los_Angeles", "Asia/Kolkata"] {
      choose(office, zone_name)
      expect zone_of(office) == zone_name
      expect office.send(Server.board.mine(none)).week == first_week + 1
    }
  })
}
