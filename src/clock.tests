import test_tabs
import server/scenarios
import ./account { joined, signed_in }
import ./main { play }

with scenarios

test "the coordinator sets the temple's clock" with test_tabs {
  play(() => {
    tab = signed_in("coordinator").open_tab("/teams")
    tab.click("Set the temple's clock")
    expect tab.is_visible("Monday 1 March, 09:00")
    tab.type("Time zone", "Asia/Kolkata")
    tab.click("Set the clock")
    expect tab.is_visible("Monday 1 March, 14:30")
    tab.visit("/teams")
    expect not tab.is_visible("Set the temple's clock")
  })
}

test "a volunteer can't set the clock, and nobody can choose a made-up zone" {
  play(() => {
    expect joined("anu").send(Server.clock.set_zone(Edit.of("UTC", "Asia/Kolkata"))) fails e
      and e.kind is :forbidden
    expect signed_in("coordinator").send(Server.clock.set_zone(Edit.of("UTC", "Lanka"))) fails e
      and e.message == "There's no time zone called “Lanka”."
  })
}
