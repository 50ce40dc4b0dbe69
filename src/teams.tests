import test_tabs { css }
import server/scenarios
import ./account { joined, signed_in }
import ./main { play }

with scenarios

test "the coordinator adds teams, which are listed by name" with test_tabs {
  play(() => {
    tab = signed_in("coordinator").open_tab("/")
    expect tab.is_visible("No teams have been set up yet.")
    for name in ["Shoe counter", "garlands", "Kitchen", "KITCHEN"] {
      tab.click("New team")
      tab.type("Name", name)
      tab.click("Add team")
    }

    expect tab.is_visible("There's already a team with that name.")
    tab.click("Cancel")
    expect tab.texts(css("li h2")) == ["garlands", "Kitchen", "Shoe counter"]
  })
}

test "a volunteer can't add a team" with test_tabs {
  play(() => {
    anu = joined("anu")
    expect not anu.open_tab("/").is_visible("New team")
    expect anu.send(Server.teams.add(TeamDetails { name: "Kitchen" })) fails e
      and e.message == "Only the coordinator can add a team."
  })
}
