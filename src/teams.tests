import random
import test_tabs { BrowserTab, css, role }
import server/scenarios { wait }
import ./account { UserName, joined, joining_as, signed_in }
import ./exceptions
import ./people
import ./roster
import ./main { play }
import ./temple {
  add_team, fill, first_request, first_week, person, required, small_temple, urgent, withdrawing,
}

with scenarios

test "the coordinator adds teams, which are listed by name" with test_tabs {
  play(() => {
    tab = signed_in("coordinator").open_tab("/teams")
    expect tab.is_visible("No teams have been set up yet.")
    for name in ["Shoe counter", "garlands", "Kitchen", "KITCHEN"] {
      tab.visit("/teams")
      tab.click("New team")
      tab.type("Name", name)
      tab.click("Add team")
    }

    expect tab.is_visible("There's already a team with that name.")
    tab.click("Cancel")
    expect tab.texts(css("li h2")) == ["garlands", "Kitchen", "Shoe counter"]
  })
}

test "a volunteer can't add a team" with test_tabs {
  play(() => {
    anu = joined("anu")
    expect not anu.open_tab("/teams").is_visible("New team")
    expect anu.send(Server.teams.add(TeamDetails { name: "Kitchen" })) fails e
      and e.message == "Only the coordinator can add a team."
  })
}

test "a newcomer asks to join, is accepted, and later leaves" with test_tabs {
  play(() => {
    temple = small_temple()
    gita = person("Gita").client.open_tab("/teams")
    gita.click("Ask to join Kitchen")
    expect gita.is_visible("You've asked") and not gita.is_visible("Open Kitchen")

    meera = temple.meera.client.open_tab("/teams")
    expect meera.texts(css(".summary")) == ["3 people, led by Meera"]
    expect meera.is_visible("1 asking to join") and meera.texts(css(".waiting-count")) == ["1"]
    expect temple.anu.client.open_tab("/").count(css(".waiting-count")) == 0
    meera.click("Open Kitchen")
    meera.click("Accept Gita")
    expect meera.texts(css("td .name")) == ["Anu", "Bala", "Gita", "Meera"]

    wait(3s)
    gita.click("Open Kitchen")
    expect gita.is_visible("4 people") and not gita.is_visible("Add to team")
    gita.click("Leave team")
    gita.click("Leave")
    expect gita.is_visible("Ask to join Kitchen")
  })
}

test "two people of the same name who ask to join are told apart by their addresses"
    with test_tabs {
  play(() => {
    (temple, stranger) = (small_temple(), person("stranger"))
    _ = stranger.client.send(Server.account.rename(Edit.of("stranger", "Devi")))
    for asker in [temple.devi, stranger] {
      asker.client.send(Server.roster.ask_to_join(temple.kitchen))
    }

    address: Text = "/teams/{temple.kitchen}"
    for reader in [temple.office, temple.meera] {
      tab = reader.client.open_tab(address)
      expect tab.texts(css(".list .name")) == ["Devi", "Devi"]
      expect tab.texts(css(".list small")) == ["devi@example.com", "stranger@example.com"]
    }

    expect not temple.anu.client.open_tab(address).screen().contains("@example.com")

    meera = temple.meera.client.open_tab(address)
    meera.click(css(".list > li:nth-child(1) button", text: "Accept"))
    expect meera.texts(css(".list small")) == ["stranger@example.com"]
    meera.click("Turn down Devi")
    expect not meera.screen().contains("@example.com")
    expect temple.devi.client.send(Server.teams.one(temple.kitchen)).members.size == 4
    expect stranger.client.send(Server.teams.one(temple.kitchen)) fails e and e.kind is :forbidden
  })
}

test "before someone asks to join, they're told who will see their address" with test_tabs {
  play(() => {
    bala = small_temple().bala.client.open_tab("/teams")
    warning = "If you ask, this team's leaders will see your email address."
    expect bala.has_text(css(".team-cards > li:nth-child(1)"), warning)
    expect bala.is_visible("Ask to join Garlands") and bala.count(css("small", text: warning)) == 1
  })
}

test "the coordinator adds someone by name, makes them a leader, and removes another"
    with test_tabs {
  play(() => {
    temple = small_temple()
    tab = temple.office.client.open_tab("/teams/{temple.kitchen}")
    tab.type("People to add", "dev")
    expect tab.has_text(role(:option), "Garlands")
    tab.click(role(:option))
    tab.click("Add to team")
    tab.click("Actions for Devi")
    tab.click("Make a leader")
    tab.click("Actions for Bala")
    tab.click("Take off the team")
    expect tab.texts(css("td .name")) == ["Anu", "Devi", "Meera"]
    tab.click("Teams")
    expect tab.texts(css(".summary"))
      == ["3 people, led by Ravi", "3 people, led by Meera and Devi"]
  })
}

test "the coordinator tells two Lakshmis apart by their addresses, which a leader isn't shown"
    with test_tabs {
  set_time_limit(2m)
  play(() => {
    temple = small_temple()
    (office, meera) = (temple.office.client, temple.meera.client)
    (stranger, invited) = ("stranger@example.com", "lakshmi.venkataraman.iyer@example.com")
    _ = joining_as("Lakshmi", "stranger")
    office.send(Server.people.invite("Lakshmi", invited, :volunteer))
    tab = office.open_tab("/teams/{temple.kitchen}")
    tab.resize(360, 800)
    tab.type("People to add", "lak")
    expect tab.count(css("[role=option]")) == 2
    expect is_offered_legibly(tab, stranger) and is_offered_legibly(tab, invited)
    expect meera.send(Server.roster.candidates(temple.kitchen)) fails e and e.kind is :forbidden

    tab.click(offer_of(invited))
    tab.click("Add to team")
    expect office.send(Server.people.list())
        .filter(it => it.name == "Lakshmi")
        .map(it => (it.email, it.teams))
      == [(stranger, ""), (invited, "Kitchen")]
    her_tab = meera.open_tab("/teams/{temple.kitchen}")
    expect her_tab.is_visible("Lakshmi") and not her_tab.received_text().contains("@example.com")
  })
}

fn offer_of(address: Str) -> Text { css("[role=option] .address", text: address) }

// Whether "Add people by name" shows the whole of this address, on a screen that's 360 px wide.
fn is_offered_legibly(tab: BrowserTab, address: Str) -> Bool {
  if not tab.is_visible(offer_of(address)) { return false }
  box = tab.bounding_box(offer_of(address))
  0.0 <= box.x
    and box.x + box.width <= 360.0
    and not tab.overflows_horizontally(css("html, [role=listbox], [role=option], [role=option] *"))
}

test "whatever their names and teams, each offer has its own address in full, and adds its owner"
    with test_tabs {
  set_time_limit(5m)
  seed = u64(each(0..20))  // Each run needs Chromium.
  play(() => {
    var rng = random.new(seed)
    (office, meera) = (signed_in("coordinator"), person("Meera"))
    kitchen = add_team("Kitchen", meera, [])
    others = ["Garlands", "W".repeat(40)].map(name => add_team(name, meera, []))

    // The addresses differ only near their ends, and have nowhere to break.
    (mailbox, host) = ("w".repeat(1 + rng.below(64)), "w".repeat(1 + rng.below(60)))
    addresses = [1, 2, 3].map(number => "{mailbox}@{host}.{host}{number}.example")
    for address in addresses {
      name: UserName = if rng.below(3) == 0 { "Lak" + "w".repeat(97) } else { "Lakshmi" }
      office.send(Server.people.invite(name, address, :volunteer))
      id = office.send(Server.people.list()).first_where(it => it.email == address)?.id else never
      for team in others[..rng.below(3)] { office.send(Server.roster.add(team, [id])) }
    }

    tab = office.open_tab("/teams/{kitchen}")
    tab.resize(360, 800)
    tab.type("People to add", "lak")
    for someone in office.send(Server.people.list()).filter(it => addresses.has(it.email)) {
      expect is_offered_legibly(tab, someone.email)
      offer = css("[role=option]", showing: someone.email)
      expect tab.has_text(offer, someone.name)
      expect tab.has_text(offer, if someone.teams == "" { "No team yet" } else { someone.teams })
    }

    chosen = addresses[rng.below(3)]
    tab.click(offer_of(chosen))
    tab.click("Add to team")
    expect office.send(Server.people.list())
        .filter(it => it.teams.contains("Kitchen"))
        .map(it => it.email)
      == ["meera@example.com", chosen]
  })
}

test "a leader sees how full each volunteer's coming weeks are, and a volunteer doesn't"
    with test_tabs {
  play(() => {
    temple = small_temple()
    fill(temple.meera, [temple.kitchen], 1)
    fill(temple.ravi, [temple.garlands], 2)
    fill(temple.ravi, [temple.garlands], 2, first_week + 3)
    tab = temple.meera.client.open_tab("/teams/{temple.kitchen}")
    expect tab.texts(css("th"))[1..5] == ["This week", "8–14 Mar", "15–21 Mar", "22–28 Mar"]
    lit = [1, 2, 3].map(row => {
      [2, 3, 4, 5].map(column => tab.count(css("tr:nth-child({row}) td:nth-child({column}) .lit")))
    })

    expect tab.texts(css("td .name")) == ["Anu", "Bala", "Meera"]
    expect lit == [[3, 0, 0, 2], [1, 0, 0, 0], [0, 0, 0, 0]]
    expect temple.bala.client.send(Server.teams.one(temple.kitchen)).members
      .all(it => it.loads.is_empty())
  })
}

test "the coordinator renames a team, and then closes it" with test_tabs {
  play(() => {
    temple = small_temple()
    fill(temple.meera, [temple.kitchen], 1)
    tab = temple.office.client.open_tab("/teams/{temple.kitchen}")
    tab.click("Edit team")
    tab.type("Name", "garlands")
    tab.click("Save")
    expect tab.is_visible("There's already a team with that name.")
    tab.type("Name", "Prasadam")
    tab.click("Save")
    expect tab.texts(css("h1")) == ["Prasadam"]

    tab.click("Edit team")
    tab.click("Close team")
    tab.click("Close it")
    expect tab.texts(css("li h2")) == ["Garlands"]
    bala = temple.bala.client.open_tab("/")
    expect bala.texts(css(".byline")) == ["Meera, to Prasadam"]
      and bala.count(css(".my-teams")) == 0
    expect temple.office.client.send(required([temple.kitchen], "Pots")) fails e
      and e.message == "That team has been closed."
  })
}

test "a team isn't renamed or closed by its leader, nor closed while it has a notice to come" {
  play(() => {
    temple = small_temple()
    (meera, details) = (temple.meera.client, TeamDetails { name: "Kitchen" })
    closing = Server.teams.close(temple.kitchen, Seen.of(details))
    renaming = Server.teams.describe(temple.kitchen, Edit.of(details, TeamDetails { name: "Mine" }))
    expect meera.send(closing) fails e and e.kind is :forbidden
    expect meera.send(renaming) fails e and e.kind is :forbidden
    fill(temple.meera, [temple.kitchen], 3)
    _ = meera.send(
      each(required([temple.kitchen], "Pots", first_week + 1), urgent([temple.kitchen], "Gas"))
    )
    expect temple.office.client.send(closing) fails e and e.message.contains("haven't gone out")
  })
}

test "a declined request keeps a team open until it's withdrawn, and then its name is free" {
  play(() => {
    temple = small_temple()
    (office, meera) = (temple.office.client, temple.meera.client)
    fill(temple.ravi, [temple.garlands], 3)
    id = meera.send(urgent([temple.kitchen], "Gas leak"))
    office.send(Server.exceptions.decline(first_request(temple), ""))
    details = TeamDetails { name: "Kitchen" }
    closing = Server.teams.close(temple.kitchen, Seen.of(details))
    expect office.send(closing) fails e
      and e.message
        == "This team has notices that haven't gone out. Withdraw or change those first."

    meera.send(withdrawing(meera, id))
    office.send(closing)
    new_kitchen = office.send(Server.teams.add(details))
    expect office.send(Server.teams.one(new_kitchen)).members.is_empty()
  })
}
