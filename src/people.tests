import test_tabs { css }
import server/scenarios { TestClient, anonymous, checkpoint }
import ./account { address_of, mailed_code, signed_in }
import ./board
import ./main { play }
import ./people
import ./reset
import ./roles { Role }
import ./temple { fill, next_week, required, small_temple, start_of, wait_until }

// Returns someone whom the coordinator has invited, and their account's id.
pub fn invited(name: Str, role: Role = :volunteer) -> (TestClient, Text) {
  (coordinator, since) = (signed_in("coordinator"), checkpoint())
  coordinator.send(Server.people.invite(name, address_of(name), role))
  anonymous().send(Server.reset.set_password(mailed_code(name, since), "a-password"))
  (signed_in(name), id_of(name))
}

pub fn id_of(name: Str) -> Text {
  everyone = signed_in("coordinator").send(Server.people.list())
  copy (everyone.first_where(it => it.email == address_of(name)) else panic("not listed")).id
}

test "the coordinator invites another, demotes them, and disables them" with scenarios, test_tabs {
  play(() => {
    (office, since) = (signed_in("coordinator").open_tab("/account"), checkpoint())
    office.click("People")
    office.click("Invite someone")
    office.type("Their name", "ann")
    office.type("Their email", "ann@example.com")
    office.type("Their role", "coordinator")
    office.click("Invite")
    anonymous().send(Server.reset.set_password(mailed_code("ann", since), "a-password"))

    ann = signed_in("ann")
    expect ann.send(Server.people.list()).size == 2
    office.click("Actions for ann@example.com")
    office.click("Make a volunteer")
    expect ann.send(Server.people.list()) fails e and e.kind is :forbidden
    office.click("Actions for ann@example.com")
    office.click("Disable account")
    office.click("Disable")
    expect ann.send(Server.people.list()) fails e and e.kind is :signed_out
  })
}

test "a volunteer can't invite anyone, give a role or disable an account" with scenarios {
  play(() => {
    ((ann, _), _) = (invited("ann"), invited("bo"))
    inviting = Server.people.invite("cy", "cy@example.com", :volunteer)
    expect ann.send(inviting) fails e and e.kind is :forbidden
    for person in signed_in("coordinator").send(Server.people.list()) {
      promoting = Server.people.set_role(person.id, :coordinator)
      expect ann.send(promoting) fails e and e.kind is :forbidden
      expect ann.send(Server.people.set_disabled(person.id, true)) fails e and e.kind is :forbidden
    }
  })
}

test "a coordinator can disable another, even the first, but not themselves" with scenarios {
  play(() => {
    ((ann, ann_id), first) = (invited("ann", :coordinator), signed_in("coordinator"))
    ann.send(Server.people.set_disabled(id_of("coordinator"), true))
    expect first.send(Server.people.list()) fails e and e.kind is :signed_out
    expect ann.send(Server.people.set_disabled(ann_id, true)) fails e and e.kind is :forbidden
  })
}

test "the coordinator sees everyone's teams, and how full their week is" with scenarios, test_tabs {
  play(() => {
    temple = small_temple()
    fill(temple.meera, [temple.kitchen], 1)
    fill(temple.ravi, [temple.garlands], 2)
    tab = temple.office.client.open_tab("/people")
    expect tab.texts(css("td .name")) == ["Anu", "Bala", "Coordinator", "Devi", "Meera", "Ravi"]
    expect tab.has_text(css("tr:nth-child(1) td:nth-child(3)"), "Garlands, Kitchen")
    lit = [1, 2, 3, 4, 5, 6].map(row => tab.count(css("tr:nth-child({row}) .lit")))
    expect lit == [3, 1, 0, 2, 0, 0]
  })
}

test "someone who is enabled again is on no team, and keeps only what had gone out"
    with scenarios, test_tabs {
  play(() => {
    temple = small_temple()
    _ = temple.meera.client.send(required([temple.kitchen], "Aprons"))
    _ = temple.meera.client.send(required([temple.kitchen], "Pots", next_week))
    office = temple.office.client.open_tab("/people")
    for choice in ["Actions for bala@example.com", "Disable account", "Disable"] {
      office.click(choice)
    }

    office.click("Actions for bala@example.com")
    office.click("Enable account")
    office.close()

    wait_until(start_of(next_week) + 9h)
    board = signed_in("Bala").send(Server.board.mine(none))
    expect board.my_teams.is_empty() and board.load == 0
    expect board.waiting.map(it => it.title) == ["Aprons"]
    expect (board.later + board.settled + board.optional).is_empty()
  })
}
