import calls { Edit, Seen }
import server/access_test { Customer }
import server/scenarios { TestClient, anonymous, as_user }
import server/two_worlds
import ./account { joined, joining_as, signed_in }
import ./exceptions
import ./main { play }
import ./board
import ./people
import ./posting { Posting }
import ./temple {
  add_team, fill, first_request, first_week, person, required, small_temple, staggered, urgent,
  with_anu_full, withdrawing,
}
import ./reminding
import ./revising { Withdrawal }
import ./roster
import ./tracking
import ./teams

// This fails if a user can see or change what's another's, or use what's only for the coordinator.
// It finds each export by itself. What the app is meant to share is listed here.
test "each route keeps users apart" with scenarios {
  set_time_limit(5m)
  access_test.run(play, set_up_users, [
    :shared("/_calls/account/join"),
    :shared("/_calls/reset/*"),
    :shared("/_calls/teams/list"),

    // Anyone may ask to join any team.
    :shared("/_calls/roster/ask_to_join"),
  ])
}

// The test above lets a `:shared` route send anything. This one plays a scene twice, changing only
// a secret, and fails if any route then sends an outsider something different.
test "only the coordinator can tell the address of someone who isn't asking to join"
    with scenarios {
  set_time_limit(5m)
  two_worlds.run(play, worlds => {
    (coordinator, leader) = (signed_in("coordinator"), person("bo"))
    (bo, team) = (leader.client, add_team("Kitchen", leader, []))
    _ = worlds.secretly_either(
      owner: coordinator,
      outsiders: [bo, anonymous()],
      () => coordinator.post_call(Server.people.invite("Ann", "ann@example.com", :volunteer)),
      () => coordinator.post_call(Server.people.invite("Ann", "amy@example.com", :volunteer)),
    )

    // The test can't make up these calls by itself.
    ann = coordinator.send(Server.people.list()).first_where(it => it.name == "Ann")?.id else never
    _ = bo.post_call(Server.roster.add(team, [ann]))
    coordinator.send(Server.roster.add(team, [ann]))
    for _ in 0..3 { _ = bo.send(required([team], "Aprons")) }
    _ = bo.post_call(required([team], "A fourth, whose refusal names Ann"))
    _ = bo.send(urgent([team], "Gas leak"))
    request = Seen.of(coordinator.send(Server.exceptions.list()).waiting[0])
    _ = bo.post_call(Server.exceptions.grant(request, ""))
    _ = bo.post_call(Server.exceptions.decline(request, ""))
    _ = bo.post_call(Server.roster.set_leader(team, ann, true))
  })
}

type Outcome = waiting | accepted | turned_down

test "my address is hidden from other teams, and from this one's leader once I've been answered"
    with scenarios {
  set_time_limit(5m)
  outcome = each(Outcome.all)
  two_worlds.run(
    play,
    worlds => {
      (meera, ravi, anu) = (person("Meera"), person("Ravi"), person("Anu"))
      (kitchen, _) = (add_team("Kitchen", meera, [anu]), add_team("Garlands", ravi, [anu]))
      office = signed_in("coordinator")
      outsiders: List<TestClient> = if outcome is :waiting {
        [ravi.client, anu.client]
      } else {
        [meera.client]
      }

      joining = worlds.secretly_either(
        owner: office,
        outsiders: outsiders,
        () => joining_as("Devi", "devi"),
        () => joining_as("Devi", "diya"),
      )

      as_user("Devi").with_login(joining).send(Server.roster.ask_to_join(kitchen))
      devi_id = copy office.send(Server.teams.one(kitchen)).asking[0].id
      match outcome {
        :waiting => {}
        :accepted => meera.client.send(Server.roster.add(kitchen, [devi_id]))
        :turned_down => meera.client.send(Server.roster.turn_down(kitchen, devi_id))
      }

      // The test can't make up these calls by itself.
      fill(meera, [kitchen], 3)
      _ = meera.client.send(urgent([kitchen], "Gas leak"))
      request = Seen.of(office.send(Server.exceptions.list()).waiting[0])
      for outsider in outsiders {
        name = outsider.send(Server.account.me()).name
        _ = outsider.send(Server.account.rename(Edit.of(name, "Devi")))
        _ = outsider.post_call(Server.exceptions.grant(request, ""))
        _ = outsider.post_call(Server.exceptions.decline(request, ""))
      }
    },
    // The outsiders would call these with Devi's own mailed code and password.
    except: ["POST /_calls/account/join", "POST /_calls/account/sign_in"],
  )
}

test "another team can tell how many notices there are, but not what they say" with scenarios {
  set_time_limit(5m)
  two_worlds.run(play, worlds => {
    temple = small_temple()
    _ = worlds.secretly_either(
      owner: temple.meera.client,
      outsiders: [temple.ravi.client, temple.devi.client, anonymous()],
      () => temple.meera.client.post_call(required([temple.kitchen], "Aprons")),
      () => temple.meera.client.post_call(required([temple.kitchen], "Knives")),
    )
  })
}

test "volunteers can't read a notice before its week" with scenarios {
  set_time_limit(5m)
  two_worlds.run(play, worlds => {
    temple = small_temple()
    _ = worlds.secretly_either(
      owner: temple.meera.client,
      outsiders: [temple.anu.client],
      () => temple.meera.client.post_call(required([temple.kitchen], "Aprons", first_week + 1)),
      () => temple.meera.client.post_call(required([temple.kitchen], "Knives", first_week + 1)),
    )
  })
}

test "the reason for an exception is hidden from its readers, and from the leader of just one team"
    with scenarios {
  set_time_limit(5m)
  two_worlds.run(play, worlds => {
    temple = with_anu_full()
    (office, both) = (temple.office.client, [temple.kitchen, temple.garlands].list())
    _ = worlds.secretly_either(
      owner: office,
      outsiders: [temple.meera.client, temple.anu.client],
      () => office.post_call(urgent(both, "Rota", "Bala is unwell.")),
      () => office.post_call(urgent(both, "Rota", "Devi is unwell.")),
    )
    office.send(Server.exceptions.grant(first_request(temple), ""))
  })
}

test "a request is hidden from the volunteers that it's for, and so is its answer" with scenarios {
  set_time_limit(5m)
  two_worlds.run(play, worlds => {
    temple = with_anu_full()
    (meera, office) = (temple.meera.client, temple.office.client)
    outsiders = [temple.anu.client, temple.ravi.client]
    _ = worlds.secretly_either(
      owner: meera,
      outsiders: outsiders,
      () => meera.post_call(urgent([temple.kitchen], "Aprons")),
      () => meera.post_call(urgent([temple.kitchen], "Knives")),
    )

    request = first_request(temple)
    _ = worlds.secretly(
      owner: office,
      outsiders: outsiders,
      () => office.post_call(Server.exceptions.decline(request, "It can wait.")),
    )
  })
}

test "volunteers can't read a withdrawn notice's message" with scenarios {
  set_time_limit(5m)
  two_worlds.run(play, worlds => {
    temple = small_temple()
    meera = temple.meera.client
    aprons = Posting {
      team_ids: [temple.kitchen],
      title: "Aprons",
      kind: :required,
      week: first_week,
    }

    _ = worlds.secretly_either(
      owner: meera,
      outsiders: [temple.anu.client],
      () => meera.post_call(Server.posting.post(Posting { ..aprons, body: "Bring one." })),
      () => meera.post_call(Server.posting.post(Posting { ..aprons, body: "Bring two." })),
    )

    shown = copy meera.send(Server.tracking.list(none)).notices[0]
    seen = Seen.of(Withdrawal { id: shown.id, posted_at: shown.posted_at, stage: :out })
    meera.send(Server.revising.withdraw(seen))
  })
}

test "only my own leaders can tell whether I've acknowledged a notice" with scenarios {
  set_time_limit(5m)
  two_worlds.run(play, worlds => {
    temple = small_temple()
    id = temple.office.client.send(required([temple.kitchen, temple.garlands], "Fire drill"))
    _ = worlds.secretly(
      owner: temple.meera.client,
      outsiders: [temple.ravi.client, temple.anu.client],
      () => temple.bala.client.post_call(Server.board.acknowledge(id)),
    )
  })
}

test "only my own leaders can tell whether I've been reminded" with scenarios {
  set_time_limit(5m)
  two_worlds.run(play, worlds => {
    temple = small_temple()
    (meera, gita) = (temple.meera.client, person("Gita"))
    sweets = add_team("Sweets", gita, [temple.devi])
    id = temple.office.client.send(required([temple.kitchen, sweets], "Fire drill"))
    outsiders = [gita.client, temple.devi.client, temple.anu.client]
    _ = worlds.secretly(
      owner: meera,
      outsiders: outsiders,
      () => meera.post_call(Server.reminding.remind(id)),
    )

    // The test can't make up this call by itself.
    for outsider in outsiders {
      name = outsider.send(Server.account.me()).name
      _ = outsider.send(Server.account.rename(Edit.of(name, "Bala")))
    }
  })
}

test "a volunteer can't tell how full a teammate's week is" with scenarios {
  set_time_limit(5m)
  two_worlds.run(play, worlds => {
    temple = small_temple()
    fill(temple.ravi, [temple.garlands], 2)
    _ = worlds.secretly(
      owner: temple.ravi.client,
      outsiders: [temple.bala.client],
      () => temple.ravi.client.post_call(required([temple.garlands], "Anu's third")),
    )
  })
}

test "neither a teammate nor another team's leader can tell my own week for a staggered notice"
    with scenarios {
  set_time_limit(5m)
  two_worlds.run(play, worlds => {
    temple = small_temple()
    (ravi, gita) = (temple.ravi.client, person("Gita"))
    (lamps, sweets) =
      (add_team("Lamps", temple.ravi, [temple.devi]), add_team("Sweets", gita, [temple.bala]))
    fill(temple.ravi, [lamps], 2)
    _ = worlds.secretly(
      owner: ravi,
      outsiders: [temple.anu.client, gita.client],
      () => ravi.post_call(required([lamps], "Devi's third")),
    )
    _ = temple.office.client.send(staggered([temple.garlands, sweets], "Fire drill"))
  })
}

test "neither a volunteer nor a leader can tell who is on another team" with scenarios {
  set_time_limit(5m)
  two_worlds.run(play, worlds => {
    temple = small_temple()
    (newcomer, cook) = (person("Gita"), person("Hari"))
    _ = add_team("Sweets", cook, [])
    _ = worlds.secretly(
      owner: temple.ravi.client,
      outsiders: [temple.bala.client, newcomer.client, cook.client],
      () => temple.office.client.post_call(Server.roster.add(temple.garlands, [temple.meera.id])),
    )
  })
}

// This is called for each of two users, on one server. Each leads a team of their own.
fn set_up_users(name: Str) -> Customer {
  (leader, volunteer, leaver) = (person(name), person("helper-{name}"), person("left-{name}"))
  (signed_out, coordinator) = (joined("old-{name}"), signed_in("coordinator"))
  expect signed_out.post("/_calls/sign_out", "").status() == 204
  team = add_team("{name}'s team", leader, [volunteer, leaver])
  coordinator.send(Server.roster.set_leader(team, leaver.id, true))
  post_notices(name, leader.client, [team, add_team("{name}'s other team", leader, [volunteer])])
  Customer {
    people: [leader.client, volunteer.client],
    staff: [copy coordinator],  // They may see every user's data.
    staff_only: [
      "/_calls/clock/*",
      "/_calls/exceptions/*",
      "/_calls/people/*",
      "/_calls/roster/candidates",
      "/_calls/roster/set_leader",
      "/_calls/teams/add",
      "/_calls/teams/close",
      "/_calls/teams/describe",
    ],
    refused: [(signed_out, "/_calls/account/me")],
    leavers: [(leaver.client, coordinator.new_call(Server.people.set_disabled(leaver.id, true)))],
  }
}

// Leaves a notice at each stage, for the test to try other people's calls on.
fn post_notices(name: Str, leader: TestClient, teams: List<Text>) {
  title: Text = "{name}'s notice"
  posted = [1, 2, 3].map(_ => leader.send(required(teams, title)))
  _ = leader.send(required(teams, title, first_week + 1))
  _ = leader.send(staggered(teams, title))
  _ = leader.send(urgent(teams, title, "{name}'s reason"))
  leader.send(withdrawing(leader, posted[0]))
}
