import calls { Seen }
import server/access_test { Customer }
import server/scenarios { TestClient, anonymous }
import server/two_worlds
import ./account { joined, signed_in }
import ./exceptions { first_request }
import ./main { play }
import ./outlook { with_anu_full }
import ./people { invited }
import ./temple { add_team, first_week, person, required, small_temple, urgent }
import ./revising { Withdrawal }
import ./roster

// This fails if a user can see or change what's another's, or use what's only for the coordinator.
// It finds each export by itself. What the app is meant to share is listed here.
test "each route keeps users apart" with scenarios {
  set_time_limit(5m)
  access_test.run(play, set_up_users, [
    :shared("/_calls/account/join"),
    :shared("/_calls/reset/*"),
    :shared("/_calls/teams/list"),

    // Anyone may ask to join any team, and a leader may add anyone to theirs.
    :shared("/_calls/roster/ask_to_join"),
    :shared_reply("/_calls/roster/candidates"),
    :shared_input("/_calls/roster/add", "person_ids"),
  ])
}

// The test above lets a `:shared` route send anything. This one plays a scene twice, changing only
// a secret, and fails if any route then sends an outsider something different.
test "only the coordinator can tell what a member's email address is" with scenarios {
  set_time_limit(5m)
  two_worlds.run(play, worlds => {
    (coordinator, (bo, _)) = (signed_in("coordinator"), invited("bo"))
    _ = worlds.secretly_either(
      owner: coordinator,
      outsiders: [bo, anonymous()],
      () => coordinator.post_call(Server.people.invite("Ann", "ann@example.com", :volunteer)),
      () => coordinator.post_call(Server.people.invite("Ann", "amy@example.com", :volunteer)),
    )
  })
}

test "another team can tell how many notices there are, but not what they say" with scenarios {
  set_time_limit(5m)
  two_worlds.run(play, worlds => {
    temple = small_temple()
    _ = worlds.secretly_either(
      owner: temple.meera.client,
      outsiders: [temple.ravi.client, temple.devi.client, anonymous()],
      () => temple.meera.client.post_call(required([temple.kitchen], "Aprons")),
      () => temple.meera.client.post_call(required([temple.kitchen], "Knives")),
    )
  })
}

test "volunteers can't read a notice before its week" with scenarios {
  set_time_limit(5m)
  two_worlds.run(play, worlds => {
    temple = small_temple()
    _ = worlds.secretly_either(
      owner: temple.meera.client,
      outsiders: [temple.anu.client],
      () => temple.meera.client.post_call(required([temple.kitchen], "Aprons", first_week + 1)),
      () => temple.meera.client.post_call(required([temple.kitchen], "Knives", first_week + 1)),
    )
  })
}

test "the reason for an exception is hidden from its readers, and from the leader of just one team"
    with scenarios {
  set_time_limit(5m)
  two_worlds.run(play, worlds => {
    temple = with_anu_full()
    (office, both) = (temple.office.client, [temple.kitchen, temple.garlands].list())
    _ = worlds.secretly_either(
      owner: office,
      outsiders: [temple.meera.client, temple.anu.client],
      () => office.post_call(urgent(both, "Rota", "Bala is unwell.")),
      () => office.post_call(urgent(both, "Rota", "Devi is unwell.")),
    )
    office.send(Server.exceptions.grant(first_request(temple), ""))
  })
}

// This is called for each of two users, on one server. Each leads a team of their own.
fn set_up_users(name: Str) -> Customer {
  (leader, volunteer, leaver) = (person(name), person("helper-{name}"), person("left-{name}"))
  (signed_out, coordinator) = (joined("old-{name}"), signed_in("coordinator"))
  expect signed_out.post("/_calls/sign_out", "").status() == 204
  team = add_team("{name}'s team", leader, [volunteer, leaver])
  coordinator.send(Server.roster.set_leader(team, leaver.id, true))
  post_notices(name, leader.client, [team, add_team("{name}'s other team", leader, [volunteer])])
  Customer {
    people: [leader.client, volunteer.client],
    staff: [copy coordinator],  // They may see every user's data.
    staff_only: [
      "/_calls/clock/*",
      "/_calls/exceptions/*",
      "/_calls/people/*",
      "/_calls/roster/set_leader",
      "/_calls/teams/add",
      "/_calls/teams/close",
      "/_calls/teams/describe",
    ],
    refused: [(signed_out, "/_calls/account/me")],
    leavers: [(leaver.client, coordinator.new_call(Server.people.set_disabled(leaver.id, true)))],
  }
}

// Leaves a notice at each stage, for the test to try other people's calls on.
fn post_notices(name: Str, leader: TestClient, teams: List<Text>) {
  title: Text = "{name}'s notice"
  posted = [1, 2, 3].map(_ => leader.send(required(teams, title)))
  _ = leader.send(required(teams, title, first_week + 1))
  _ = leader.send(urgent(teams, title, "{name}'s reason"))
  leader.send(Server.revising.withdraw(Seen.of(Withdrawal { id: posted[0], title, stage: :out })))
}
