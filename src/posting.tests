import tasks
import server/scenarios { anonymous, kill, start, wait }
import ./main { play }
import ./outlook
import ./temple { Person, fill, first_week, one_week, optional, person, required, small_temple }
import ./roster

with scenarios

// Who `leader` is told is full, as in "Anu 3".
fn full_in(leader: Person, team_ids: List<Text>, week: Week) -> List<Text> {
  weeks = leader.client.send(Server.outlook.for_teams(team_ids, none)).weeks
  (weeks.first_where(it => it.week == week) else never).full.map(it => "{it.name} {it.load}")
}

test "notices from different teams add up, and a fourth is refused for everyone" {
  play(() => {
    temple = small_temple()
    fill(temple.ravi, [temple.garlands], 2)
    fill(temple.meera, [temple.kitchen], 1)
    expect temple.meera.client.send(required([temple.kitchen], "Fourth")) fails e
      and e.message == "Not posted: Anu is already full this week. Everyone has room next week."

    // Bala had room, but wasn't given the notice that was refused.
    temple.meera.client.send(Server.roster.remove(temple.kitchen, temple.anu.id))
    fill(temple.meera, [temple.kitchen], 1)
    expect full_in(temple.meera, [temple.kitchen], first_week).is_empty()
    fill(temple.meera, [temple.kitchen], 1)
    expect full_in(temple.meera, [temple.kitchen], first_week) == ["Bala 3"]
  })
}

test "a notice to several teams counts once for someone who is on both" {
  play(() => {
    temple = small_temple()
    both = [temple.kitchen, temple.garlands, temple.kitchen].list()
    outlook = temple.office.client.send(Server.outlook.for_teams(both, none))
    expect outlook.people == 5 and outlook.on_several_teams == 1
    fill(temple.office, both, 2)
    expect full_in(temple.office, both, first_week).is_empty()
    fill(temple.office, both, 1)
    expect full_in(temple.office, both, first_week)
      == ["Anu 3", "Bala 3", "Devi 3", "Meera 3", "Ravi 3"]

    // Even the coordinator can't go past the limit just by posting.
    expect temple.office.client.send(required(both, "Fourth")) fails e
      and e.message.contains("Anu and 4 others are already full")
  })
}

test "the first week with room skips each week in which anyone is full" {
  play(() => {
    temple = small_temple()
    for ahead in [0, 1, 3] { fill(temple.ravi, [temple.garlands], 3, first_week + ahead) }
    fill(temple.ravi, [temple.garlands], 2, first_week + 2)
    outlook = Server.outlook.for_teams([temple.kitchen], none)
    expect temple.meera.client.send(outlook).first_with_room == first_week + 2
    fill(temple.meera, [temple.kitchen], 1, first_week + 2)
    expect temple.meera.client.send(outlook).first_with_room == first_week + 4
  })
}

test "a leader is told if no week has room" {
  play(() => {
    temple = small_temple()
    for ahead in 0..=26 { fill(temple.ravi, [temple.garlands], 3, first_week + ahead) }
    meera = temple.meera.client
    expect meera.send(Server.outlook.for_teams([temple.kitchen], none)).first_with_room is none
    expect meera.send(required([temple.kitchen], "Pots")) fails e
      and e.message.ends_with("There's no week yet when everyone has room.")
  })
}

test "an optional notice needs no room, and takes none" {
  play(() => {
    temple = small_temple()
    for _ in 0..3 {
      _ = temple.meera.client.send(optional([temple.kitchen], "Tip"))
      fill(temple.meera, [temple.kitchen], 1)
    }

    _ = temple.meera.client.send(optional([temple.kitchen], "Tip"))
  })
}

test "of leaders who post at once, only as many succeed as there's room for" {
  play(() => {
    temple = small_temple()
    fill(temple.meera, [temple.kitchen], 1)
    simulate(only: [], () => {
      replies = tasks.map_index(6, i => {
        if i % 2 == 0 {
          temple.meera.client.post_call(required([temple.kitchen], "Pots"))
        } else {
          temple.ravi.client.post_call(required([temple.garlands], "Roses"))
        }
      })

      expect replies.count(reply => reply.status() == 200) == 2
      expect replies.count(reply => reply.contains("already full")) == 4
      expect full_in(temple.meera, [temple.kitchen], first_week).has("Anu 3")
    })
  })
}

test "a notice that's sent again after a crash counts once, and counts survive a restart" {
  play(() => {
    temple = small_temple()
    same_call = temple.meera.client.with_header("idempotency-key", "aprons")
    _ = simulate(() => same_call.post_call(required([temple.kitchen], "Aprons")))
    _ = same_call.send(required([temple.kitchen], "Aprons"))
    kill()
    start([])
    fill(temple.meera, [temple.kitchen], 2)
    expect full_in(temple.meera, [temple.kitchen], first_week) == ["Anu 3", "Bala 3"]
  })
}

test "a new week has new room, and a week that has ended or is too far off is refused" {
  play(() => {
    temple = small_temple()
    (meera, kitchen) = (temple.meera.client, temple.kitchen)
    fill(temple.meera, [kitchen], 3)
    wait(one_week)
    fill(temple.meera, [kitchen], 3, first_week + 1)
    expect meera.send(required([kitchen], "Late", first_week)) fails e
      and e.message == "That week has ended. Choose another."
    fill(temple.meera, [kitchen], 1, first_week + 27)
    expect meera.send(required([kitchen], "Early", each(first_week + 28, 400_000))) fails e
      and e.message == "A notice can be scheduled up to 26 weeks ahead."
  })
}

test "only someone who leads every team can post to them, or see who is full" {
  play(() => {
    temple = small_temple()
    both = [temple.kitchen, temple.garlands].list()
    for outsider in [temple.meera, temple.anu, person("Stranger")] {
      expect outsider.client.send(required(both, "Hello")) fails e and e.kind is :forbidden
      expect outsider.client.send(Server.outlook.for_teams(both, none)) fails e
        and e.kind is :forbidden
    }

    expect anonymous().send(required(both, "Hello")) fails e and e.kind is :signed_out
    expect temple.office.client.send(required(["no-team"], "Hello")) fails e
      and e.message == "That team has been closed."
  })
}
