// The rules of NOTES.md. They run after every change, whichever mutation or job made it, and a
// change that breaks one saves nothing. Each `proved require` has `stet prove` show that none does.
part of state

pub State is saved_state.Stored {
  keeps_members = true
  keeps_jobs = true
  staff_role = Role.coordinator.rank()  // An export that takes `Staff` is for the coordinator.

  fn rules(before: State, after: State, edit tx: saved_state.Tx) {
    // A new table won't compile until it's listed here.
    State { calendar, names, teams, places } = after
    by_coordinator = roles.is_coordinator(tx.role)

    kept_calendar = tx.keeps_rule(
      "only the coordinator sets the temple's clock",
      by_coordinator or calendar == before.calendar,
    )
    proved require kept_calendar

    only_own_name = names.all_changes(before.names, (person_id, _, _) => person_id == tx.user_id)
    tx.guard_rule("only the coordinator names someone else", by_coordinator or only_own_name)

    same_teams = teams.all_changes(before.teams, (_, _, _) => false)
    kept_teams = tx.keeps_rule("only the coordinator sets up teams", by_coordinator or same_teams)
    proved require kept_teams

    rosters_in_order = places.all_changes(before.places, (key, was, now) => {
      may_change_place(was, now, key.1 == tx.user_id, before.leads(key.0, tx.user_id))
    })

    kept_rosters = tx.keeps_rule(
      "only its leader puts someone on a team, and only the coordinator chooses leaders",
      by_coordinator or rosters_in_order,
    )
    proved require kept_rosters
  }
}

// How someone who isn't the coordinator may change a place on a team. The first row that fits wins.
table may_change_place(was: Standing?, now: Standing?, is_own: Bool, by_leader: Bool) -> Bool {
  _             | none          | true | _ => true
  none          | some(:asking) | true | _ => true
  some(:leader) | _             | _    | _ => false
  _             | some(:leader) | _    | _ => false
  _             | _             | _    | _ => by_leader
}
