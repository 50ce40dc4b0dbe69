// The rules of NOTES.md. They run after every change, whichever mutation or job made it, and a
// change that breaks one saves nothing. Each `proved require` has `stet prove` show that none does.
part of state

pub State is saved_state.Stored {
  keeps_members = true
  keeps_jobs = true
  staff_role = Role.coordinator.rank()  // An export that takes `Staff` is for the coordinator.

  fn rules(before: State, after: State, edit tx: saved_state.Tx) {
    // A new table won't compile until it's listed here.
    State { calendar, names, teams } = after
    by_coordinator = roles.is_coordinator(tx.role)

    kept_calendar = tx.keeps_rule(
      "only the coordinator sets the temple's clock",
      by_coordinator or calendar == before.calendar,
    )
    proved require kept_calendar

    only_own_name = names.all_changes(before.names, (person_id, _, _) => person_id == tx.user_id)
    tx.guard_rule("only the coordinator names someone else", by_coordinator or only_own_name)

    same_teams = teams.all_changes(before.teams, (_, _, _) => false)
    kept_teams = tx.keeps_rule("only the coordinator sets up teams", by_coordinator or same_teams)
    proved require kept_teams
  }
}
