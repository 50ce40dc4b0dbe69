// The rules that always hold, numbered as in NOTES.md. They run after every change, whichever
// mutation or job made it, and a change that breaks one saves nothing.
//
// `keeps_rule` checks a rule as the server runs, and the `proved require` after it has `stet prove`
// show that no change can break it. The functions are `inline` so that this is proved of each
// change that calls them.
//
// These rules are about a reply, a call's arguments or the mail relay, which can't be seen here:
//
// - 1, that an exception covers only those who were shown: `grant` in exceptions.stet
// - 5, that an unseen decline isn't erased: `revise` in revising.stet
// - 8, that turning down a request takes nobody off a team: `turn_down` in roster.stet
// - 10, privacy: access.stet, and `page` in teams.stet
// - 11, email: `may_go` in delivery.stet
part of state

pub State is saved_state.Stored {
  keeps_members = true
  keeps_jobs = true
  staff_role = Role.coordinator.rank()  // An export that takes `Staff` is for the coordinator.

  fn rules(before: State, after: State, edit tx: Tx) {
    // A new table won't compile until it's listed here, so that its rules aren't forgotten.
    State {
      calendar: _,
      names: _,
      teams: _,
      places: _,
      notices: _,
      duties: _,
      reminders: _,
      mailings: _,
      hand_overs: _,
      later_mailings: _,
    } = after

    this_week = before.calendar.week_at(tx.now)
    check_the_limit(before, after, edit tx)
    check_weeks(before, after, edit tx, this_week)
    check_staggered_weeks(before, after, edit tx, this_week)
    check_who_is_asked(before, after, edit tx, this_week)
    check_leavers_and_newcomers(before, after, edit tx, this_week)
    check_posting(before, after, edit tx, this_week)
    check_exceptions(before, after, edit tx, this_week)
    check_acknowledging(before, after, edit tx, this_week)
    check_reminders(before, after, edit tx, this_week)
    check_people_and_teams(before, after, edit tx)
    check_the_clock(before, after, edit tx, this_week)

    // Only the tests that break a rule on purpose skip the proofs.
    if not tx.skips_proof {
      // `invariants` would refuse a change that broke this. Here it's proved that none does.
      proved require if before.is_valid() { after.is_valid() }
      prove_no_harm(before, after, tx, this_week)
    }
  }

  // The limit counts duties, but a board shows notices. So the two have to stay in step, whichever
  // of them is changed. A new release tests this on all the saved rows before it starts.
  fn invariants(before: State, after: State, edit checks: saved_state.Checks) {
    duties_fit = after.duties.all_changes(before.duties, (key, _, now) => {
      duty = now else return true
      after.requires_in(key.0, duty.week)
    })

    notices_fit = after.notices.all_changes(before.notices, (id, _, _) => {
      after.duties.all().under(id).values().all(duty => after.requires_in(id, duty.week))
    })

    // These two tests are enough, so the last line only has to show that they're enforced.
    prove if before.is_valid() and checks.have_passed() and duties_fit and notices_fit {
      after.is_valid()
    }

    checks.guard_rule(
      "a duty is in its required notice's week, or later if that's staggered",
      duties_fit and notices_fit,
    )
    proved require if before.is_valid() and checks.have_passed() { after.is_valid() }
  }
}

// Rule 1, the limit. A notice can only count once for a person, since that's a duty's key.
inline fn check_the_limit(before: State, after: State, edit tx: Tx) {
  by_coordinator = roles.is_coordinator(tx.role)

  // Changes take effect one at a time, so this holds when two leaders post at once. An exception
  // only covers the change that grants it.
  within_limit = after.duties.all_changes(before.duties, (key, was, now) => {
    duty = now else return true
    was?.week == duty.week
      or after.load(key.1, duty.week) <= weekly_limit
      or (by_coordinator
        and before.notices.get(key.0)?.status == :awaiting
        and after.notices.get(key.0)?.status == :granted(duty.week))
  })

  kept_limit =
    tx.keeps_rule("only the coordinator's exception takes anyone past the limit", within_limit)
  proved require kept_limit
}

// Rule 2, weeks.
inline fn check_weeks(before: State, after: State, edit tx: Tx, this_week: Week) {
  still_counts = after.duties.all_changes(before.duties, (_, was, now) => {
    duty = was else return true
    duty.week > this_week or now?.week == duty.week
  })

  kept_counting = tx.keeps_rule("a notice that has gone out counts for good", still_counts)
  proved require kept_counting

  not_backdated =
    after.duties.all_new_values(before.duties, it => it.week, week => week >= this_week)
  kept_dates = tx.keeps_rule("nobody is given a notice in a week that has ended", not_backdated)
  proved require kept_dates

  // The rule about duties says nothing of an optional notice, which has none.
  none_backdated = after.notices.all_changes(before.notices, (_, was, now) => {
    week = now?.status.week() else return true
    week >= this_week or was?.status.week() == week
  })

  kept_history = tx.keeps_rule("no notice is posted in a week that has ended", none_backdated)
  proved require kept_history

  // Otherwise a notice could go out in one week, and be counted in an emptier one. Only a
  // staggered notice may count in a later week, and `check_staggered_weeks` says which.
  in_its_week = after.duties.all_changes(before.duties, (key, was, now) => {
    duty = now else return true
    was?.week == duty.week or after.notices.get(key.0)?.status.may_count_in(duty.week) == true
  })

  kept_weeks = tx.keeps_rule("a notice counts in its week, or later if it's staggered", in_its_week)
  proved require kept_weeks
}

// Rule 2 again, for which week is mine if the notice is staggered.
inline fn check_staggered_weeks(before: State, after: State, edit tx: Tx, this_week: Week) {
  given_first_room = after.duties.all_changes(before.duties, (key, was, now) => {
    was?.week == now?.week or after.is_in_own_week(key, this_week)
  })

  kept_own_weeks =
    tx.keeps_rule("a staggered notice is given in my first week with room", given_first_room)
  proved require kept_own_weeks

  // Posting it afresh works out every week again, even one that comes out the same.
  posted_in_first_room = after.notices.all_changes(before.notices, (id, was, now) => {
    now?.status is not some(:staggered(_))
      or is_withdrawal(was, now)
      or after.gives_own_weeks(id, this_week)
  })

  keep_rule_from_valid_rows(
    before,
    edit tx,
    "posting a staggered notice works out everyone's week",
    posted_in_first_room,
  )

  stays_put = after.duties.all_changes(before.duties, (key, was, now) => {
    (some(earlier), some(duty)) = (was, now) else return true
    if earlier.week == duty.week { return true }
    some(:staggered(first)) = before.notices.get(key.0)?.status else return true
    first > this_week and after.notices.get(key.0)?.posted_at == tx.now
  })

  kept_in_place = tx.keeps_rule("my own week only moves if the notice is posted afresh", stays_put)
  proved require kept_in_place
}

// Rule 3, who is asked.
inline fn check_who_is_asked(before: State, after: State, edit tx: Tx, this_week: Week) {
  // A duty uses up someone's week, and opens the notice's words to them.
  only_its_teams = after.duties.all_changes(before.duties, (key, was, now) => {
    duty = now else return true
    was?.week == duty.week or after.asks(key.0, key.1)
  })

  kept_teams_only = tx.keeps_rule("a notice is only given to people on its teams", only_its_teams)
  proved require kept_teams_only

  not_too_late = after.duties.all_changes(before.duties, (key, was, _) => {
    was is not none or before.notices.get(key.0)?.has_gone_out(this_week) != true
  })

  kept_latecomers = tx.keeps_rule("nobody is added to a notice that has gone out", not_too_late)
  proved require kept_latecomers

  nobody_dropped = after.duties.all_changes(before.duties, (key, _, now) => {
    now is not none or not after.asks(key.0, key.1)
  })

  kept_duties = tx.keeps_rule("nobody is let off a notice that's still for them", nobody_dropped)
  proved require kept_duties

  // Those rules look at the duties that have changed. This one notices any that should have.
  reaches_its_teams = after.notices.all_changes(before.notices, (id, was, now) => {
    now?.status is not some(:required(_) | :granted(_) | :staggered(_))
      or is_withdrawal(was, now)
      or after.is_given_to_just_its_teams(id)
  })

  keep_rule_from_valid_rows(
    before,
    edit tx,
    "a required notice goes to just the people on its teams, and to all",
    reaches_its_teams,
  )

  room_given_back = after.notices.all_changes(before.notices, (id, was, now) => {
    now?.status is not some(:staggered(_))
      or not is_withdrawal(was, now)
      or not after.is_still_to_ask(id, this_week)
  })

  kept_withdrawals = tx.keeps_rule(
    "withdrawing a staggered notice lets off those whose week hasn't come",
    room_given_back,
  )
  proved require kept_withdrawals
}

// Rule 3 again, for when someone leaves or joins a team.
inline fn check_leavers_and_newcomers(before: State, after: State, edit tx: Tx, this_week: Week) {
  leavers_let_off = after.places.all_changes(before.places, (key, _, _) => {
    has_left = before.serves_on(key.0, key.1) and not after.serves_on(key.0, key.1)
    not has_left or after.is_let_off(key.1, this_week)
  })

  kept_leavers =
    tx.keeps_rule("someone who leaves is let off a team's scheduled notices", leavers_let_off)
  proved require kept_leavers

  newcomers_caught_up = after.places.all_changes(before.places, (key, _, _) => {
    has_joined = after.serves_on(key.0, key.1) and not before.serves_on(key.0, key.1)
    not has_joined or after.is_caught_up(key.0, key.1, this_week)
  })

  kept_newcomers = tx.keeps_rule(
    "someone who joins is given a team's scheduled notices, as far as they have room",
    newcomers_caught_up,
  )
  proved require kept_newcomers
}

// Rule 4, posting.
inline fn check_posting(before: State, after: State, edit tx: Tx, this_week: Week) {
  by_coordinator = roles.is_coordinator(tx.role)

  by_its_leader = after.notices.all_changes(before.notices, (_, was, now) => {
    (if was is some(notice) { before.leads_all(notice.team_ids, tx.user_id) } else { true })
      and (if now is some(notice) { before.leads_all(notice.team_ids, tx.user_id) } else { true })
  })

  kept_authors = tx.keeps_rule(
    "only a leader of all its teams posts or changes a notice",
    by_coordinator or by_its_leader,
  )
  proved require kept_authors

  // An author isn't asked to acknowledge, so naming a full person as one would get round them.
  in_own_name = after.notices.all_changes(before.notices, (_, was, now) => {
    notice = now else return true
    notice.author_id == tx.user_id
      or (was?.author_id == notice.author_id and was?.words == notice.words)
  })

  kept_names = tx.keeps_rule("a notice is in the name of whoever worded it", in_own_name)
  proved require kept_names

  never_rewritten = after.notices.all_changes(before.notices, (id, was, now) => {
    notice = was else return true
    not before.is_final(id, this_week) or now == Notice { ..notice, is_withdrawn: true }
  })

  kept_words = tx.keeps_rule("a notice that has gone out can only be withdrawn", never_rewritten)
  proved require kept_words
}

// Rule 5, exceptions.
inline fn check_exceptions(before: State, after: State, edit tx: Tx, this_week: Week) {
  by_coordinator = roles.is_coordinator(tx.role)

  // This also stops a leader from leaving an answer standing, and changing what it answered.
  none_answered = after.notices.all_changes(before.notices, (_, was, now) => {
    now?.status is not some(:granted(_) | :declined) or is_withdrawal(was, now)
  })

  kept_answers =
    tx.keeps_rule("only the coordinator answers a request", by_coordinator or none_answered)
  proved require kept_answers

  // One that was granted for a later week could be sent to other teams before it went out.
  granted_on_request = after.notices.all_changes(before.notices, (_, was, now) => {
    some(:granted(week)) = now?.status else return true
    (was?.status == :awaiting and week == this_week) or is_withdrawal(was, now)
  })

  kept_grants =
    tx.keeps_rule("an exception is granted on request, and goes out at once", granted_on_request)
  proved require kept_grants
}

// Rule 6, acknowledging.
inline fn check_acknowledging(before: State, after: State, edit tx: Tx, this_week: Week) {
  own_acknowledgments = after.duties.all_changes(before.duties, (key, was, now) => {
    if was?.acknowledged_at is not none { return now == was }
    now?.acknowledged_at is none or key.1 == tx.user_id
  })

  kept_acknowledgments = tx.keeps_rule(
    "only I can acknowledge my notices, and nobody can undo that",
    own_acknowledgments,
  )
  proved require kept_acknowledgments

  // Until then it can be rewritten, and wouldn't still say what was acknowledged. A staggered one
  // waits for each person's own week too.
  none_early = after.duties.all_changes(before.duties, (_, _, now) => {
    duty = now else return true
    duty.acknowledged_at is none or duty.week <= this_week
  })

  kept_order = tx.keeps_rule("a notice is only acknowledged once it has gone out", none_early)
  proved require kept_order
}

// Rule 7, reminders.
inline fn check_reminders(before: State, after: State, edit tx: Tx, this_week: Week) {
  by_coordinator = roles.is_coordinator(tx.role)

  only_once = after.reminders.all_changes(before.reminders, (_, was, now) => {
    first = was else return true
    now?.sender_id == first.sender_id and now?.at == first.at
  })

  kept_once = tx.keeps_rule("I'm reminded of a notice once at most", only_once)
  proved require kept_once

  counts_nothing = is_unchanged(before.reminders, after.reminders)
    or (is_unchanged(before.duties, after.duties) and is_unchanged(before.notices, after.notices))
  kept_counts =
    tx.keeps_rule("a reminder isn't a notice, and changes nobody's count", counts_nothing)
  proved require kept_counts

  // A reminder asks me to acknowledge, so it has to wait for my own week too.
  only_if_waiting = after.reminders.all_changes(before.reminders, (key, was, _) => {
    was is not none or before.is_waiting_on(key, this_week)
  })

  kept_waiting =
    tx.keeps_rule("I'm only reminded of a notice that's waiting for me", only_if_waiting)
  proved require kept_waiting

  from_my_leader = after.reminders.all_changes(before.reminders, (key, was, now) => {
    was is not none
      or (now?.sender_id == tx.user_id
        and key.1 != tx.user_id
        and (by_coordinator or before.is_on_list_of(tx.user_id, key)))
  })

  kept_senders = tx.keeps_rule(
    "only someone else who has me on their list reminds me, and in their own name",
    from_my_leader,
  )
  proved require kept_senders
}

// Rule 8, people and teams.
inline fn check_people_and_teams(before: State, after: State, edit tx: Tx) {
  by_coordinator = roles.is_coordinator(tx.role)

  only_own_name =
    after.names.all_changes(before.names, (person_id, _, _) => person_id == tx.user_id)
  kept_own_names =
    tx.keeps_rule("only the coordinator names someone else", by_coordinator or only_own_name)
  proved require kept_own_names

  same_teams = is_unchanged(before.teams, after.teams)
  kept_teams = tx.keeps_rule("only the coordinator sets up teams", by_coordinator or same_teams)
  proved require kept_teams

  rosters_in_order = after.places.all_changes(before.places, (key, was, now) => {
    may_change_place(was, now, key.1 == tx.user_id, before.leads(key.0, tx.user_id))
  })

  kept_rosters = tx.keeps_rule(
    "a leader only accepts those who ask, and only the coordinator chooses leaders",
    by_coordinator or rosters_in_order,
  )
  proved require kept_rosters

  // A request shows its sender's address to the team's leaders, so this binds the coordinator
  // too.
  own_requests = after.places.all_changes(before.places, (key, _, now) => {
    now != :asking or key.1 == tx.user_id
  })

  kept_requests = tx.keeps_rule("only I can ask to join a team for myself", own_requests)
  proved require kept_requests
}

// Rule 9, the clock.
inline fn check_the_clock(before: State, after: State, edit tx: Tx, this_week: Week) {
  by_coordinator = roles.is_coordinator(tx.role)

  kept_calendar = tx.keeps_rule(
    "only the coordinator sets the temple's clock",
    by_coordinator or after.calendar == before.calendar,
  )
  proved require kept_calendar

  // Going back would reopen notices that have gone out, and going on would send next week's.
  same_week = after.calendar == before.calendar or after.calendar.week_at(tx.now) == this_week
  kept_this_week = tx.keeps_rule("setting the clock never changes which week it is", same_week)
  proved require kept_this_week
}

// ## Helpers

// For a rule about all of a notice's duties. `keeps_rule` would have it proved from any rows at
// all, even a duty that's left over with no notice. This checks it on every change just the same,
// but proves it from valid rows, which are the only ones that `invariants` lets a server have.
inline fn keep_rule_from_valid_rows(before: State, edit tx: Tx, name: Literal, holds: Bool) {
  tx.guard_rule(name, holds)
  if not tx.skips_proof {
    proved require if before.is_valid() { holds }
  }
}

// `all_changes` tests each row that has changed, so this passes only if there are none.
inline fn is_unchanged<K: store.SavedKey, V: Copy + Owned + Equal, By: store.Indexes<K, V>>(
  before: store.Table<K, V, store.InMemory, By>,
  after: store.Table<K, V, store.InMemory, By>,
) -> Bool {
  after.all_changes(before, (_, _, _) => false)
}

// Whether a change to a notice does nothing but withdraw it.
fn is_withdrawal(was: Notice?, now: Notice?) -> Bool {
  was is some(notice) and now == Notice { ..notice, is_withdrawn: true }
}

fn State.requires_in(self, notice_id: Str, week: Week) -> Bool {
  claim result == @fits(notice_id, week)

  @notices.get(notice_id) is some(notice) and notice.status.may_count_in(week)
}

// Every duty is for a required notice, and is counted in the week that the notice goes out, or no
// earlier if it's staggered.
pub spec fn State.is_valid(self) -> Bool {
  every key: DutyKey {
    if @duties.row(key) is some(duty) { @fits(key.0, duty.week) }
  }
}

pub spec fn State.fits(self, notice_id: Str, week: Week) -> Bool {
  @notices.row(notice_id) is some(notice) and match notice.status {
    :required(its_week) | :granted(its_week) => week == its_week
    :staggered(first) => week >= first
    else => false
  }
}

pub proof fn a_new_temple_is_valid() { claim State {}.is_valid() }

// How someone who isn't the coordinator may change a place on a team. The first row that fits wins.
table may_change_place(was: Standing?, now: Standing?, is_own: Bool, by_leader: Bool) -> Bool {
  _             | none             | true | _ => true
  none          | some(:asking)    | true | _ => true
  some(:asking) | some(:volunteer) | _    | _ => by_leader
  some(:leader) | none             | _    | _ => false
  _             | none             | _    | _ => by_leader
  _             | _                | _    | _ => false
}
