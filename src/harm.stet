// The harms that the app is there to prevent, as a volunteer would put them. They're worded apart
// from the rules, so that a slip in a rule isn't repeated here.
part of state

// `State.rules` calls this, so it's proved of every change. Nothing in it runs.
inline fn prove_no_harm(before: State, after: State, tx: Tx, this_week: Week) {
  proof a_fourth_shows_in_the_count(before, after)
  proved require if before.is_valid() { not brings_an_ordinary_fourth(before, after) }
  proved require if before.is_valid() { not moves_a_week_that_was_told(before, after, this_week) }
  proved require if before.is_valid() { not chases_me_for_nothing(before, after, this_week) }
  proved require not counts_a_reminder(before, after)
  proved require roles.is_coordinator(tx.role)
    or not takes_someone_unasked(before, after, tx.user_id)
}

// "I'm on a team that I wasn't asking to join." Asking in my name would be a way to do it in two
// changes, so that counts too.
spec fn takes_someone_unasked(before: State, after: State, caller_id: Str) -> Bool {
  any place: (Text, Text) {
    before.places.row(place) is none
      and after.places.row(place) is some(standing)
      and (standing != :asking or place.1 != caller_id)
  }
}

// "I've been asked to acknowledge a fourth notice this week, and the coordinator made no
// exception." It's stated by the notices themselves, with no count and no index, so it shares no
// slip with the limit's rule. Only a staggered notice goes by its duty's week.
spec fn brings_an_ordinary_fourth(before: State, after: State) -> Bool {
  any person_id: Text, week: Week, id: Text {
    after.has_ordinary(person_id, week, id)
      and not before.has_ordinary(person_id, week, id)
      and after.has_three_besides(person_id, week, id)
      // This only supposes that counting doesn't run out of memory.
      and after.load(person_id, week) returns _
  }
}

// "I've been asked to acknowledge a notice in a different week from the one that I was told." A
// volunteer is told their week once the notice has gone out.
spec fn moves_a_week_that_was_told(before: State, after: State, this_week: Week) -> Bool {
  any person_id: Text, id: Text, told: Week {
    before.has_any(person_id, told, id)
      and before.notices.row(id)?.has_gone_out(this_week) == true
      and after.duties.row((id, person_id)) is not none
      and not after.has_any(person_id, told, id)
  }
}

// "I've been chased for a notice that I couldn't acknowledge, or didn't have to."
spec fn chases_me_for_nothing(before: State, after: State, this_week: Week) -> Bool {
  any person_id: Text, id: Text {
    before.reminders.row((id, person_id)) is none
      and after.reminders.row((id, person_id)) is not none
      and not (after.notices.row(id) is some(notice)
        and notice.status is not :optional(_)
        and notice.has_gone_out(this_week)
        and not notice.is_withdrawn
        and after.duties.row((id, person_id)) is some(duty)
        and not duty.is_to_come(this_week)
        and duty.acknowledged_at is none)
  }
}

// "Someone was reminded, and it used up my week, or gave me more room."
spec fn counts_a_reminder(before: State, after: State) -> Bool {
  any key: DutyKey, person_id: Text, week: Week, id: Text {
    before.reminders.row(key) != after.reminders.row(key)
      and before.has_any(person_id, week, id) != after.has_any(person_id, week, id)
  }
}

spec fn State.has_ordinary(self, person_id: Str, week: Week, notice_id: Str) -> Bool {
  @notices.row(notice_id)?.status is some(:required(_) | :staggered(_))
    and @has_any(person_id, week, notice_id)
}

spec fn State.has_any(self, person_id: Str, week: Week, notice_id: Str) -> Bool {
  @notices.row(notice_id) is some(notice)
    and @duties.row((notice_id, person_id)) is some(duty)
    and if notice.status is :staggered(_) {
      duty.week == week
    } else {
      notice.status.week() == week
    }
}

spec fn State.has_three_besides(self, person_id: Str, week: Week, notice_id: Str) -> Bool {
  any a: Text, b: Text, c: Text { @has_four(person_id, week, notice_id, a, b, c) }
}

spec fn State.has_four(self, person_id: Str, week: Week, a: Str, b: Str, c: Str, d: Str) -> Bool {
  all_differ = a != b and a != c and a != d and b != c and b != d and c != d
  all_differ
    and @has_any(person_id, week, a)
    and @has_any(person_id, week, b)
    and @has_any(person_id, week, c)
    and @has_any(person_id, week, d)
}

// With this, a mutation only has to be shown to keep its counts at three, which the prover finds
// much easier than ruling out any four notices.
proof fn a_fourth_shows_in_the_count(before: State, after: State) {
  claim if after.is_valid() and brings_an_ordinary_fourth(before, after) {
    any key: DutyKey {
      after.duties.row(key) is some(duty)
        and after.has_ordinary(key.1, duty.week, key.0)
        and not before.has_ordinary(key.1, duty.week, key.0)
        and after.duty_count(key.1, duty.week) > 3
    }
  }

  four_notices_count_as_four(after)
}

proof fn four_notices_count_as_four(db: State) {
  claim every person_id: Text, week: Week, a: Text, b: Text, c: Text, d: Text {
    if db.is_valid()
        and db.has_four(person_id, week, a, b, c, d)
        and db.load(person_id, week) returns load {
      load >= 4
    }
  } by {
    load_counts_every_duty(db, person_id, week)
    spec counted = db.duties.rows_with(it => it.load, (person_id, week))
    spec last_two = counted.without((a, person_id)).without((b, person_id))
    prove last_two.without((c, person_id)).without((d, person_id)).size() == counted.size() - 4
  }
}
