// These tests break each rule on purpose. The mutations never do, so nothing else would notice if a
// rule were weakened or removed.

import server/private_rows { Private }
import ../share/weeks
import ./notice { Status, TeamIds, Words }

const this_week = 10

// Meera leads the kitchen, where Anu serves, and Ravi leads the garlands. Anu has three notices
// this week, of which she has acknowledged "a", and one is scheduled for her next week. Meera's
// "request" is waiting for the coordinator.
fn sample_state() -> State {
  var sample = State {}
  sample.teams.insert("kitchen", team_named("Kitchen"))
  sample.places.insert(("kitchen", "meera"), :leader)
  sample.places.insert(("kitchen", "anu"), :volunteer)
  sample.places.insert(("garlands", "ravi"), :leader)
  for id in ["a", "b", "c"] { give_anu(edit sample, id, :required(this_week)) }
  give_anu(edit sample, "later", :required(this_week + 1))
  sample.notices.insert("request", notice_to(["kitchen"], :awaiting))
  acknowledge(edit sample, "a", Moment.epoch())
  sample
}

fn notice_to(team_ids: List<Text>, status: Status, author_id: Text = "meera") -> Notice {
  words = Private(author_id, Words { title: "Aprons", body: "" })
  Notice { author_id, team_ids, words, status, posted_at: Moment.epoch() }
}

// Saves a notice for Anu, with none of the mutations' checks.
fn give_anu(edit db: State, id: Str, status: Status) {
  db.notices.put(id, notice_to(["kitchen"], status))
  db.duties.put((id, "anu"), Duty { week: status.week() else never })
}

// Puts Bala in the kitchen, and gives him one notice.
fn add_bala(edit db: State, id: Str, week: Week) {
  db.places.put(("kitchen", "bala"), :volunteer)
  db.duties.put((id, "bala"), Duty { week })
}

fn let_anu_leave(edit db: State) {
  db.places.remove(("kitchen", "anu"))
  db.duties.remove(("later", "anu"))
}

fn reword(edit db: State, id: Str, author_id: Text) {
  words = Private(author_id, Words { title: "Pots", body: "" })
  _ = db.notices.update(id, notice => notice = Notice { ..notice, author_id, words })
}

fn acknowledge(edit db: State, id: Str, at: Moment?) {
  _ = db.duties.update((id, "anu"), duty => duty.acknowledged_at = at)
}

fn team_named(name: TeamName) -> Team { Team { details: TeamDetails { name } } }

// Returns the name of the rule that stops `who` from making this edit, or none if they may.
fn broken_rule(who: Str, make_edit: fn(edit State)) -> Text? {
  broken_rule_after(_ => {}, who, make_edit)
}

// The same, once `prepare` has made its own edit in an earlier change.
fn broken_rule_after(prepare: fn(edit State), who: Str, make_edit: fn(edit State)) -> Text? {
  role: Role = if who == "coordinator" { :coordinator } else { :volunteer }
  var before = sample_state()
  prepare(edit before)
  var after = copy before
  var tx = saved_state.fake_tx(who, weeks.monday(this_week).start_of_day(), role.rank())
  make_edit(edit after)
  saved_state.run_rules(before, after, edit tx)
  tx.broken_rule.map(error => "{error.text()}")
}

test "only the coordinator's exception takes anyone past the limit" {
  rule = "only the coordinator's exception takes anyone past the limit"
  expect broken_rule("meera", db => give_anu(edit db, "d", :required(this_week + 1))) is none
  expect broken_rule("coordinator", db => give_anu(edit db, "request", :granted(this_week))) is none
  expect broken_rule("meera", db => give_anu(edit db, "request", :granted(this_week))) == rule
  expect broken_rule(
    each("meera", "coordinator"),
    db => give_anu(edit db, "d", :granted(this_week)),
  ) == rule

  // The fourth may be a new notice, or one that's moved from another week.
  (who, id) = (each("meera", "coordinator"), each("d", "later"))
  expect broken_rule(who, db => give_anu(edit db, id, :required(this_week))) == rule
}

test "an exception that was granted earlier takes nobody else past the limit" {
  expect broken_rule_after(
    db => db.notices.put("request", notice_to(["kitchen"], :granted(this_week))),
    "coordinator",
    db => db.duties.put(("request", "anu"), Duty { week: this_week }),
  ) == "only the coordinator's exception takes anyone past the limit"
}

test "an exception is granted on request, and goes out at once" {
  rule = "an exception is granted on request, and goes out at once"
  expect broken_rule("coordinator", db => give_anu(edit db, "request", :granted(this_week + 1)))
    == rule
  expect broken_rule(
    "coordinator",
    db => db.notices.put("d", notice_to(["empty"], :granted(this_week), author_id: "coordinator")),
  ) == rule
}

test "a notice that has gone out counts for good" {
  rule = "a notice that has gone out counts for good"
  who = each("meera", "coordinator")
  expect broken_rule(who, db => let_anu_leave(edit db)) is none
  expect broken_rule(who, db => db.duties.remove(("b", "anu"))) == rule
  expect broken_rule(who, db => give_anu(edit db, "b", :required(this_week + 1))) == rule
}

test "nobody is given a notice in a week that has ended" {
  expect broken_rule("coordinator", db => give_anu(edit db, "d", :required(this_week - 1)))
    == "nobody is given a notice in a week that has ended"
}

test "a notice counts in its week, or later if it's staggered" {
  expect broken_rule("coordinator", db => add_bala(edit db, "later", this_week + 1)) is none
  id = each("a", "no such notice")
  expect broken_rule("meera", db => add_bala(edit db, id, this_week + 1))
    == "a notice counts in its week, or later if it's staggered"
}

test "a notice is only given to people on its teams" {
  // Ravi is on another team, Bala has only asked to join, and Meera wrote it.
  key = ("later", each("ravi", "bala", "meera", "stranger"))
  expect broken_rule_after(
    db => db.places.put(("kitchen", "bala"), :asking),
    each("ravi", "meera", "coordinator"),
    db => db.duties.put(key, Duty { week: this_week + 1 }),
  ) == "a notice is only given to people on its teams"
}

test "a required notice goes to just the people on its teams, and to all" {
  rule = "a required notice goes to just the people on its teams, and to all"
  who = each("meera", "coordinator")

  // Anu is full, and is just left out.
  expect broken_rule(who, db => db.notices.put("d", notice_to(["kitchen"], :required(this_week))))
    == rule

  // It gains a team whose leader isn't given it, or loses the one that Anu is on.
  team_ids: TeamIds = each(["kitchen", "garlands"], ["empty"])
  expect broken_rule(
    "coordinator",
    db => _ = db.notices.update("later", it => it.team_ids = team_ids),
  ) == rule
}

test "nobody is added to a notice that has gone out" {
  expect broken_rule(each("meera", "coordinator"), db => add_bala(edit db, "a", this_week))
    == "nobody is added to a notice that has gone out"
}

test "nobody is let off a notice that's still for them" {
  rule = "nobody is let off a notice that's still for them"
  who = each("anu", "meera", "coordinator")
  expect broken_rule(who, db => let_anu_leave(edit db)) is none
  expect broken_rule(each(who, "ravi"), db => db.duties.remove(("later", "anu"))) == rule

  // She leaves one of its teams, but is still on the other.
  expect broken_rule_after(
    db => {
      db.places.put(("garlands", "anu"), :volunteer)
      _ = db.notices.update("later", it => it.team_ids = ["kitchen", "garlands"])
    },
    who,
    db => let_anu_leave(edit db),
  ) == rule
}

test "someone who leaves is let off a team's scheduled notices" {
  expect broken_rule(each("anu", "meera"), db => db.places.remove(("kitchen", "anu")))
    == "someone who leaves is let off a team's scheduled notices"
}

test "someone who joins is given a team's scheduled notices, as far as they have room" {
  expect broken_rule("meera", db => db.places.put(("kitchen", "bala"), :volunteer))
    == "someone who joins is given a team's scheduled notices, as far as they have room"

  // Anu left, and her week was filled before she came back.
  expect broken_rule_after(
    db => {
      let_anu_leave(edit db)
      db.places.put(("kitchen", "anu"), :asking)
      for id in ["d", "e", "f"] { give_anu(edit db, id, :required(this_week + 1)) }
    },
    "meera",
    db => db.places.put(("kitchen", "anu"), :volunteer),
  ) is none
}

test "a notice that's moved, made optional or deleted can't leave its duties behind" {
  rule = "a duty is in its required notice's week, or later if that's staggered"
  who = each("meera", "coordinator")
  expect broken_rule(who, db => give_anu(edit db, "later", :required(this_week + 2))) is none
  expect broken_rule(who, db => db.notices.remove("later")) == rule

  // The first of these would be a fourth on Anu's board, while her count said three.
  status =
    each(Status.required(this_week), :required(this_week + 2), :optional(this_week + 1), :awaiting)
  expect broken_rule(who, db => _ = db.notices.update("later", it => it.status = status)) == rule
}

test "only a leader of all its teams posts or changes a notice" {
  rule = "only a leader of all its teams posts or changes a notice"
  who = each("coordinator", "meera", "anu")
  to_both = notice_to(["kitchen", "garlands"], :optional(this_week), author_id: who)
  to_garlands = notice_to(["garlands"], :optional(this_week), author_id: "ravi")
  expect broken_rule(who, db => db.notices.put("d", to_both))
    == if who == "coordinator" { none } else { rule }
  expect broken_rule("ravi", db => db.notices.put("d", to_garlands)) is none
  expect broken_rule("ravi", db => db.notices.put("later", to_garlands)) == rule
  expect broken_rule("ravi", db => db.notices.remove("later")) == rule
}

test "a notice is in the name of whoever worded it" {
  rule = "a notice is in the name of whoever worded it"
  as_anu = notice_to(["kitchen"], :required(this_week), author_id: "anu")
  expect broken_rule_after(
    db => db.places.remove(("kitchen", "meera")),
    "coordinator",
    db => db.notices.put("d", as_anu),
  ) == rule

  expect broken_rule("meera", db => reword(edit db, "later", "meera")) is none
  expect broken_rule("coordinator", db => reword(edit db, "later", "meera")) == rule
}

test "no notice is posted in a week that has ended" {
  week: Week = each(this_week, this_week - 1)
  expect broken_rule("meera", db => db.notices.put("d", notice_to(["kitchen"], :optional(week))))
    == if week == this_week { none } else { "no notice is posted in a week that has ended" }
}

// If the coordinator became the author, Meera would have to be given it, so she leaves first.
fn broken_by_rewording(who: Str, id: Str) -> Text? {
  broken_rule_after(
    db => if who == "coordinator" { db.places.remove(("kitchen", "meera")) },
    who,
    db => reword(edit db, id, who),
  )
}

test "a notice that has gone out can only be withdrawn" {
  rule = "a notice that has gone out can only be withdrawn"
  who = each("meera", "coordinator")
  expect broken_by_rewording(who, "later") is none
  expect broken_rule(who, db => _ = db.notices.update("a", it => it.is_withdrawn = true)) is none
  expect broken_by_rewording(who, "a") == rule
  expect broken_rule(who, db => db.notices.remove("a")) == rule
}

test "only the coordinator answers a request" {
  // With Anu gone, there's nobody to give it to, so the limit has nothing to say.
  answered = notice_to(["kitchen"], each(Status.declined, Status.granted(this_week)))
  expect broken_rule_after(
    db => let_anu_leave(edit db),
    "coordinator",
    db => db.notices.put("request", answered),
  ) is none
  expect broken_rule_after(
    db => let_anu_leave(edit db),
    "meera",
    db => db.notices.put(each("request", "d"), answered),
  ) == "only the coordinator answers a request"
}

test "a leader can ask again, but can't reword a request under its answer" {
  declined = notice_to(["kitchen"], :declined)
  reworded = Notice { ..declined, words: Private("meera", Words { title: "Pots", body: "" }) }
  status = each(Status.awaiting, :declined)
  broken = broken_rule_after(
    db => db.notices.put("request", declined),
    "meera",
    db => db.notices.put("request", Notice { ..reworded, status }),
  )

  expect broken == if status is :declined { "only the coordinator answers a request" } else { none }
}

test "only I can acknowledge my notices, and nobody can undo that" {
  rule = "only I can acknowledge my notices, and nobody can undo that"
  expect broken_rule("anu", db => acknowledge(edit db, "b", Moment.epoch())) is none
  expect broken_rule(each("meera", "coordinator"), db => acknowledge(edit db, "b", Moment.epoch()))
    == rule
  expect broken_rule(each("anu", "coordinator"), db => acknowledge(edit db, "a", none)) == rule
}

test "an acknowledgment and its notice are kept, even if the clock says that it isn't out yet" {
  expect broken_rule_after(
    db => acknowledge(edit db, "later", Moment.epoch()),
    each("anu", "meera", "coordinator"),
    db => let_anu_leave(edit db),
  ) == "only I can acknowledge my notices, and nobody can undo that"

  expect broken_rule_after(
    db => acknowledge(edit db, "later", Moment.epoch()),
    "meera",
    db => reword(edit db, "later", "meera"),
  ) == "a notice that has gone out can only be withdrawn"
}

test "a notice is only acknowledged once it has gone out" {
  expect broken_rule("anu", db => acknowledge(edit db, "later", Moment.epoch()))
    == "a notice is only acknowledged once it has gone out"
}

test "only the coordinator names someone else" {
  expect broken_rule(each("anu", "coordinator"), db => db.names.put("anu", "Anu")) is none
  expect broken_rule("ravi", db => db.names.put("anu", "Anu"))
    == "only the coordinator names someone else"
}

test "only the coordinator sets up teams" {
  id = each("kitchen", "new")
  expect broken_rule("coordinator", db => db.teams.put(id, team_named("Lamps"))) is none
  expect broken_rule("meera", db => db.teams.put(id, team_named("Lamps")))
    == "only the coordinator sets up teams"
}

test "only the coordinator sets the temple's clock" {
  expect broken_rule("coordinator", db => db.calendar.zone_name = "Asia/Kolkata") is none
  expect broken_rule("meera", db => db.calendar.zone_name = "Asia/Kolkata")
    == "only the coordinator sets the temple's clock"
}

test "setting the clock never changes which week it is" {
  rule = "setting the clock never changes which week it is"

  // It has just become Monday on UTC, so it's still Sunday in Los Angeles.
  earliest_week: Week = each(0, this_week, this_week + 1)
  west = Calendar { zone_name: "America/Los_Angeles", earliest_week }
  expect broken_rule("coordinator", db => db.calendar = west)
    == if earliest_week == this_week { none } else { rule }

  // The temple is there, and is still in the week before.
  expect broken_rule_after(
    db => db.calendar.zone_name = "America/Los_Angeles",
    "coordinator",
    db => db.calendar.zone_name = "Asia/Kolkata",
  ) == rule
}

const roster_rule = "a leader only accepts those who ask, and only the coordinator chooses leaders"

test "only the coordinator puts someone on a team that they aren't asking to join" {
  (who, team_id) =
    (each("coordinator", "meera", "bala", "anu", "ravi"), each("kitchen", "garlands"))
  expect broken_rule(who, db => add_bala(edit db, "later", this_week + 1))
    == if who == "coordinator" { none } else { roster_rule }
  expect broken_rule_after(
    db => db.places.put((team_id, "bala"), :asking),
    who,
    db => add_bala(edit db, "later", this_week + 1),
  )
    == if who == "coordinator" or (who == "meera" and team_id == "kitchen") {
      none
    } else {
      roster_rule
    }
}

test "a leader can't make up a request, nor take someone off another's team" {
  place = ("kitchen", "bala")
  expect broken_rule("bala", db => db.places.put(place, :asking)) is none
  expect broken_rule("meera", db => db.places.put(place, :asking)) == roster_rule
  expect broken_rule("ravi", db => let_anu_leave(edit db)) == roster_rule
}

test "only the coordinator chooses leaders" {
  place = ("kitchen", "anu")
  expect broken_rule("coordinator", db => db.places.put(place, :leader)) is none
  expect broken_rule(each("anu", "meera"), db => db.places.put(place, :leader)) == roster_rule
}

test "only I can ask to join a team for myself" {
  expect broken_rule("coordinator", db => db.places.put(("kitchen", "bala"), :asking))
    == "only I can ask to join a team for myself"
}

// ## Staggered notices

// Saves a staggered notice that goes out in `first`, with none of the mutations' checks.
fn stagger_for_anu(edit db: State, first: Week, her_week: Week) {
  db.notices.put("s", notice_to(["kitchen"], :staggered(first)))
  db.duties.put(("s", "anu"), Duty { week: her_week })
}

fn fill_anu(edit db: State, week: Week) {
  for number in db.load("anu", week)..3 { give_anu(edit db, "{week}-{number}", :required(week)) }
}

test "a staggered notice goes to everyone, in their first week with room" {
  who = "meera"
  expect broken_rule(who, db => stagger_for_anu(edit db, this_week, this_week + 1)) is none
  expect broken_rule(who, db => stagger_for_anu(edit db, this_week, this_week))
    == "only the coordinator's exception takes anyone past the limit"
  expect broken_rule(who, db => stagger_for_anu(edit db, this_week, this_week + 2))
    == "a staggered notice is given in my first week with room"
  expect broken_rule(who, db => stagger_for_anu(edit db, this_week + 2, this_week + 1))
    == "a notice counts in its week, or later if it's staggered"
  expect broken_rule(who, db => db.notices.put("s", notice_to(["kitchen"], :staggered(this_week))))
    == "a required notice goes to just the people on its teams, and to all"
}

test "nobody's own week is more than 26 weeks ahead" {
  her_week: Week = this_week + each(26, 27)
  broken = broken_rule_after(
    db => for week in this_week..her_week { fill_anu(edit db, week) },
    "meera",
    db => stagger_for_anu(edit db, this_week, her_week),
  )

  rule = "a staggered notice is given in my first week with room"
  expect broken == if her_week == this_week + 26 { none } else { rule }
}

test "posting a staggered notice works out everyone's week" {
  // Anu's week was the first with room when it was posted, but now there's an earlier one.
  expect broken_rule_after(
    db => stagger_for_anu(edit db, this_week + 1, this_week + 2),
    "meera",
    db => reword(edit db, "s", "meera"),
  ) == "posting a staggered notice works out everyone's week"
}

test "my own week only moves if the notice is posted afresh" {
  (first, is_afresh) = (each(this_week, this_week + 1), each(false, true))
  broken = broken_rule_after(db => stagger_for_anu(edit db, first, this_week + 2), "meera", db => {
    db.duties.put(("s", "anu"), Duty { week: this_week + 1 })
    now = weeks.monday(this_week).start_of_day()
    if is_afresh { _ = db.notices.update("s", it => it.posted_at = now) }
  })

  rule = "my own week only moves if the notice is posted afresh"
  expect broken == if is_afresh and first > this_week { none } else { rule }
}

test "a staggered notice that has gone out isn't acknowledged before my week" {
  expect broken_rule_after(
    db => stagger_for_anu(edit db, this_week, this_week + 1),
    "anu",
    db => acknowledge(edit db, "s", Moment.epoch()),
  ) == "a notice is only acknowledged once it has gone out"
}

fn withdraw(edit db: State, id: Str) { _ = db.notices.update(id, it => it.is_withdrawn = true) }

test "withdrawing a staggered notice lets off just those whose week hasn't come" {
  (her_week, is_withdrawn, is_let_off, expected) = each(
    (this_week + 1, true, true, ""),
    (
      this_week + 1,
      true,
      false,
      "withdrawing a staggered notice lets off those whose week hasn't come",
    ),
    (this_week + 1, false, true, "nobody is let off a notice that's still for them"),
    (this_week, true, false, ""),
    (this_week, true, true, "a notice that has gone out counts for good"),
  )

  broken = broken_rule_after(
    db => stagger_for_anu(edit db, this_week - 1, her_week),
    "meera",
    db => {
      if is_withdrawn { withdraw(edit db, "s") }
      if is_let_off { db.duties.remove(("s", "anu")) }
    },
  )

  expect (broken else "") == expected
}

test "someone who leaves before their own week is let off" {
  expect broken_rule_after(
    db => stagger_for_anu(edit db, this_week, this_week + 1),
    "anu",
    db => let_anu_leave(edit db),
  ) == "someone who leaves is let off a team's scheduled notices"
}

test "someone who joins is given their own week for a notice that hasn't gone out" {
  (first, has_room) = (each(this_week, this_week + 26), each(false, true))
  broken = broken_rule_after(
    db => {
      let_anu_leave(edit db)
      db.notices.remove("later")
      db.notices.put("s", notice_to(["kitchen"], :staggered(first)))
      if not has_room { fill_anu(edit db, this_week + 26) }
    },
    "coordinator",
    db => db.places.put(("kitchen", "anu"), :volunteer),
  )

  rule = "someone who joins is given a team's scheduled notices, as far as they have room"
  expect broken == if first > this_week and has_room { rule } else { none }
}

// ## Reminders

fn remind_anu(edit db: State, id: Str, sender_id: Text, at: Moment = Moment.epoch()) {
  db.reminders.put((id, "anu"), Reminder { sender_id, at })
}

test "I'm reminded of a notice once at most" {
  (who, is_forgotten) = (each("meera", "coordinator"), each(false, true))
  expect broken_rule_after(
    db => remind_anu(edit db, "c", "meera"),
    who,
    db => remind_anu(edit db, "b", who),
  ) is none
  expect broken_rule_after(db => remind_anu(edit db, "b", "meera"), who, db => {
    remind_anu(edit db, "b", who, at: Moment.epoch() + 1h)
    if is_forgotten { db.reminders.remove(("b", "anu")) }
  }) == "I'm reminded of a notice once at most"
}

test "a reminder isn't a notice, and changes nobody's count" {
  change = each("gives one", "posts one", "lets her off")
  expect broken_rule("meera", db => {
    remind_anu(edit db, "b", "meera")
    match change {
      "gives one" => give_anu(edit db, "d", :required(this_week + 1))
      "posts one" => db.notices.put("d", notice_to(["kitchen"], :optional(this_week)))
      else => let_anu_leave(edit db)
    }
  }) == "a reminder isn't a notice, and changes nobody's count"
}

test "I'm only reminded of a notice that's waiting for me" {
  // She has acknowledged "a", "c" is withdrawn, and her week for "s" hasn't come.
  (who, id) = (each("meera", "coordinator"), each("b", "a", "c", "s", "later", "request", "none"))
  broken = broken_rule_after(
    db => {
      withdraw(edit db, "c")
      stagger_for_anu(edit db, this_week, this_week + 1)
    },
    who,
    db => remind_anu(edit db, id, who),
  )

  rule = "I'm only reminded of a notice that's waiting for me"
  expect broken == if id == "b" { none } else { rule }
}

const sender_rule = "only someone else who has me on their list reminds me, and in their own name"

test "only someone else who has me on their list reminds me, and in their own name" {
  who = each("anu", "ravi", "stranger")
  expect broken_rule(who, db => remind_anu(edit db, "b", who)) == sender_rule
  expect broken_rule("coordinator", db => remind_anu(edit db, "b", "meera")) == sender_rule
  expect broken_rule_after(
    db => db.places.put(("kitchen", "anu"), :leader),
    "anu",
    db => remind_anu(edit db, "b", "anu"),
  ) == sender_rule
}

test "the leader of one of a notice's teams only reminds the people on it" {
  who = each("meera", "ravi")
  expect broken_rule_after(
    db => _ = db.notices.update("b", it => it.team_ids = ["kitchen", "garlands"]),
    who,
    db => remind_anu(edit db, "b", who),
  ) == if who == "meera" { none } else { sender_rule }
}
