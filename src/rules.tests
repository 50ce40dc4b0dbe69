// These tests break each rule on purpose. The mutations never do, so nothing else would notice if a
// rule were weakened or removed.

// Meera leads the kitchen, where Anu serves, and Ravi leads the garlands.
fn sample_state() -> State {
  var sample = State {}
  sample.teams.insert("kitchen", team_named("Kitchen"))
  sample.places.insert(("kitchen", "meera"), :leader)
  sample.places.insert(("kitchen", "anu"), :volunteer)
  sample.places.insert(("garlands", "ravi"), :leader)
  sample
}

fn team_named(name: TeamName) -> Team { Team { details: TeamDetails { name } } }

// Returns the name of the rule that stops `who` from making this edit, or none if they may.
fn broken_rule(who: Str, make_edit: fn(edit State)) -> Text? {
  role: Role = if who == "coordinator" { :coordinator } else { :volunteer }
  before = sample_state()
  var after = copy before, tx = saved_state.fake_tx(who, Moment.epoch(), role.rank())
  make_edit(edit after)
  saved_state.run_rules(before, after, edit tx)
  tx.broken_rule.map(error => "{error.text()}")
}

test "only the coordinator names someone else" {
  expect broken_rule(each("anu", "coordinator"), db => db.names.put("anu", "Anu")) is none
  expect broken_rule("ravi", db => db.names.put("anu", "Anu"))
    == "only the coordinator names someone else"
}

test "only the coordinator sets up teams" {
  id = each("kitchen", "new")
  expect broken_rule("coordinator", db => db.teams.put(id, team_named("Lamps"))) is none
  expect broken_rule("meera", db => db.teams.put(id, team_named("Lamps")))
    == "only the coordinator sets up teams"
}

test "only the coordinator sets the temple's clock" {
  expect broken_rule("coordinator", db => db.calendar.zone_name = "Asia/Kolkata") is none
  expect broken_rule("meera", db => db.calendar.zone_name = "Asia/Kolkata")
    == "only the coordinator sets the temple's clock"
}

const roster_rule =
  "only its leader puts someone on a team, and only the coordinator chooses leaders"

test "only its leader puts someone on a team" {
  place = ("kitchen", "bala")
  expect broken_rule("meera", db => db.places.put(place, :volunteer)) is none
  expect broken_rule("bala", db => db.places.put(place, :asking)) is none
  expect broken_rule(each("bala", "anu", "ravi"), db => db.places.put(place, :volunteer))
    == roster_rule
  expect broken_rule("ravi", db => db.places.remove(("kitchen", "anu"))) == roster_rule
}

test "only the coordinator chooses leaders" {
  place = ("kitchen", "anu")
  expect broken_rule("coordinator", db => db.places.put(place, :leader)) is none
  expect broken_rule(each("anu", "meera"), db => db.places.put(place, :leader)) == roster_rule
}
