// These tests break each rule in `State.rules` on purpose. The mutations never do, so nothing else
// would notice if a rule were weakened or removed.

import server/private_rows { Private }
import ./position { Position, Stop }

const school = Station {
  code: "N-1",
  name: "School",
  district: "North",
  kind: "Urban",
  address: "",
}

// Ann is on Alpha, and Bo is on Bravo, which has claimed the school.
fn sample_state() -> State {
  var sample = State {}
  sample.stations.insert("school", school)
  for (user_id, team_id) in [("ann", "alpha"), ("bo", "bravo")] {
    sample.teams.insert(team_id, Team { name: team_id, district: "North", phone: "" })
    sample.memberships.insert(user_id, team_id)
  }

  claim_for(edit sample, "bravo", "school")
  sample
}

fn claim_for(edit db: State, team_id: Str, station_id: Str) {
  next = Stop { station_id, since: Moment.epoch() }
  db.positions.put(team_id, Private(team_id, Position { on_duty_since: Moment.epoch(), next }))
}

// Returns the rule that this edit of the sample would break. Only "boss" is a coordinator.
fn broken_rule(user_id: Str, make_edit: fn(edit State)) -> Text? {
  role = if user_id == "boss" { Role.coordinator } else { Role.observer }
  before = sample_state()
  var after = copy before, tx = saved_state.fake_tx(user_id, Moment.epoch(), role.rank())
  make_edit(edit after)
  saved_state.run_rules(before, after, edit tx)
  tx.broken_rule.map(broken => "{broken.text()}")
}

test "only a coordinator can set someone else's name" {
  expect broken_rule(each("ann", "boss"), db => db.names.put("ann", "Ann")) is none
  expect broken_rule("bo", db => db.names.put("ann", "Ann"))
    == "only a coordinator can set someone else's name"
}

test "only a coordinator can change the plan" {
  rule = "only a coordinator can change the plan"
  remote = Station { ..school, kind: "Remote" }
  expect broken_rule("boss", db => db.stations.put("school", remote)) is none
  expect broken_rule("ann", db => db.stations.put("school", remote)) == rule
  expect broken_rule("ann", db => db.stations.remove("school")) == rule
  expect broken_rule("ann", db => db.memberships.put("ann", "bravo")) == rule
  expect broken_rule("ann", db => {
    _ = db.teams.update("alpha", team => { team.district = "South" })
  }) == rule
}

test "only a team or a coordinator can speak for it" {
  rule = "only a team or a coordinator can speak for it"
  expect broken_rule(each("bo", "boss"), db => claim_for(edit db, "bravo", "mill")) is none
  expect broken_rule(each("ann", "mal"), db => claim_for(edit db, "bravo", "mill")) == rule
  expect broken_rule("ann", db => db.positions.remove("bravo")) == rule
}

test "two teams never claim the same station" {
  expect broken_rule(each("ann", "boss"), db => claim_for(edit db, "alpha", "school"))
    == "two teams never claim the same station"
}
