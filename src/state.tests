// These tests break each rule in `State.rules` on purpose. The mutations never do, so nothing else
// would notice if a rule were weakened or removed.

import server/private_rows { Private }
import ./position { Lead, Position, Stop }
import ./report { Outcome, Report }

const school = Station {
  code: "N-1",
  name: "School",
  district: "North",
  kind: "Urban",
  address: "",
}

// Ann is on Alpha, which was turned away from the hall and is now at the mill. Bo and Di are on
// Bravo, which has claimed the school. Both work in the north, and only the barn is in the south.
fn sample_state() -> State {
  var sample = State {}
  sample.stations.insert("school", school)
  for (user_id, team_id) in [("ann", "alpha"), ("bo", "bravo")] {
    sample.teams.insert(team_id, Team { name: team_id, district: "North", phone: "" })
    sample.memberships.insert(user_id, team_id)
  }

  sample.memberships.insert("di", "bravo")
  for id in ["hall", "mill", "farm"] { sample.stations.insert(id, Station { ..school, code: id }) }
  sample.stations.insert("barn", Station { ..school, code: "barn", district: "South" })
  at = Stop { station_id: "mill", since: Moment.epoch() }
  sample.positions.put("alpha", Private("alpha", Position { quiet_since: Moment.epoch(), at }))
  put_report(edit sample, ("alpha", 1), report_on("hall", :refused(:turned_away)))
  claim_for(edit sample, "bravo", "school")
  sample
}

fn report_on(station_id: Str, outcome: Outcome) -> Report {
  Report { station_id, outcome, at: Moment.epoch(), note: "", author_id: "ann" }
}

fn put_report(edit db: State, key: (Text, Int), made: Report) {
  db.reports.put(key, Private(key.0, made))
}

fn claim_for(edit db: State, team_id: Str, station_id: Str) {
  next = Stop { station_id, since: Moment.epoch() }
  db.positions.put(team_id, Private(team_id, Position { quiet_since: Moment.epoch(), next }))
}

fn move(edit db: State, team_id: Str, change: fn(Position) -> Position) {
  stored = db.positions.get(team_id) else panic("no such team")
  was = stored.read(private_rows.read_as(team_id)) else panic("it's another team's")
  db.positions.put(team_id, Private(team_id, change(was)))
}

// Each edit is made two hours after all that's in the sample.
const later = Moment.epoch() + 2h

fn form_team(edit db: State, district: Str, quiet_since: Moment? = later) {
  db.teams.insert("new", Team { name: "New", district, phone: "" })
  db.positions.insert("new", Private("new", Position { quiet_since }))
}

// Returns the rule that this edit of the sample would break. The coordinators are "boss" and "di".
fn broken_rule(user_id: Str, make_edit: fn(edit State)) -> Text? {
  broken_rule_in(sample_state(), user_id, make_edit)
}

fn broken_rule_in(before: State, user_id: Str, make_edit: fn(edit State)) -> Text? {
  role = if user_id is "boss" | "di" { Role.coordinator } else { Role.observer }
  var after = copy before, tx = saved_state.fake_tx(user_id, later, role.rank())
  make_edit(edit after)
  saved_state.run_rules(before, after, edit tx)
  tx.broken_rule.map(broken => "{broken.text()}")
}

test "only a coordinator can set someone else's name" {
  expect broken_rule(each("ann", "boss"), db => db.names.put("ann", "Ann")) is none
  expect broken_rule("bo", db => db.names.put("ann", "Ann"))
    == "only a coordinator can set someone else's name"
}

test "only a coordinator can change the plan" {
  rule = "only a coordinator can change the plan"
  remote = Station { ..school, kind: "Remote" }
  expect broken_rule("boss", db => db.stations.put("school", remote)) is none
  expect broken_rule("ann", db => db.stations.put("school", remote)) == rule
  expect broken_rule("ann", db => db.stations.remove("school")) == rule
  expect broken_rule("ann", db => db.memberships.put("ann", "bravo")) == rule
  expect broken_rule("ann", db => { db.mission.silence_minutes = 600 }) == rule
  expect broken_rule("ann", db => {
    _ = db.teams.update("alpha", team => { team.district = "South" })
  }) == rule
}

test "only a team or a coordinator can speak for it" {
  rule = "only a team or a coordinator can speak for it"
  expect broken_rule(each("bo", "boss"), db => claim_for(edit db, "bravo", "mill")) is none
  expect broken_rule(each("ann", "mal"), db => claim_for(edit db, "bravo", "mill")) == rule
  expect broken_rule("ann", db => db.positions.remove("bravo")) == rule
  expect broken_rule(
    "bo",
    db => put_report(edit db, ("alpha", 2), report_on("mill", :refused(:closed))),
  ) == rule
}

test "two teams never claim the same station" {
  expect broken_rule(each("ann", "boss"), db => claim_for(edit db, "alpha", "school"))
    == "two teams never claim the same station"
}

test "only word from a team ends its silence" {
  rule = "only word from a team ends its silence"
  expect broken_rule(each("bo", "boss", "di"), db => move(edit db, "bravo", it => it.heard(later)))
    is none
  expect broken_rule("bo", db => move(edit db, "bravo", it => it.releasing("school").heard(later)))
    is none

  // What a coordinator records for the team isn't word from it, even if they're on it.
  expect broken_rule(
    each("boss", "di"),
    db => move(edit db, "bravo", it => it.releasing("school").heard(later)),
  ) == rule
  expect broken_rule("boss", db => move(edit db, "bravo", it => Position {
    ..it,
    quiet_since: later,
  })) == rule

  expect broken_rule("boss", db => {
    put_report(edit db, ("bravo", 1), report_on("farm", :refused(:closed)))
    move(edit db, "bravo", it => it.heard(later))
  }) == rule

  // Nobody can put a silence off by saving a time that's still to come.
  expect broken_rule("bo", db => move(edit db, "bravo", it => it.heard(later + 1h))) == rule
}

fn go_off_duty(edit db: State, team_id: Str) {
  move(edit db, team_id, it => Position { ..it, quiet_since: none, at: none, next: none })
}

test "only a sign-off takes a team off duty" {
  rule = "only a sign-off takes a team off duty"
  var in_touch = sample_state()
  for team_id in ["alpha", "bravo"] { move(edit in_touch, team_id, it => it.heard(later)) }
  expect broken_rule_in(in_touch, each("bo", "boss"), db => go_off_duty(edit db, "bravo")) is none

  expect broken_rule_in(in_touch, "boss", db => {
    send_team(edit db, "bravo", "South")
    go_off_duty(edit db, "bravo")
  }) == rule

  expect broken_rule_in(in_touch, "bo", db => {
    put_report(edit db, ("bravo", 1), report_on("school", :refused(:closed)))
    go_off_duty(edit db, "bravo")
  }) == rule

  // Alpha is at a station, so it can't be signing off.
  expect broken_rule_in(in_touch, "ann", db => go_off_duty(edit db, "alpha")) == rule
}

test "only word changes when a team was last heard" {
  rule = "only word changes when a team was last heard"
  var before = sample_state()
  move(edit before, "bravo", it => it.heard(later - 1h))
  if each(false, true) { go_off_duty(edit before, "bravo") }
  user_id = each("bo", "boss", "di")
  expect broken_rule_in(before, user_id, db => move(edit db, "bravo", it => it.heard(later)))
    is none

  last_heard = each(none, some(later - 1m), some(later + 1m))
  expect broken_rule_in(before, user_id, db => {
    move(edit db, "bravo", it => Position { ..it, last_heard })
  }) == rule

  expect broken_rule_in(before, "boss", db => {
    send_team(edit db, "bravo", "South")
    move(edit db, "bravo", it => Position { ..it, next: none, last_heard: later })
  }) == rule
}

fn remove_team(edit db: State, id: Str) {
  db.positions.remove(id)
  db.teams.remove(id)
}

test "a silent team that has set out stays in the warning" {
  (minutes, has_set_out) = (each(119, 120), each(false, true))
  var before = sample_state()
  before.mission.silence_minutes = minutes
  last_heard = if has_set_out { some(Moment.epoch()) } else { none }
  move(edit before, "bravo", it => Position { ..it, next: none, last_heard })
  expect broken_rule_in(before, "bo", db => go_off_duty(edit db, "bravo")) is none

  is_removal = each(false, true)
  broken = broken_rule_in(before, each("boss", "di"), db => {
    if is_removal { remove_team(edit db, "bravo") } else { go_off_duty(edit db, "bravo") }
  })

  rule = "a silent team that has set out stays in the warning"
  expect broken == if minutes == 119 and has_set_out { some(rule) } else { none }
}

test "it's never forgotten that a team has set out" {
  var before = sample_state()
  before.mission.silence_minutes = 600

  // Nobody has heard from Bravo, so its claim is all that shows that it left.
  expect broken_rule_in(before, "boss", db => go_off_duty(edit db, "bravo"))
    == "it's never forgotten that a team has set out"
}

const toward_school = Lead { station_id: "school", name: "School", had_arrived: false }
const at_mill = Lead { station_id: "mill", name: "School", had_arrived: true }

// Ends the team's check-in and its claim.
fn tidy(edit db: State, team_id: Str, lead: Lead?) {
  move(edit db, team_id, it => Position { ..it, at: none, next: none, lead })
}

test "the office is left a place to start looking" {
  rule = "the office is left a place to start looking"
  user_id = each("boss", "di")
  expect broken_rule(user_id, db => tidy(edit db, "bravo", toward_school)) is none
  expect broken_rule(user_id, db => tidy(edit db, "alpha", at_mill)) is none
  expect broken_rule(user_id, db => tidy(edit db, each("alpha", "bravo"), none)) == rule

  var released = sample_state()
  tidy(edit released, "bravo", toward_school)
  expect broken_rule_in(released, user_id, db => {
    send_team(edit db, "bravo", "South")
    tidy(edit db, "bravo", none)
  }) == rule
}

test "a lead is the latest news of a team" {
  rule = "a lead is the latest news of a team"
  expect broken_rule("boss", db => tidy(edit db, "bravo", at_mill)) == rule
  expect broken_rule("boss", db => tidy(edit db, "alpha", Lead { ..at_mill, had_arrived: false }))
    == rule
  expect broken_rule("bo", db => tidy(edit db, "bravo", toward_school)) == rule

  var released = sample_state()
  tidy(edit released, "bravo", toward_school)
  expect broken_rule_in(released, "boss", db => tidy(edit db, "bravo", at_mill)) == rule
  next = Stop { station_id: "farm", since: later }
  expect broken_rule_in(released, "boss", db => move(edit db, "bravo", it => Position {
    ..it,
    next,
  })) == rule
}

test "a new team starts on duty, from now" {
  since = each(some(later), some(later + 1h), none)
  broken = broken_rule("boss", db => form_team(edit db, "North", since))
  expect broken == if since == later { none } else { some("a new team starts on duty") }
}

const completed = Outcome.completed(Moment.epoch())

fn leave_mill(edit db: State, outcome: Outcome) {
  put_report(edit db, ("alpha", 2), report_on("mill", outcome))
  move(edit db, "alpha", it => Position { ..it, at: none })
}

test "a completed visit needs a check-in there" {
  rule = "a completed visit needs a check-in there"
  expect broken_rule("ann", db => leave_mill(edit db, completed)) is none
  expect broken_rule("ann", db => put_report(edit db, ("alpha", 2), report_on("hall", completed)))
    == rule
  expect broken_rule("bo", db => put_report(edit db, ("bravo", 1), report_on("school", completed)))
    == rule
}

test "one check-in gives one report at most" {
  rule = "one check-in gives one report at most"
  outcome = each(completed, :refused(:turned_away))
  expect broken_rule("ann", db => leave_mill(edit db, outcome)) is none
  expect broken_rule("ann", db => put_report(edit db, ("alpha", 2), report_on("mill", outcome)))
    == rule
  expect broken_rule("ann", db => {
    leave_mill(edit db, outcome)
    put_report(edit db, ("alpha", 3), report_on("mill", outcome))
  }) == rule

  // A report on another station leaves the check-in alone.
  elsewhere = report_on("farm", :refused(:out_of_reach))
  expect broken_rule("ann", db => put_report(edit db, ("alpha", 2), elsewhere)) is none
}

test "only a coordinator can add to a team's 1,000 reports" {
  (count, user_id) = (each(999, 1_000), each("ann", "boss"))
  refusal = report_on("hall", :refused(:closed))
  var busy = sample_state()
  for number in 1..=count { put_report(edit busy, ("alpha", number), refusal) }
  broken = broken_rule_in(busy, user_id, db => put_report(edit db, ("alpha", count + 1), refusal))
  is_over = count == 1_000 and user_id == "ann"
  expect broken == if is_over { some("an observer can't add reports without end") } else { none }
}

test "a check-in starts now, so one that has ended can't be put back" {
  at = Stop { station_id: "mill", since: each(later, Moment.epoch()) }
  broken = broken_rule("bo", db => move(edit db, "bravo", it => Position { ..it, at }))
  expect broken == if at.since == later { none } else { some("a check-in starts now") }
}

test "a report can only be withdrawn" {
  rule = "a report can only be withdrawn"
  withdrawn = Report { ..report_on("hall", :refused(:turned_away)), withdrawn_by: "ann" }
  expect broken_rule("ann", db => put_report(edit db, ("alpha", 1), withdrawn)) is none
  expect broken_rule("boss", db => put_report(edit db, ("alpha", 1), report_on("hall", completed)))
    == rule
  expect broken_rule("boss", db => db.reports.remove(("alpha", 1))) == rule
}

test "a station that's in use isn't removed" {
  expect broken_rule("boss", db => db.stations.remove("farm")) is none
  expect broken_rule("boss", db => db.stations.remove(each("school", "hall", "mill")))
    == "a station that's in use isn't removed"
}

test "a kind has one spelling" {
  expect broken_rule("boss", db => db.stations.put("farm", Station {
    ..school,
    code: "farm",
    kind: "Rural",
  })) is none

  respelled = Station { ..school, code: "new", kind: each("URBAN", "Urban ") }
  expect broken_rule("boss", db => db.stations.put(each("new", "farm"), respelled))
    == "a kind has one spelling"
}

test "a district has one spelling" {
  rule = "a district has one spelling"
  expect broken_rule("boss", db => db.stations.put("farm", Station {
    ..school,
    code: "farm",
    district: "north",
  })) == rule

  expect broken_rule("boss", db => form_team(edit db, "NORTH")) == rule

  // A district that has no stations left still has its teams' spelling.
  district = each("East", "EAST")
  broken = broken_rule("boss", db => {
    form_team(edit db, "East")
    db.stations.put("new", Station { ..school, code: "new", district })
  })

  expect broken == if district == "East" { none } else { some(rule) }
}

test "a team only claims, checks in or reports a refusal within its district" {
  rule = "a team only claims or checks in within its district"
  stop = Stop { station_id: each("barn", "unlisted"), since: later }
  expect broken_rule("bo", db => move(edit db, "bravo", it => Position { ..it, next: stop }))
    == rule
  expect broken_rule("boss", db => move(edit db, "bravo", it => Position { ..it, at: stop }))
    == rule
  refusal = report_on(stop.station_id, :refused(:closed))
  expect broken_rule("bo", db => put_report(edit db, ("bravo", 1), refusal))
    == "a team only reports a refusal within its district"
}

fn send_station(edit db: State, id: Str, district: Str) {
  db.stations.put(id, Station { ..db.station(id), district })
}

fn send_team(edit db: State, id: Str, district: Str) {
  db.teams.put(id, Team { ..db.team(id), district })
}

test "a team isn't parted from its claim or its check-in by a change of district" {
  rule = "a team's whereabouts are in its district"
  expect broken_rule("boss", db => send_station(edit db, each("farm", "hall"), "South")) is none
  expect broken_rule("boss", db => send_station(edit db, each("school", "mill"), "South")) == rule
  expect broken_rule("boss", db => send_team(edit db, each("alpha", "bravo"), "South")) == rule
  expect broken_rule("boss", db => {
    send_team(edit db, "bravo", "South")
    send_station(edit db, "school", "South")
  }) is none
}

test "every team has whereabouts of its own, and nothing else has" {
  rule = "a team's whereabouts are in its district"
  var in_touch = sample_state()
  move(edit in_touch, "bravo", it => it.heard(later))
  expect broken_rule_in(in_touch, "boss", db => db.positions.remove("bravo")) == rule
  expect broken_rule("boss", db => db.teams.remove("bravo")) == rule
  expect broken_rule_in(
    in_touch,
    "boss",
    db => db.positions.put("bravo", Private("alpha", Position { quiet_since: later })),
  ) == rule
}
