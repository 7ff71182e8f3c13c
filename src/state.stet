// What the server saves, and the rules that every change has to follow. access.stet says who may
// see what.
import calls
import unicode
import server/members
import server/private_rows { Private, Reader }
import server/saved_state
import server/store
import ./mission { Mission }
import ./placement
import ./position { Position, Positions, Stop }
import ./report { Report, Reports }
import ./roles { Role }
import ./spelling
import ./station { Station, StationIndexes }
import ./team { MembershipIndexes, Team, TeamIndexes }
import ./watch_rules

pub type UserName = Text
  where not it.is_blank() and it.char_count() <= 100, "Enter a name of up to 100 characters."

pub type State {
  pub mission: Mission = Mission {},

  // By user id. Show these to others, and not email addresses.
  pub names: store.Table<Text, UserName> = store.Table(),
  pub stations: store.Table<Text, Station, store.InMemory, StationIndexes> = store.Table(),
  pub teams: store.Table<Text, Team, store.InMemory, TeamIndexes> = store.Table(),
  pub memberships: store.Table<Text, Text, store.InMemory, MembershipIndexes> = store.Table(),
  pub positions: Positions = store.Table(),
  pub reports: Reports = store.Table(),
}

pub State is store.Tables

pub fn State.station(self, id: Str) -> Station {
  @stations.get(id) else fail calls.not_found("That station is no longer on the list.")
}

pub fn State.team(self, id: Str) -> Team {
  @teams.get(id) else fail calls.not_found("That team has been removed.")
}

pub fn State.stations_in(self, district: Str) -> List<(Text, Station)> {
  claim every (id, station) in result {
    @stations.row(id) == station
      and unicode.name_key(station.district) == unicode.name_key(district)
  }

  claim every id: Text {
    if @stations.row(id) is some(station)
        and unicode.name_key(station.district) == unicode.name_key(district) {
      result.has((id, station))
    }
  }

  claim result.all_distinct(((id, _)) => id)

  @stations.all_with_key(it => it.district, unicode.name_key(district)).to_list()
}

pub fn State.stations_of(self, kind: Str) -> List<(Text, Station)> {
  claim every (id, station) in result {
    @stations.row(id) == station and unicode.name_key(station.kind) == unicode.name_key(kind)
  }

  claim every id: Text {
    if @stations.row(id) is some(station)
        and unicode.name_key(station.kind) == unicode.name_key(kind) {
      result.has((id, station))
    }
  }

  @stations.all_with_key(it => it.kind, unicode.name_key(kind)).to_list()
}

pub fn State.team_ids_in(self, district: Str) -> List<Text> {
  @teams.all_with_key(it => it.district, unicode.name_key(district)).keys()
}

pub fn State.member_ids(self, team_id: Str) -> List<Text> {
  @memberships.all_with_key(it => it.team, team_id).keys()
}

pub const database = saved_state.Database<State>.new()

// Users sign in with an email address that they've shown is theirs. Their session is in a cookie.
pub const store_options: saved_state.Options = saved_state.Options {
  members: members.Options {
    token_transport: :cookie,
    names: :confirmed_emails,
    // This lets a coordinator who leaves be removed by another.
    top_role: Role.coordinator.rank(),
  },
}

pub State is saved_state.Stored {
  keeps_members = true
  keeps_jobs = true
  staff_role = Role.coordinator.rank()

  // This runs after every change, whichever mutation or sign-up made it. If a rule is broken,
  // nothing is saved. Each `proved require` has the prover show that no mutation breaks its rule.
  fn rules(before: State, after: State, edit tx: saved_state.Tx) {
    State { mission, names, stations, teams, memberships, positions, reports } = after
    is_coordinator = roles.is_coordinator(tx.role)

    only_own_name = names.all_changes(before.names, (user_id, _, _) => user_id == tx.user_id)
    tx.guard_rule("only a coordinator can set someone else's name", is_coordinator or only_own_name)

    // The plan is all that coordinators set up.
    is_plan_unchanged = mission == before.mission
      and stations.all_changes(before.stations, (_, _, _) => false)
      and teams.all_changes(before.teams, (_, _, _) => false)
      and memberships.all_changes(before.memberships, (_, _, _) => false)
    kept_plan =
      tx.keeps_rule("only a coordinator can change the plan", is_coordinator or is_plan_unchanged)
    proved require kept_plan

    own_team = before.memberships.get(tx.user_id)
    only_own_team = positions.all_changes(before.positions, (team_id, _, _) => own_team == team_id)
      and reports.all_changes(before.reports, (key, _, _) => own_team == key.0)
    kept_own_team = tx.keeps_rule(
      "only a team or a coordinator can speak for it",
      is_coordinator or only_own_team,
    )
    proved require kept_own_team

    is_only_claim = positions.all_new_values(
      before.positions,
      stored => stored.read(private_rows.read_as(stored.owner))?.next?.station_id,
      claimed => claimed is not some(station_id) or position.claims_on(positions, station_id) <= 1,
    )
    kept_only_claim = tx.keeps_rule("two teams never claim the same station", is_only_claim)
    proved require kept_only_claim

    stops_in_district = positions.all_changes(before.positions, (team_id, old_row, new_row) => {
      reader = private_rows.read_as(team_id)
      moved = new_row?.read(reader) else return true
      placement.may_stop(after, team_id, old_row?.read(reader)?.at, moved.at)
        and placement.may_stop(after, team_id, old_row?.read(reader)?.next, moved.next)
    })

    kept_stops =
      tx.keeps_rule("a team only claims or checks in within its district", stops_in_district)
    proved require kept_stops

    // A completed visit follows a check-in, so the rule above covers those.
    refusals_in_district = reports.all_changes(before.reports, (key, old_row, new_row) => {
      (none, some(added)) = (old_row, new_row) else return true
      made = added.read(private_rows.read_as(key.0)) else return false
      made.outcome is :completed(_) or placement.is_in_district(after, key.0, made.station_id)
    })

    kept_refusals =
      tx.keeps_rule("a team only reports a refusal within its district", refusals_in_district)
    proved require kept_refusals

    start_on_duty = positions.all_changes(before.positions, (team_id, old_row, new_row) => {
      (none, some(added)) = (old_row, new_row) else return true
      added.read(private_rows.read_as(team_id))?.quiet_since == tx.now
    })

    kept_start = tx.keeps_rule("a new team starts on duty", start_on_duty)
    proved require kept_start

    change = watch_rules.Change {
      now: tx.now,
      observed_team: if is_coordinator { none } else { own_team },
      edits_plan: not is_plan_unchanged,
      edits_reports: not reports.all_changes(before.reports, (_, _, _) => false),
    }

    only_word = watch_rules.all_moves(before, after, change, it => it.keeps_silence())
    kept_silence = tx.keeps_rule("only word from a team ends its silence", only_word)
    proved require kept_silence

    only_sign_off = watch_rules.all_moves(before, after, change, it => it.keeps_duty())
    kept_duty = tx.keeps_rule("only a sign-off takes a team off duty", only_sign_off)
    proved require kept_duty

    heard_by_word = watch_rules.all_moves(before, after, change, it => it.keeps_last_heard())
    kept_last_heard = tx.keeps_rule("only word changes when a team was last heard", heard_by_word)
    proved require kept_last_heard

    has_place = watch_rules.all_moves(before, after, change, it => it.keeps_a_place())
    kept_place = tx.keeps_rule("the office is left a place to start looking", has_place)
    proved require kept_place

    is_latest = watch_rules.all_moves(before, after, change, it => it.has_right_lead())
    kept_lead = tx.keeps_rule("a lead is the latest news of a team", is_latest)
    proved require kept_lead

    none_lost = watch_rules.silent_teams_stay(before, after, change)
    kept_warning = tx.keeps_rule("a silent team that has set out stays in the warning", none_lost)
    proved require kept_warning

    is_remembered =
      watch_rules.all_moves(before, after, change, it => it.remembers_setting_out(before, after))
    kept_setting_out = tx.keeps_rule("it's never forgotten that a team has set out", is_remembered)
    proved require kept_setting_out

    after_check_ins = reports.all_changes(before.reports, (key, old_row, new_row) => {
      (none, some(added)) = (old_row, new_row) else return true
      follows_check_in(added, before.positions.get(key.0), private_rows.read_as(key.0))
    })

    kept_check_ins = tx.keeps_rule("a completed visit needs a check-in there", after_check_ins)
    proved require kept_check_ins

    // The next number is the same for the whole change, so a change adds at most one for a team.
    one_at_a_time = reports.all_changes(before.reports, (key, old_row, _) => {
      old_row is not none or key.1 == before.reports.count_under(key.0) + 1
    })

    ends_check_in = reports.all_changes(before.reports, (key, old_row, new_row) => {
      (none, some(added)) = (old_row, new_row) else return true
      has_left(added, positions.get(key.0), private_rows.read_as(key.0))
    })

    kept_one_report =
      tx.keeps_rule("one check-in gives one report at most", one_at_a_time and ends_check_in)
    proved require kept_one_report

    // Reports are the only rows that an observer can keep adding, and each takes the next number.
    within_limit = reports.all_changes(before.reports, (key, old_row, _) => {
      old_row is not none or key.1 <= report.max_per_team
    })

    kept_limit =
      tx.keeps_rule("an observer can't add reports without end", is_coordinator or within_limit)
    proved require kept_limit

    // So one that has ended can't be put back, to be reported again.
    starts_now = positions.all_new_values(
      before.positions,
      stored => stored.read(private_rows.read_as(stored.owner))?.at,
      at => at is not some(stop) or stop.since == tx.now,
    )
    kept_arrivals = tx.keeps_rule("a check-in starts now", starts_now)
    proved require kept_arrivals

    only_withdrawn = reports.all_changes(before.reports, (key, old_row, new_row) => {
      was = old_row else return true
      new_row is some(now) and is_withdrawal(was, now, tx.user_id, private_rows.read_as(key.0))
    })

    kept_reports = tx.keeps_rule("a report can only be withdrawn", only_withdrawn)
    proved require kept_reports

    none_in_use = stations.all_changes(before.stations, (id, _, station) => {
      station is not none or not (report.mentions(reports, id) or position.is_taken(positions, id))
    })

    kept_stations = tx.keeps_rule("a station that's in use isn't removed", none_in_use)
    proved require kept_stations
  }

  // These are true of all the rows. They're checked after every change, and on the rows that a new
  // release starts with.
  fn invariants(before: State, after: State, edit checks: saved_state.Checks) {
    checks.guard_rule("a kind has one spelling", spelling.new_kinds_agree(before, after))
    checks.guard_rule("a district has one spelling", spelling.new_districts_agree(before, after))
    checks.guard_rule(
      "a team's whereabouts are in its district",
      placement.teams_stay_in_place(before, after),
    )
  }
}

fn follows_check_in(
  added: Private<Report>,
  whereabouts: Private<Position>?,
  reader: Reader,
) -> Bool {
  made = added.read(reader) else return false
  :completed(since) = made.outcome else return true
  stored = whereabouts else return false
  stored.read(reader)?.at == Stop { station_id: made.station_id, since }
}

fn has_left(added: Private<Report>, whereabouts: Private<Position>?, reader: Reader) -> Bool {
  made = added.read(reader) else return false
  whereabouts?.read(reader)?.at?.station_id != made.station_id
}

fn is_withdrawal(
  old_row: Private<Report>,
  new_row: Private<Report>,
  user_id: Str,
  reader: Reader,
) -> Bool {
  (some(was), some(now)) = (old_row.read(reader), new_row.read(reader)) else return false
  was.withdrawn_by is none and now == Report { ..was, withdrawn_by: user_id }
}
