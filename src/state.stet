// What the server saves, and the list of rules that every change has to follow. Each subject's are
// written out in rules/, which the mutations' code doesn't use, so that one slip can't change both.
// access.stet says who may see what.
import calls
import unicode
import server/members
import server/saved_state
import server/store
import ./mission { Mission }
import ./position { Positions }
import ./report { Reports }
import ./roles { Role }
import ./rules/authority
import ./rules/change { Change }
import ./rules/placement
import ./rules/safety
import ./rules/visits
import ./spelling
import ./station { Station, StationIndexes }
import ./team { MembershipIndexes, Team, TeamIndexes }

pub type UserName = Text
  where not it.is_blank() and it.char_count() <= 100, "Enter a name of up to 100 characters."

pub type State {
  pub mission: Mission = Mission {},

  // By user id. Show these to others, and not email addresses.
  pub names: store.Table<Text, UserName> = store.Table(),
  pub stations: store.Table<Text, Station, store.InMemory, StationIndexes> = store.Table(),
  pub teams: store.Table<Text, Team, store.InMemory, TeamIndexes> = store.Table(),
  pub memberships: store.Table<Text, Text, store.InMemory, MembershipIndexes> = store.Table(),
  pub positions: Positions = store.Table(),
  pub reports: Reports = store.Table(),
}

pub State is store.Tables

pub fn State.station(self, id: Str) -> Station {
  @stations.get(id) else fail calls.not_found("That station is no longer on the list.")
}

pub fn State.team(self, id: Str) -> Team {
  @teams.get(id) else fail calls.not_found("That team has been removed.")
}

pub fn State.stations_in(self, district: Str) -> List<(Text, Station)> {
  claim every (id, station) in result {
    @stations.row(id) == station
      and unicode.name_key(station.district) == unicode.name_key(district)
  }

  claim every id: Text {
    if @stations.row(id) is some(station)
        and unicode.name_key(station.district) == unicode.name_key(district) {
      result.has((id, station))
    }
  }

  claim result.all_distinct(((id, _)) => id)

  @stations.all_with_key(it => it.district, unicode.name_key(district)).to_list()
}

pub fn State.stations_of(self, kind: Str) -> List<(Text, Station)> {
  claim every (id, station) in result {
    @stations.row(id) == station and unicode.name_key(station.kind) == unicode.name_key(kind)
  }

  claim every id: Text {
    if @stations.row(id) is some(station)
        and unicode.name_key(station.kind) == unicode.name_key(kind) {
      result.has((id, station))
    }
  }

  @stations.all_with_key(it => it.kind, unicode.name_key(kind)).to_list()
}

pub fn State.team_ids_in(self, district: Str) -> List<Text> {
  @teams.all_with_key(it => it.district, unicode.name_key(district)).keys()
}

pub fn State.member_ids(self, team_id: Str) -> List<Text> {
  @memberships.all_with_key(it => it.team, team_id).keys()
}

pub const database = saved_state.Database<State>.new()

// Users sign in with an email address that they've shown is theirs. Their session is in a cookie.
pub const store_options: saved_state.Options = saved_state.Options {
  members: members.Options {
    token_transport: :cookie,
    names: :confirmed_emails,
    // This lets a coordinator who leaves be removed by another.
    top_role: Role.coordinator.rank(),
  },
}

pub State is saved_state.Stored {
  keeps_members = true
  keeps_jobs = true
  staff_role = Role.coordinator.rank()

  // This runs after every change, whichever mutation or sign-up made it. If a rule is broken,
  // nothing is saved. Every rule but the first ends with a `proved require`, which has the prover
  // show that no mutation breaks it.
  fn rules(before: State, after: State, edit tx: saved_state.Tx) {
    change = Change(before, after, tx)

    authority.only_a_coordinator_names_others(before, after, edit tx)
    authority.only_a_coordinator_changes_the_plan(change, edit tx)
    authority.only_a_team_or_a_coordinator_speaks_for_it(before, after, change, edit tx)

    placement.two_teams_never_claim_one_station(before, after, edit tx)
    placement.a_team_stops_within_its_district(before, after, edit tx)
    placement.a_team_reports_refusals_within_its_district(before, after, edit tx)
    placement.a_station_in_use_stays_listed(before, after, edit tx)

    safety.a_new_team_starts_on_duty(before, after, edit tx)
    safety.only_word_ends_a_silence(before, after, change, edit tx)
    safety.only_a_sign_off_ends_duty(before, after, change, edit tx)
    safety.only_word_changes_last_heard(before, after, change, edit tx)
    safety.a_place_to_look_is_left(before, after, change, edit tx)
    safety.a_lead_is_the_latest_news(before, after, change, edit tx)
    safety.a_silent_team_is_never_lost(before, after, change, edit tx)
    safety.setting_out_is_never_forgotten(before, after, change, edit tx)

    visits.a_completed_visit_needs_a_check_in(before, after, edit tx)
    visits.a_check_in_gives_one_report_at_most(before, after, edit tx)
    visits.a_check_in_starts_now(before, after, edit tx)
    visits.an_observer_has_a_limit_on_reports(before, after, edit tx)
    visits.a_report_can_only_be_withdrawn(before, after, edit tx)

    // Stet only leaves those proofs to the mutations if this function has such a line too.
    proved require true
  }

  // These are true of all the rows. They're checked after every change, and on the rows that a new
  // release starts with.
  fn invariants(before: State, after: State, edit checks: saved_state.Checks) {
    checks.guard_rule("a kind has one spelling", spelling.new_kinds_agree(before, after))
    checks.guard_rule("a district has one spelling", spelling.new_districts_agree(before, after))
    checks.guard_rule(
      "a team's whereabouts are in its district",
      placement.teams_stay_in_place(before, after),
    )
  }
}
