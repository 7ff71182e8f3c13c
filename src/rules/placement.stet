// Which stations a team may hold or report on.
import server/private_rows
import server/saved_state { Tx }
import ../position { Stop }
import ../report
import ../state { State }
import ./visits { all_new_reports }

pub fn two_teams_never_claim_one_station(before: State, after: State, edit tx: Tx) {
  holds = after.positions.all_new_values(
    before.positions,
    stored => stored.read(private_rows.read_as(stored.owner))?.next?.station_id,
    claimed => claimed is not some(id) or position.claims_on(after.positions, id) <= 1,
  )
  kept = tx.keeps_rule("two teams never claim the same station", holds)
  proved require kept
}

pub fn a_team_stops_within_its_district(before: State, after: State, edit tx: Tx) {
  holds = after.positions.all_changes(before.positions, (team_id, old_row, new_row) => {
    reader = private_rows.read_as(team_id)
    moved = new_row?.read(reader) else return true
    may_stop(after, team_id, old_row?.read(reader)?.at, moved.at)
      and may_stop(after, team_id, old_row?.read(reader)?.next, moved.next)
  })

  kept = tx.keeps_rule("a team only claims or checks in within its district", holds)
  proved require kept
}

// A completed visit follows a check-in, so the rule above covers those.
pub fn a_team_reports_refusals_within_its_district(before: State, after: State, edit tx: Tx) {
  holds = all_new_reports(before, after, (team_id, made) => {
    made.outcome is :completed(_) or is_in_district(after, team_id, made.station_id)
  })

  kept = tx.keeps_rule("a team only reports a refusal within its district", holds)
  proved require kept
}

pub fn a_station_in_use_stays_listed(before: State, after: State, edit tx: Tx) {
  holds = after.stations.all_changes(before.stations, (id, _, station) => {
    station is not none
      or not (report.mentions(after.reports, id) or position.is_taken(after.positions, id))
  })

  kept = tx.keeps_rule("a station that's in use isn't removed", holds)
  proved require kept
}

fn is_in_district(db: State, team_id: Str, station_id: Str) -> Bool {
  (some(team), some(station)) =
    (db.teams.get(team_id), db.stations.get(station_id)) else return false
  station.district == team.district
}

// Whether a team's claim or check-in is one that it already had, or is in its district.
fn may_stop(db: State, team_id: Str, was: Stop?, now: Stop?) -> Bool {
  now is not some(stop) or was == stop or is_in_district(db, team_id, stop.station_id)
}

// This is one of the invariants. It can be broken by a team that moves, or by sending a team or a
// station to another district.
pub fn teams_stay_in_place(before: State, after: State) -> Bool {
  no_station_moved = after.stations.all_changes(before.stations, (_, was, now) => {
    was is none or was?.district == now?.district
  })

  after.positions.all_changes(before.positions, (id, _, _) => is_in_place(after, id))
    and after.teams.all_changes(before.teams, (id, _, _) => is_in_place(after, id))
    and (no_station_moved or after.teams.all().keys().all(id => is_in_place(after, id)))
}

// A team without a position would stop the whole board from being drawn, so that's ruled out too.
fn is_in_place(db: State, team_id: Str) -> Bool {
  stored = db.positions.get(team_id) else return not db.teams.has(team_id)
  saved = stored.read(private_rows.read_as(team_id)) else return false
  db.teams.has(team_id)
    and may_stop(db, team_id, none, saved.at)
    and may_stop(db, team_id, none, saved.next)
}
