// A team's claim and its check-in are always in its own district. The store's rules and invariants
// use this, and the mutations don't, so that one slip can't change both.
import server/private_rows
import ./position { Stop }
import ./state { State }

pub fn is_in_district(db: State, team_id: Str, station_id: Str) -> Bool {
  (some(team), some(station)) =
    (db.teams.get(team_id), db.stations.get(station_id)) else return false
  station.district == team.district
}

// Whether a team's claim or check-in is one that it already had, or is in its district.
pub fn may_stop(db: State, team_id: Str, was: Stop?, now: Stop?) -> Bool {
  now is not some(stop) or was == stop or is_in_district(db, team_id, stop.station_id)
}

// This can be broken by a team that moves, or by sending a team or a station to another district.
pub fn teams_stay_in_place(before: State, after: State) -> Bool {
  no_station_moved = after.stations.all_changes(before.stations, (_, was, now) => {
    was is none or was?.district == now?.district
  })

  after.positions.all_changes(before.positions, (id, _, _) => is_in_place(after, id))
    and after.teams.all_changes(before.teams, (id, _, _) => is_in_place(after, id))
    and (no_station_moved or after.teams.all().keys().all(id => is_in_place(after, id)))
}

// A team without a position would stop the whole board from being drawn, so that's ruled out too.
fn is_in_place(db: State, team_id: Str) -> Bool {
  stored = db.positions.get(team_id) else return not db.teams.has(team_id)
  saved = stored.read(private_rows.read_as(team_id)) else return false
  db.teams.has(team_id)
    and may_stop(db, team_id, none, saved.at)
    and may_stop(db, team_id, none, saved.next)
}
