// Which kinds are falling behind, and which teams a coordinator could move to them. This is only
// advice, so it changes nothing.
import unicode
import extra/text_order
import server/backend { Now, Staff }
import ../share/mix { Outlook }
import ./access { TeamPass }
import ./coverage
import ./labels
import ./position
import ./report
import ./state { State }
import ./steering
import ./steering_spec

const min_points_behind = 5
const max_districts = 3

pub data OpenDistrict { key name: Text, open_stations: Int, team_count: Int }
pub data MovableTeam { key id: Text, name: Text, district: Text }

// `districts` are those with the most open stations of this kind, and `teams` are in districts that
// have none.
pub data Need {
  key kind: Text,
  points_behind: Int,
  districts: List<OpenDistrict>,
  teams: List<MovableTeam>,
}

// The kinds are in the chart's order.
export query list(staff: Staff, db: State, now: Now) -> List<Need> {
  // The office is never advised to move a team that's off duty or silent, or that could do the same
  // good where it is.
  claim if succeeds {
    every need in result {
      every team in need.teams {
        can_be_asked(db, team, now) and not has_open(db, team.district, need.kind)
      }
    }
  }

  // Nor is it advised to send one where it would find nothing of that kind to do.
  claim if succeeds {
    every need in result {
      every district in need.districts { has_open(db, district.name, need.kind) }
    }
  }

  region = coverage.region_outlook(db)
  if region.observed_or_under_way() == 0 { return [] }
  in_touch = teams_in_touch(db, staff, now)
  districts = labels.districts(db)
  region.mix.kinds.filter_map(row => need_for(db, region, row.kind, districts, in_touch))
}

spec fn can_be_asked(db: State, team: MovableTeam, now: Moment) -> Bool {
  since = position.of_team(db.positions, team.id)?.quiet_since else return false
  db.teams.row(team.id)?.district == team.district
    and now - since <= 1m * db.mission.silence_minutes
}

spec fn has_open(db: State, district: Str, kind: Str) -> Bool {
  any id: Text {
    db.stations.row(id) is some(station)
      and station.district == district
      and unicode.name_key(station.kind) == unicode.name_key(kind)
      and steering_spec.is_open(db, id)
  }
}

fn need_for(
  db: State,
  region: Outlook,
  kind: Str,
  districts: [Text],
  in_touch: [MovableTeam],
) -> Need? {
  claim if result is some(need) {
    need.kind == kind
      and (every team in need.teams {
        in_touch.has(team) and not has_open(db, team.district, kind)
      })
      and every district in need.districts { has_open(db, district.name, kind) }
  }

  share_of_all = mix.percent(region.mix.tally(kind).stations, region.mix.total.stations)
  points_behind = share_of_all - region.expected_percent(kind)
  if points_behind < min_points_behind { return none }

  open = open_by_district(db, kind)
  teams = in_touch.filter(team => not open.has(team.district))
  if open.is_empty() or teams.is_empty() { return none }
  Need { kind, points_behind, districts: most_open(db, districts, open), teams }
}

// Counts a kind's open stations, in each district that has any.
fn open_by_district(db: State, kind: Str) -> Map<Text, Int> {
  claim every district: Text { result.has(district) == has_open(db, district, kind) }

  var counts = Map<Text, Int>()
  of_kind = db.stations_of(kind)
  for at, (id, station) in of_kind {
    invariant every district: Text {
      counts.has(district)
        == of_kind[..at].any(it => it.1.district == district and steering_spec.is_open(db, it.0))
    }

    is_open = steering.is_open(report.progress(db.reports, id), position.is_taken(db.positions, id))
    if is_open { counts.get_or_insert(station.district, 0) += 1 }
  }

  counts
}

// Ties keep the order of `districts`.
fn most_open(db: State, districts: [Text], open: Map<Text, Int>) -> List<OpenDistrict> {
  claim every district in result { open.has(district.name) }

  var ranked = districts.filter_map(name => OpenDistrict {
    name,
    open_stations: try open.get(name),
    team_count: db.team_ids_in(name).size,
  })

  ranked.sort_by(district => -district.open_stations)
  ranked.truncate(max_districts)
  ranked
}

// The teams that are on duty and aren't silent, in alphabetical order.
fn teams_in_touch(db: State, staff: Staff, now: Moment) -> List<MovableTeam> {
  claim if succeeds {
    every team in result { can_be_asked(db, team, now) }
  }

  access.every_team(db, staff)
    .filter(pass => is_in_touch(db, pass, now))
    .map(pass => MovableTeam {
      id: pass.team_id,
      name: pass.team.name,
      district: pass.team.district,
    })
    .sorted_by(team => text_order.sort_key(team.name))
}

fn is_in_touch(db: State, pass: TeamPass, now: Moment) -> Bool {
  current = pass.position(db)
  current.quiet_since is not none and current.silence(db.mission.silence_limit(), now) is none
}
