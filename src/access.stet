// Who may see and do what. Exports that take `Staff` are for coordinators. The rest get a team's
// rows from here, and don't test the user themselves.
import calls
import server/backend { Staff, Tx, User }
import server/private_rows { Reader }
import ./position { Position }
import ./report { Report }
import ./roles
import ./state { State }
import ./team { Team }

// These two say who may see what, for the claims on the queries that aren't just for coordinators.
pub spec fn is_on_mission(db: State, user: User) -> Bool {
  user.role >= roles.Role.coordinator.rank() or db.memberships.row(user.id) is not none
}

pub spec fn may_see(db: State, user: User, team_id: Str) -> Bool {
  user.role >= roles.Role.coordinator.rank() or db.memberships.row(user.id) == team_id
}

// Anyone can join, so having an account isn't enough to see anything of the mission.
pub fn check_on_mission(db: State, user: User) {
  if not (roles.is_coordinator(user.role) or db.memberships.has(user.id)) {
    fail calls.forbidden("The coordinator hasn't put you on a team yet.")
  }
}

// The right to see one team's whereabouts and report for it. Only this module can make one.
pub check TeamPass {
  pub readonly team_id: Text,
  pub readonly team: Team,
  pub readonly speaks_for_team: Bool,  // A coordinator never does, even if they're on it.
  reader: Reader,
}

pub fn to_read(db: State, user: User, team_id: Str) -> TeamPass {
  admit(db, user.id, user.role, team_id)
}

pub fn to_write(db: State, tx: Tx, team_id: Str) -> TeamPass {
  admit(db, tx.user_id, tx.role, team_id)
}

pub fn every_team(db: State, staff: Staff) -> List<TeamPass> {
  claim if succeeds {
    result.map(pass => pass.team_id) == db.teams.entries().map(((id, _)) => id)
  }

  db.teams.all().keys().map(team_id => admit(db, staff.id, staff.role, team_id))
}

// An outsider gets the same refusal whether or not the team exists.
fn admit(db: State, user_id: Str, rank: Int, team_id: Str) -> TeamPass {
  claim succeeds
    == (db.teams.row(team_id) is not none
      and (rank >= roles.Role.coordinator.rank() or db.memberships.row(user_id) == team_id))
  claim if succeeds { result.reader.owner == team_id and result.team_id == team_id }
  claim if succeeds {
    db.teams.row(team_id) == result.team
      and result.speaks_for_team
        == (db.memberships.row(user_id) == team_id and rank < roles.Role.coordinator.rank())
  }

  is_coordinator = roles.is_coordinator(rank)
  if not (is_coordinator or db.memberships.get(user_id) == team_id) {
    fail calls.forbidden("You aren't on that team, so you can't see it or report for it.")
  }

  TeamPass {
    team_id,
    team: db.team(team_id),
    speaks_for_team: not is_coordinator,
    reader: private_rows.read_as(team_id),
  }
}

pub fn TeamPass.position(self, db: State) -> Position {
  stored = db.positions.get(@team_id) else panic("every team is given a position")
  stored.read(@reader) else panic("a position belongs to its team")
}

pub fn TeamPass.report(self, db: State, number: Int) -> Report? {
  stored = try db.reports.get((@team_id, number))
  stored.read(@reader)
}

// The team's reports with their numbers, oldest first.
pub fn TeamPass.reports(self, db: State) -> List<(Int, Report)> {
  claim every (number, made) in result { report.under(db.reports, (@team_id, number)) == made }
  claim every number: Int {
    if report.under(db.reports, (@team_id, number)) is some(made) { result.has((number, made)) }
  }

  db.reports.all().under(@team_id).to_list().map(((key, stored)) => {
    (key.1, copy (stored.read(@reader) else panic("a report belongs to its team")))
  })
}

// The team's newest report that's wanted. The board asks this of every team, so it doesn't load
// them all.
pub fn TeamPass.last_report(self, db: State, is_wanted: fn(Report) -> Bool) -> Report? {
  for row in db.reports.all().under(@team_id).reversed() {
    stored = row.value()
    made = stored.read(@reader) else panic("a report belongs to its team")
    if is_wanted(made) { return made }
  }

  none
}

// A coordinator has no limit, so one member who uses it up can't stop the team's work.
pub fn check_room_for_report(tx: Tx, number: Int) {
  if number > report.max_per_team and not roles.is_coordinator(tx.role) {
    fail calls.invalid(
      "The team can't send any more reports. Phone this one in to the coordinator."
    )
  }
}

// A station outside the team's district is refused before anything about it is looked at, so a
// team can't probe for who is where.
pub fn TeamPass.check_in_district(self, db: State, station_id: Str) {
  station = db.station(station_id)
  if station.district != @team.district {
    fail calls.forbidden("That station isn't in {@team.district}, the team's district.")
  }
}
