// The coordinator's list of every team: where it is, and whether it has been silent too long.
part of watch

// A station that a team was at or heading to, until a coordinator ended that.
pub data ShownLead { name: Text, had_arrived: Bool }

fn ShownLead.new(db: State, lead: Lead) -> ShownLead {
  listed = db.stations.get(lead.station_id)
  ShownLead { name: listed?.name else lead.name, had_arrived: lead.had_arrived }
}

// `silent_minutes` is none unless the team has been silent too long.
pub data WatchedTeam {
  key id: Text,
  details: teams.Details,
  members: List<Text>,
  whereabouts: Whereabouts,
  lead: ShownLead?,
  silent_minutes: Int?,
}

// Every team, with those that have been silent longest first, and exact ties in alphabetical order.
export query board(staff: Staff, db: State, now: Now) -> List<WatchedTeam> {
  // Every team is listed once, and no silence or lead is left out or made up.
  claim if succeeds {
    every id: Text {
      result.any(team => team.id == id) == (db.teams.row(id) is not none)
    }
  }

  claim if succeeds { result.all_distinct(team => team.id) }
  claim if succeeds {
    every team in result { shows_silence(db, team, now) and shows_lead(db, team) }
  }

  // So a silent team can't be pushed down a long list by those that are fine, and two silent teams
  // don't change places as the minutes turn over.
  claim if succeeds {
    every below in 0..result.size {
      every above in 0..below { may_be_above(db, result[above], result[below], now) }
    }
  }

  passes = access.every_team(db, staff).sorted_by(pass => board_order(db, pass, now))
  passes.map(pass => watched(db, pass, now))
}

// Teams that aren't silent all tie, and so stay in the order that they were formed.
fn board_order(db: State, pass: TeamPass, now: Moment) -> (Int, Text) {
  silence = pass.position(db).silence(db.mission.silence_limit(), now) else return (0, "")
  (-silence.micros(), text_order.sort_key(pass.team.name))
}

// This is none for a team that's off duty. A saved time that's still to come counts as a silence of
// that length.
spec fn time_quiet(db: State, team_id: Str, now: Moment) -> Duration? {
  since = try position.of_team(db.positions, team_id)?.quiet_since
  if since <= now { now - since } else { since - now }
}

// A silent team is only ever below another that has been silent for longer, or for just as long and
// whose name doesn't come after its own.
spec fn may_be_above(db: State, above: WatchedTeam, below: WatchedTeam, now: Moment) -> Bool {
  if below.silent_minutes is none { return true }
  (some(first), some(second)) =
    (time_quiet(db, above.id, now), time_quiet(db, below.id, now)) else return false
  if first != second { return first > second }
  text_order.sort_key(above.details.name) <= text_order.sort_key(below.details.name)
}

// Whether a row of the board says just how long its team has been silent, if that's too long.
spec fn shows_silence(db: State, team: WatchedTeam, now: Moment) -> Bool {
  if position.of_team(db.positions, team.id) is none { return false }
  quiet = time_quiet(db, team.id, now) else return team.silent_minutes is none
  if quiet > 1m * db.mission.silence_minutes {
    team.silent_minutes is some(minutes) and minutes == quiet.ms() / 60_000
  } else {
    team.silent_minutes is none
  }
}

// A lead has its station's name, or the one that was saved with it if that's no longer listed.
spec fn shows_lead(db: State, team: WatchedTeam) -> Bool {
  saved = position.of_team(db.positions, team.id)?.lead else return team.lead is none
  shown = team.lead else return false
  shown.had_arrived == saved.had_arrived
    and shown.name == (db.stations.row(saved.station_id)?.name else saved.name)
}

fn watched(db: State, pass: TeamPass, now: Moment) -> WatchedTeam {
  claim if succeeds {
    result.id == pass.team_id and shows_silence(db, result, now) and shows_lead(db, result)
  }

  current = pass.position(db)
  silence = current.silence(db.mission.silence_limit(), now)
  WatchedTeam {
    id: pass.team_id,
    details: teams.Details(pass.team),
    members: teams.member_names(db, pass.team_id),
    whereabouts: Whereabouts(db, pass),
    lead: current.lead.map(lead => ShownLead(db, lead)),
    silent_minutes: silence.map(length => length.ms() / 60_000),
  }
}
