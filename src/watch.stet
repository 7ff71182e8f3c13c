// Keeping watch over the teams: who is on duty, and who has been silent too long.
import extra/text_order
import server/backend { Now, Staff, Tx }
import ./access { TeamPass }
import ./moves
import ./position { Lead, Position }
import ./roles
import ./rules/safety
import ./state { State }
import ./teams
import ./whereabouts { Whereabouts }

// A team says that all is well, or a coordinator records that they've spoken to it.
export mutation all_well(edit db: State, edit tx: Tx, team_id: Text) {
  pass = access.to_write(db, tx, team_id)
  moves.save(edit db, tx, pass, pass.position(db).heard(tx.now))
}

export mutation start_duty(edit db: State, edit tx: Tx, team_id: Text) {
  pass = access.to_write(db, tx, team_id)
  moves.save(edit db, tx, pass, pass.position(db).on_duty(tx.now))
}

// For the morning of the vote, so that a team that never sets out is noticed.
export mutation start_all(_: Staff, edit db: State, edit tx: Tx) {
  for team_id in db.teams.all().keys() {
    invariant every id: Text {
      position.claim_by(db.positions, id) == position.claim_by(old db.positions, id)
    }

    invariant every id: Text {
      if position.of_team(old db.positions, id)?.quiet_since is not none {
        db.positions.row(id) == old db.positions.row(id)
      }
    }

    pass = access.to_write(db, tx, team_id)
    current = pass.position(db)
    if current.quiet_since is none { moves.save(edit db, tx, pass, current.on_duty(tx.now)) }
  }
}

// This gives up the team's claim, if it has one. `giving_up` is the claim that the screen showed.
export mutation sign_off(edit db: State, edit tx: Tx, team_id: Text, giving_up: Text? = none) {
  pass = access.to_write(db, tx, team_id)
  moves.check_may_stand_down(db, tx, pass)
  current = pass.position(db)
  moves.check_not_at_station(db, current)
  moves.check_claim_was_shown(db, current, giving_up)
  go_off_duty(edit db, tx, pass)
}

// What one press of "Sign all off" did. The names are in alphabetical order.
pub data SignOffs { count: Int, still_on_duty: List<Text> }

// For the end of the day. A team that "Sign off" would refuse, since it's at a station or has to be
// reached first, is left as it is.
export mutation sign_all_off(_: Staff, edit db: State, edit tx: Tx) -> SignOffs {
  // `Staff` sees to this, but the claims below can't tell.
  require roles.is_coordinator(tx.role)

  // No check-in is ended, and nothing but the teams' whereabouts changes, so no report does.
  claim every id: Text {
    position.of_team(db.positions, id)?.at == position.of_team(old db.positions, id)?.at
  }

  claim identical(db, State { ..old db, positions: db.positions })
  claim if succeeds {
    every (id, _) in db.teams.entries() { has_ended_day(old db, db, id, tx.now) }
  }

  // The answer counts just those that went off duty, and names just those that are still on it.
  claim if succeeds {
    result.count
      == db.teams.entries().count(((id, _)) => is_on_duty(old db, id) and not is_on_duty(db, id))
  }

  claim if succeeds {
    is_permutation(
      result.still_on_duty,
      db.teams.entries().filter(((id, _)) => is_on_duty(db, id)).map(((_, team)) => team.name),
    )
  }

  var count = 0, still_on_duty = List<Text>()
  all = db.teams.all().to_list()
  for done, (team_id, team) in all {
    invariant identical(db, State { ..old db, positions: db.positions })
    invariant every id: Text {
      if all[..done].any(it => it.0 == id) {
        has_ended_day(old db, db, id, tx.now)
      } else {
        db.positions.row(id) == old db.positions.row(id)
      }
    }

    invariant every id: Text {
      position.claim_by(db.positions, id) is none
        or position.claim_by(db.positions, id) == position.claim_by(old db.positions, id)
    }

    invariant count == all[..done].count(((id, _)) => should_sign_off(old db, id, tx.now))
    invariant still_on_duty
      == all[..done]
        .filter(((id, _)) => is_on_duty(old db, id) and not should_sign_off(old db, id, tx.now))
        .map(it => it.1.name)

    pass = access.to_write(db, tx, team_id)
    current = pass.position(db)
    if current.quiet_since is none { continue }
    if current.at is not none or moves.must_be_reached(db, tx, pass) {
      still_on_duty.push(team.name)
    } else {
      go_off_duty(edit db, tx, pass)
      count += 1
    }
  }

  prove every (id, _) in all {
    is_on_duty(db, id) == (is_on_duty(old db, id) and not should_sign_off(old db, id, tx.now))
  }

  proof filter_same(
    all,
    ((id, _)) => is_on_duty(db, id),
    ((id, _)) => is_on_duty(old db, id) and not should_sign_off(old db, id, tx.now),
  )
  SignOffs { count, still_on_duty: still_on_duty.sorted_by(name => text_order.sort_key(name)) }
}

spec fn is_on_duty(db: State, team_id: Str) -> Bool {
  position.of_team(db.positions, team_id)?.quiet_since is not none
}

spec fn should_sign_off(db: State, team_id: Str, now: Moment) -> Bool {
  saved = position.of_team(db.positions, team_id) else return false
  may_be_missing = safety.is_silent(db, saved, now) and safety.has_set_out(db, team_id, saved)
  saved.quiet_since is not none and saved.at is none and not may_be_missing
}

// The team has gone off duty and given up its claim if it should, and otherwise hasn't been
// touched.
spec fn has_ended_day(before: State, after: State, team_id: Str, now: Moment) -> Bool {
  if not should_sign_off(before, team_id, now) {
    return after.positions.row(team_id) == before.positions.row(team_id)
  }

  position.of_team(after.positions, team_id) is some(saved)
    and saved.quiet_since is none
    and saved.next is none
    and saved.last_heard == position.of_team(before.positions, team_id)?.last_heard
}

fn go_off_duty(edit db: State, tx: Tx, pass: TeamPass) {
  (current, had_set_out) = (pass.position(db), moves.has_set_out(db, pass))
  off_duty = Position { ..current, quiet_since: none, next: none, lead: none, had_set_out }
  moves.save(edit db, tx, pass, off_duty, signs_off: true)
}

// A station that a team was at or heading to, until a coordinator ended that.
pub data ShownLead { name: Text, had_arrived: Bool }

fn ShownLead.new(db: State, lead: Lead) -> ShownLead {
  listed = db.stations.get(lead.station_id)
  ShownLead { name: listed?.name else lead.name, had_arrived: lead.had_arrived }
}

// `silent_minutes` is none unless the team has been silent too long.
pub data WatchedTeam {
  key id: Text,
  details: teams.Details,
  members: List<Text>,
  whereabouts: Whereabouts,
  lead: ShownLead?,
  silent_minutes: Int?,
}

// Every team, with those that have been silent longest first, and exact ties in alphabetical order.
export query board(staff: Staff, db: State, now: Now) -> List<WatchedTeam> {
  // Every team is listed once, and no silence or lead is left out or made up.
  claim if succeeds {
    every id: Text {
      result.any(team => team.id == id) == (db.teams.row(id) is not none)
    }
  }

  claim if succeeds { result.all_distinct(team => team.id) }
  claim if succeeds {
    every team in result { shows_silence(db, team, now) and shows_lead(db, team) }
  }

  // So a silent team can't be pushed down a long list by those that are fine, and two silent teams
  // don't change places as the minutes turn over.
  claim if succeeds {
    every below in 0..result.size {
      every above in 0..below { may_be_above(db, result[above], result[below], now) }
    }
  }

  passes = access.every_team(db, staff).sorted_by(pass => board_order(db, pass, now))
  passes.map(pass => watched(db, pass, now))
}

// Teams that aren't silent all tie, and so stay in the order that they were formed.
fn board_order(db: State, pass: TeamPass, now: Moment) -> (Int, Text) {
  silence = pass.position(db).silence(db.mission.silence_limit(), now) else return (0, "")
  (-silence.micros(), text_order.sort_key(pass.team.name))
}

// This is none for a team that's off duty. A saved time that's still to come counts as a silence of
// that length.
spec fn time_quiet(db: State, team_id: Str, now: Moment) -> Duration? {
  since = try position.of_team(db.positions, team_id)?.quiet_since
  if since <= now { now - since } else { since - now }
}

// A silent team is only ever below another that has been silent for longer, or for just as long and
// whose name doesn't come after its own.
spec fn may_be_above(db: State, above: WatchedTeam, below: WatchedTeam, now: Moment) -> Bool {
  if below.silent_minutes is none { return true }
  (some(first), some(second)) =
    (time_quiet(db, above.id, now), time_quiet(db, below.id, now)) else return false
  if first != second { return first > second }
  text_order.sort_key(above.details.name) <= text_order.sort_key(below.details.name)
}

// Whether a row of the board says just how long its team has been silent, if that's too long.
spec fn shows_silence(db: State, team: WatchedTeam, now: Moment) -> Bool {
  if position.of_team(db.positions, team.id) is none { return false }
  quiet = time_quiet(db, team.id, now) else return team.silent_minutes is none
  if quiet > 1m * db.mission.silence_minutes {
    team.silent_minutes is some(minutes) and minutes == quiet.ms() / 60_000
  } else {
    team.silent_minutes is none
  }
}

// A lead has its station's name, or the one that was saved with it if that's no longer listed.
spec fn shows_lead(db: State, team: WatchedTeam) -> Bool {
  saved = position.of_team(db.positions, team.id)?.lead else return team.lead is none
  shown = team.lead else return false
  shown.had_arrived == saved.had_arrived
    and shown.name == (db.stations.row(saved.station_id)?.name else saved.name)
}

fn watched(db: State, pass: TeamPass, now: Moment) -> WatchedTeam {
  claim if succeeds {
    result.id == pass.team_id and shows_silence(db, result, now) and shows_lead(db, result)
  }

  current = pass.position(db)
  silence = current.silence(db.mission.silence_limit(), now)
  WatchedTeam {
    id: pass.team_id,
    details: teams.Details(pass.team),
    members: teams.member_names(db, pass.team_id),
    whereabouts: Whereabouts(db, pass),
    lead: current.lead.map(lead => ShownLead(db, lead)),
    silent_minutes: silence.map(length => length.ms() / 60_000),
  }
}
