// What a team tells the board as it moves about. A coordinator can do the same for a team that has
// phoned in. Each call names the station that it's about, so one from a screen that's out of date
// is refused, and isn't applied to wherever the team is now.
import calls
import server/backend { Tx }
import server/private_rows { Private }
import ./access { TeamPass }
import ./position { Lead, Position, Stop }
import ./state { State }

// `replacing` is the claim that the screen showed.
export mutation claim_next(
  edit db: State,
  edit tx: Tx,
  team_id: Text,
  station_id: Text,
  replacing: Text? = none,
) {
  pass = access.to_write(db, tx, team_id)
  pass.check_in_district(db, station_id)
  current = pass.position(db)
  if current.has_claimed(station_id) { return save(edit db, tx, pass, current) }
  if current.is_at(station_id) { fail calls.invalid("The team is already at that station.") }
  check_claim_was_shown(db, current, replacing)
  if position.is_taken(db.positions, station_id) {
    fail calls.invalid("Another team has just taken that station. Choose a different one.")
  }

  next = Stop { station_id, since: tx.now }
  save(edit db, tx, pass, Position { ..current.on_duty(tx.now), next, lead: none })
}

export mutation release(edit db: State, edit tx: Tx, team_id: Text, station_id: Text) {
  pass = access.to_write(db, tx, team_id)
  current = pass.position(db)
  if not current.has_claimed(station_id) { return save(edit db, tx, pass, current) }
  save(edit db, tx, pass, without_claim(db, current))
}

// Another team's claim doesn't stop this, since the board has to show where people really are.
export mutation check_in(edit db: State, edit tx: Tx, team_id: Text, station_id: Text) {
  pass = access.to_write(db, tx, team_id)
  pass.check_in_district(db, station_id)
  current = pass.position(db)
  if current.is_at(station_id) { return save(edit db, tx, pass, current) }
  check_not_at_station(db, current)
  at = Stop { station_id, since: tx.now }
  save(edit db, tx, pass, Position {
    ..current.on_duty(tx.now).releasing(station_id),
    at,
    lead: none,
  })
}

// For a check-in at the wrong station. It leaves no report.
export mutation undo_check_in(edit db: State, edit tx: Tx, team_id: Text, station_id: Text) {
  pass = access.to_write(db, tx, team_id)
  current = pass.position(db)
  _ = arrival(current, station_id)
  lead = lead_to(db, station_id, had_arrived: true)
  save(edit db, tx, pass, Position { ..current, at: none, lead })
}

// For a team that a coordinator is moving or removing. Its claim can't go with it.
pub fn leave_district(edit db: State, tx: Tx, pass: TeamPass) {
  current = pass.position(db)
  check_not_at_station(db, current)
  save(edit db, tx, pass, without_claim(db, current))
}

// This leaves a lead, which `save` drops if the change turns out to be word from the team.
fn without_claim(db: State, current: Position) -> Position {
  claimed = current.next else return current
  Position { ..current, next: none, lead: lead_to(db, claimed.station_id, had_arrived: false) }
}

fn lead_to(db: State, station_id: Str, had_arrived: Bool) -> Lead {
  Lead { station_id, name: db.station(station_id).name, had_arrived }
}

// Keeps anyone from dropping a claim that was made after their screen was drawn.
pub fn check_claim_was_shown(db: State, current: Position, shown_id: Text?) {
  if current.next is some(claimed) and claimed.station_id != shown_id {
    fail calls.invalid("The team has just claimed {db.station(claimed.station_id).name}.")
  }
}

pub fn check_not_at_station(db: State, current: Position) {
  if current.at is some(stop) {
    fail calls.invalid("The team is still at {db.station(stop.station_id).name}. Check out first.")
  }
}

// Returns when the team checked in at this station, and refuses if it isn't there.
pub fn arrival(current: Position, station_id: Str) -> Moment {
  if current.at is some(stop) and stop.station_id == station_id { return stop.since }
  fail calls.invalid("The team isn't checked in there. A teammate may have checked out already.")
}

// Only what a team's own observers do counts as word from them. Otherwise a coordinator who tidied
// up after a silent team would hide its silence.
pub fn save(edit db: State, tx: Tx, pass: TeamPass, moved: Position, signs_off: Bool = false) {
  // The store's rules can't tell "Sign off" from another button that saves the same by mistake.
  proved require if moved.quiet_since is none and not signs_off {
    position.of_team(db.positions, pass.team_id)?.quiet_since is none
  }

  claim position.of_team(db.positions, pass.team_id)
    == if pass.speaks_for_team {
      Position {
        ..moved,
        last_heard: tx.now,
        quiet_since: moved.quiet_since.map(_ => tx.now),
        lead: none,
      }
    } else {
      moved
    }

  saved = if pass.speaks_for_team { moved.heard(tx.now) } else { moved }
  db.positions.put(pass.team_id, Private(pass.team_id, saved))
}
