// Who may stand a team down, which is to sign it off or remove it.
import calls
import server/backend { Tx }
import ./access { TeamPass }
import ./position { Position }
import ./state { State }

// Signing a silent team off or removing it would end the warning, though nobody had reached it.
pub fn must_be_reached(db: State, tx: Tx, pass: TeamPass) -> Bool {
  is_silent = pass.position(db).silence(db.mission.silence_limit(), tx.now) is not none
  is_silent and has_set_out(db, pass) and not pass.speaks_for_team
}

pub fn check_allowed(db: State, tx: Tx, pass: TeamPass) {
  if must_be_reached(db, tx, pass) {
    fail calls.invalid(
      "{pass.team.name} has been silent too long. Reach the team, and press “We reached them” first."
    )
  }
}

// Whether the team has ever been heard from, or has had a claim, a check-in or a report.
pub fn has_set_out(db: State, pass: TeamPass) -> Bool {
  Position { last_heard, at, next, lead, had_set_out, .. } = pass.position(db)
  has_place = at is not none or next is not none or lead is not none
  had_set_out or has_place or last_heard is not none or db.reports.count_under(pass.team_id) > 0
}
