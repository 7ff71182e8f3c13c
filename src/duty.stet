// The buttons that say that a team is well, or put it on or off duty.
part of watch

// A team says that all is well, or a coordinator records that they've spoken to it.
export mutation all_well(edit db: State, edit tx: Tx, team_id: Text) {
  pass = access.to_write(db, tx, team_id)
  moves.save(edit db, tx, pass, pass.position(db).heard(tx.now))
}

export mutation start_duty(edit db: State, edit tx: Tx, team_id: Text) {
  pass = access.to_write(db, tx, team_id)
  moves.save(edit db, tx, pass, pass.position(db).on_duty(tx.now))
}

// For the morning of the vote, so that a team that never sets out is noticed.
export mutation start_all(_: Staff, edit db: State, edit tx: Tx) {
  for team_id in db.teams.all().keys() {
    invariant every id: Text {
      position.claim_by(db.positions, id) == position.claim_by(old db.positions, id)
    }

    invariant every id: Text {
      if position.of_team(old db.positions, id)?.quiet_since is not none {
        db.positions.row(id) == old db.positions.row(id)
      }
    }

    pass = access.to_write(db, tx, team_id)
    current = pass.position(db)
    if current.quiet_since is none { moves.save(edit db, tx, pass, current.on_duty(tx.now)) }
  }
}

// This gives up the team's claim, if it has one. `giving_up` is the claim that the screen showed.
export mutation sign_off(edit db: State, edit tx: Tx, team_id: Text, giving_up: Text? = none) {
  pass = access.to_write(db, tx, team_id)
  standing_down.check_allowed(db, tx, pass)
  current = pass.position(db)
  moves.check_not_at_station(db, current)
  moves.check_claim_was_shown(db, current, giving_up)
  go_off_duty(edit db, tx, pass)
}

fn go_off_duty(edit db: State, tx: Tx, pass: TeamPass) {
  (current, had_set_out) = (pass.position(db), standing_down.has_set_out(db, pass))
  off_duty = Position { ..current, quiet_since: none, next: none, lead: none, had_set_out }
  moves.save(edit db, tx, pass, off_duty, signs_off: true)
}
