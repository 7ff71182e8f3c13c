// "Sign all off", and the proof that it signs off the right teams and says so.
part of watch

// What one press of "Sign all off" did. The names are in alphabetical order.
pub data SignOffs { count: Int, still_on_duty: List<Text> }

// For the end of the day. A team that "Sign off" would refuse, since it's at a station or has to be
// reached first, is left as it is.
export mutation sign_all_off(_: Staff, edit db: State, edit tx: Tx) -> SignOffs {
  // `Staff` sees to this, but the claims below can't tell.
  require roles.is_coordinator(tx.role)

  // No check-in is ended, and nothing but the teams' whereabouts changes, so no report does.
  claim every id: Text {
    position.of_team(db.positions, id)?.at == position.of_team(old db.positions, id)?.at
  }

  claim identical(db, State { ..old db, positions: db.positions })
  claim if succeeds {
    every (id, _) in db.teams.entries() { has_ended_day(old db, db, id, tx.now) }
  }

  // The answer counts just those that went off duty, and names just those that are still on it.
  claim if succeeds {
    result.count
      == db.teams.entries().count(((id, _)) => is_on_duty(old db, id) and not is_on_duty(db, id))
  }

  claim if succeeds {
    is_permutation(
      result.still_on_duty,
      db.teams.entries().filter(((id, _)) => is_on_duty(db, id)).map(((_, team)) => team.name),
    )
  }

  var count = 0, still_on_duty = List<Text>()
  all = db.teams.all().to_list()
  for done, (team_id, team) in all {
    invariant identical(db, State { ..old db, positions: db.positions })
    invariant every id: Text {
      if all[..done].any(it => it.0 == id) {
        has_ended_day(old db, db, id, tx.now)
      } else {
        db.positions.row(id) == old db.positions.row(id)
      }
    }

    invariant every id: Text {
      position.claim_by(db.positions, id) is none
        or position.claim_by(db.positions, id) == position.claim_by(old db.positions, id)
    }

    invariant count == all[..done].count(((id, _)) => should_sign_off(old db, id, tx.now))
    invariant still_on_duty
      == all[..done]
        .filter(((id, _)) => is_on_duty(old db, id) and not should_sign_off(old db, id, tx.now))
        .map(it => it.1.name)

    pass = access.to_write(db, tx, team_id)
    current = pass.position(db)
    if current.quiet_since is none { continue }
    if current.at is not none or standing_down.must_be_reached(db, tx, pass) {
      still_on_duty.push(team.name)
    } else {
      go_off_duty(edit db, tx, pass)
      count += 1
    }
  }

  prove every (id, _) in all {
    is_on_duty(db, id) == (is_on_duty(old db, id) and not should_sign_off(old db, id, tx.now))
  }

  proof filter_same(
    all,
    ((id, _)) => is_on_duty(db, id),
    ((id, _)) => is_on_duty(old db, id) and not should_sign_off(old db, id, tx.now),
  )
  SignOffs { count, still_on_duty: still_on_duty.sorted_by(name => text_order.sort_key(name)) }
}

spec fn is_on_duty(db: State, team_id: Str) -> Bool {
  position.of_team(db.positions, team_id)?.quiet_since is not none
}

spec fn should_sign_off(db: State, team_id: Str, now: Moment) -> Bool {
  saved = position.of_team(db.positions, team_id) else return false
  may_be_missing = safety.is_silent(db, saved, now) and safety.has_set_out(db, team_id, saved)
  saved.quiet_since is not none and saved.at is none and not may_be_missing
}

// The team has gone off duty and given up its claim if it should, and otherwise hasn't been
// touched.
spec fn has_ended_day(before: State, after: State, team_id: Str, now: Moment) -> Bool {
  if not should_sign_off(before, team_id, now) {
    return after.positions.row(team_id) == before.positions.row(team_id)
  }

  position.of_team(after.positions, team_id) is some(saved)
    and saved.quiet_since is none
    and saved.next is none
    and saved.last_heard == position.of_team(before.positions, team_id)?.last_heard
}
