// How a change may affect the watch on a team. The store's rules use this, and the mutations don't,
// so that one slip can't change both.
import server/private_rows
import ./position { Position }
import ./state { State }

// `observed_team` is the team that the change's maker is an observer on, so it's none for a
// coordinator. `only_moves` says that the change leaves the plan and the reports alone.
pub data Change { now: Moment, observed_team: Text?, only_moves: Bool }

// What a change did to one team's whereabouts.
pub data Move { team_id: Text, was: Position, moved: Position, change: Change }

pub fn all_moves(before: State, after: State, change: Change, holds: fn(Move) -> Bool) -> Bool {
  after.positions.all_changes(before.positions, (team_id, old_row, new_row) => {
    reader = private_rows.read_as(team_id)
    (some(was), some(moved)) = (old_row?.read(reader), new_row?.read(reader)) else return true
    holds(Move { team_id, was, moved, change })
  })
}

fn Move.is_word(self) -> Bool { @change.observed_team == @team_id or @is_reached() }

// "We reached them" sets the times, and does nothing else.
fn Move.is_reached(self) -> Bool {
  quiet_since = @was.quiet_since.map(_ => @change.now)
  @change.only_moves and @moved == Position { ..@was, quiet_since, last_heard: @change.now }
}

// A sign-off is made away from any station, and does nothing else but give up the claim.
fn Move.is_sign_off(self) -> Bool {
  @change.only_moves and @was.at is none and @moved.quiet_since is none
}

// Without word, a team that stays on duty keeps its time, and one that goes on duty starts from
// now.
pub fn Move.keeps_silence(self) -> Bool {
  since = @moved.quiet_since else return true
  since == (@was.quiet_since else @change.now) or (@is_word() and since == @change.now)
}

pub fn Move.keeps_duty(self) -> Bool {
  @was.quiet_since is none or @moved.quiet_since is not none or @is_sign_off()
}

pub fn Move.keeps_last_heard(self) -> Bool {
  @moved.last_heard == @was.last_heard or (@is_word() and @moved.last_heard == @change.now)
}
