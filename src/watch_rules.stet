// How a change may affect the watch on a team. The store's rules and a mutation's claims use this,
// and the mutations' code doesn't, so that one slip can't change both.
import server/private_rows
import ./position { Position, Stop }
import ./state { State }

// `observed_team` is the team that the change's maker is an observer on, so it's none for a
// coordinator.
pub data Change { now: Moment, observed_team: Text?, edits_plan: Bool, edits_reports: Bool }

fn Change.only_moves(self) -> Bool { not (@edits_plan or @edits_reports) }

// What a change did to one team's whereabouts.
pub data Move { team_id: Text, was: Position, moved: Position, change: Change }

pub fn all_moves(before: State, after: State, change: Change, holds: fn(Move) -> Bool) -> Bool {
  after.positions.all_changes(before.positions, (team_id, old_row, new_row) => {
    reader = private_rows.read_as(team_id)
    (some(was), some(moved)) = (old_row?.read(reader), new_row?.read(reader)) else return true
    holds(Move { team_id, was, moved, change })
  })
}

fn Move.is_word(self) -> Bool { @change.observed_team == @team_id or @is_reached() }

// "We reached them" sets the times and drops the lead, and does nothing else.
fn Move.is_reached(self) -> Bool {
  quiet_since = @was.quiet_since.map(_ => @change.now)
  @change.only_moves()
    and @moved == Position { ..@was, quiet_since, last_heard: @change.now, lead: none }
}

// A sign-off is made away from any station, and doesn't come with any other change.
fn Move.is_sign_off(self) -> Bool {
  @change.only_moves() and @was.at is none and @moved.quiet_since is none
}

// Without word, a team that stays on duty keeps its time, and one that goes on duty starts from
// now.
pub fn Move.keeps_silence(self) -> Bool {
  since = @moved.quiet_since else return true
  since == (@was.quiet_since else @change.now) or (@is_word() and since == @change.now)
}

pub fn Move.keeps_duty(self) -> Bool {
  @was.quiet_since is none or @moved.quiet_since is not none or @is_sign_off()
}

pub fn Move.keeps_last_heard(self) -> Bool {
  @moved.last_heard == @was.last_heard or (@is_word() and @moved.last_heard == @change.now)
}

// Tidying up after a team never leaves a search with nowhere to start.
pub fn Move.keeps_a_place(self) -> Bool {
  is_tidying = not (@is_word() or @is_sign_off() or @change.edits_reports)
  not (is_tidying and has_place(@was)) or has_place(@moved)
}

fn has_place(saved: Position) -> Bool {
  saved.at is not none or saved.next is not none or saved.lead is not none
}

// A lead is the last stop that was tidied away, and lasts until there's newer news of the team.
pub fn Move.has_right_lead(self) -> Bool {
  has_new_stop = is_new(@was.at, @moved.at) or is_new(@was.next, @moved.next)
  if @is_word() or @is_sign_off() or has_new_stop { return @moved.lead is none }
  if @change.edits_reports { return @moved.lead is none or @moved.lead == @was.lead }
  if @was.at is some(stop) and @moved.at is none { return @leads_to(stop, had_arrived: true) }
  if @was.next is some(stop) and @moved.next is none { return @leads_to(stop, had_arrived: false) }
  @moved.lead == @was.lead
}

fn is_new(was: Stop?, now: Stop?) -> Bool { now is not none and now != was }

fn Move.leads_to(self, stop: Stop, had_arrived: Bool) -> Bool {
  @moved.lead is some(lead)
    and lead.station_id == stop.station_id
    and lead.had_arrived == had_arrived
}

// This also covers a team that's signed off or removed.
pub fn silent_teams_stay(before: State, after: State, change: Change) -> Bool {
  after.positions.all_changes(before.positions, (team_id, old_row, new_row) => {
    reader = private_rows.read_as(team_id)
    was = old_row?.read(reader) else return true
    if not (is_silent(before, was, change.now) and has_set_out(before, team_id, was)) {
      return true
    }

    moved = new_row?.read(reader) else return false
    moved.quiet_since == was.quiet_since or Move { team_id, was, moved, change }.is_word()
  })
}

// Otherwise a team could be made to look as if it had never left, and then be lost.
pub fn Move.remembers_setting_out(self, before: State, after: State) -> Bool {
  not has_set_out(before, @team_id, @was) or has_set_out(after, @team_id, @moved)
}

pub fn is_silent(db: State, saved: Position, now: Moment) -> Bool {
  since = saved.quiet_since else return false
  limit = 1m * db.mission.silence_minutes
  now - since > limit or since - now > limit
}

pub fn has_set_out(db: State, team_id: Str, saved: Position) -> Bool {
  saved.had_set_out
    or saved.last_heard is not none
    or has_place(saved)
    or db.reports.count_under(team_id) > 0
}
