// How a change may affect the watch on a team: its duty, its silence and where to start looking.
import server/private_rows
import server/saved_state { Tx }
import ../position { Position, Stop }
import ../state { State }
import ./change { Change }

pub fn a_new_team_starts_on_duty(before: State, after: State, edit tx: Tx) {
  holds = after.positions.all_changes(before.positions, (team_id, old_row, new_row) => {
    (none, some(added)) = (old_row, new_row) else return true
    added.read(private_rows.read_as(team_id))?.quiet_since == tx.now
  })

  kept = tx.keeps_rule("a new team starts on duty", holds)
  proved require kept
}

// Without word, a team that stays on duty keeps its time, and one that goes on duty starts from
// now.
pub fn only_word_ends_a_silence(before: State, after: State, change: Change, edit tx: Tx) {
  holds = all_moves(before, after, change, it => {
    since = it.moved.quiet_since else return true
    since == (it.was.quiet_since else change.now) or (it.is_word() and since == change.now)
  })

  kept = tx.keeps_rule("only word from a team ends its silence", holds)
  proved require kept
}

pub fn only_a_sign_off_ends_duty(before: State, after: State, change: Change, edit tx: Tx) {
  holds = all_moves(before, after, change, it => {
    it.was.quiet_since is none or it.moved.quiet_since is not none or it.is_sign_off()
  })

  kept = tx.keeps_rule("only a sign-off takes a team off duty", holds)
  proved require kept
}

pub fn only_word_changes_last_heard(before: State, after: State, change: Change, edit tx: Tx) {
  holds = all_moves(before, after, change, it => {
    it.moved.last_heard == it.was.last_heard or (it.is_word() and it.moved.last_heard == change.now)
  })

  kept = tx.keeps_rule("only word changes when a team was last heard", holds)
  proved require kept
}

// Tidying up after a team never leaves a search with nowhere to start.
pub fn a_place_to_look_is_left(before: State, after: State, change: Change, edit tx: Tx) {
  holds = all_moves(before, after, change, it => {
    is_tidying = not (it.is_word() or it.is_sign_off() or change.edits_reports)
    not (is_tidying and has_place(it.was)) or has_place(it.moved)
  })

  kept = tx.keeps_rule("the office is left a place to start looking", holds)
  proved require kept
}

pub fn a_lead_is_the_latest_news(before: State, after: State, change: Change, edit tx: Tx) {
  holds = all_moves(before, after, change, it => it.has_right_lead())
  kept = tx.keeps_rule("a lead is the latest news of a team", holds)
  proved require kept
}

// This also covers a team that's signed off or removed.
pub fn a_silent_team_is_never_lost(before: State, after: State, change: Change, edit tx: Tx) {
  holds = after.positions.all_changes(before.positions, (team_id, old_row, new_row) => {
    reader = private_rows.read_as(team_id)
    was = old_row?.read(reader) else return true
    if not (is_silent(before, was, change.now) and has_set_out(before, team_id, was)) {
      return true
    }

    moved = new_row?.read(reader) else return false
    moved.quiet_since == was.quiet_since or Move { team_id, was, moved, change }.is_word()
  })

  kept = tx.keeps_rule("a silent team that has set out stays in the warning", holds)
  proved require kept
}

// Otherwise a team could be made to look as if it had never left, and then be lost.
pub fn setting_out_is_never_forgotten(before: State, after: State, change: Change, edit tx: Tx) {
  holds = all_moves(before, after, change, it => {
    not has_set_out(before, it.team_id, it.was) or has_set_out(after, it.team_id, it.moved)
  })

  kept = tx.keeps_rule("it's never forgotten that a team has set out", holds)
  proved require kept
}

// ## The terms that those rules use

// What a change did to one team's whereabouts.
data Move { team_id: Text, was: Position, moved: Position, change: Change }

fn all_moves(before: State, after: State, change: Change, holds: fn(Move) -> Bool) -> Bool {
  after.positions.all_changes(before.positions, (team_id, old_row, new_row) => {
    reader = private_rows.read_as(team_id)
    (some(was), some(moved)) = (old_row?.read(reader), new_row?.read(reader)) else return true
    holds(Move { team_id, was, moved, change })
  })
}

fn Move.is_word(self) -> Bool { @change.observed_team == @team_id or @is_reached() }

// "We reached them" sets the times and drops the lead, and does nothing else.
fn Move.is_reached(self) -> Bool {
  quiet_since = @was.quiet_since.map(_ => @change.now)
  @change.only_moves()
    and @moved == Position { ..@was, quiet_since, last_heard: @change.now, lead: none }
}

// A sign-off is made away from any station, and doesn't come with any other change.
fn Move.is_sign_off(self) -> Bool {
  @change.only_moves() and @was.at is none and @moved.quiet_since is none
}

fn has_place(saved: Position) -> Bool {
  saved.at is not none or saved.next is not none or saved.lead is not none
}

// A lead is the last stop that was tidied away, and lasts until there's newer news of the team.
fn Move.has_right_lead(self) -> Bool {
  has_new_stop = is_new(@was.at, @moved.at) or is_new(@was.next, @moved.next)
  if @is_word() or @is_sign_off() or has_new_stop { return @moved.lead is none }
  if @change.edits_reports { return @moved.lead is none or @moved.lead == @was.lead }
  if @was.at is some(stop) and @moved.at is none { return @leads_to(stop, had_arrived: true) }
  if @was.next is some(stop) and @moved.next is none { return @leads_to(stop, had_arrived: false) }
  @moved.lead == @was.lead
}

fn is_new(was: Stop?, now: Stop?) -> Bool { now is not none and now != was }

fn Move.leads_to(self, stop: Stop, had_arrived: Bool) -> Bool {
  @moved.lead is some(lead)
    and lead.station_id == stop.station_id
    and lead.had_arrived == had_arrived
}

// The claims on "Sign all off" use these two as well.
pub fn is_silent(db: State, saved: Position, now: Moment) -> Bool {
  since = saved.quiet_since else return false
  limit = 1m * db.mission.silence_minutes
  now - since > limit or since - now > limit
}

pub fn has_set_out(db: State, team_id: Str, saved: Position) -> Bool {
  saved.had_set_out
    or saved.last_heard is not none
    or has_place(saved)
    or db.reports.count_under(team_id) > 0
}
