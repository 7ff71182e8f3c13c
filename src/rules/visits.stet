// How a check-in becomes a report, and what may become of a report afterward.
import server/private_rows
import server/saved_state { Tx }
import ../position { Stop }
import ../report { Report }
import ../roles
import ../state { State }

pub fn a_completed_visit_needs_a_check_in(before: State, after: State, edit tx: Tx) {
  holds = all_new_reports(before, after, (team_id, made) => {
    :completed(since) = made.outcome else return true
    check_in_of(before, team_id) == Stop { station_id: made.station_id, since }
  })

  kept = tx.keeps_rule("a completed visit needs a check-in there", holds)
  proved require kept
}

pub fn a_check_in_gives_one_report_at_most(before: State, after: State, edit tx: Tx) {
  // The next number is the same for the whole change, so a change adds at most one for a team.
  one_at_a_time = after.reports.all_changes(before.reports, (key, old_row, _) => {
    old_row is not none or key.1 == before.reports.count_under(key.0) + 1
  })

  ends_check_in = all_new_reports(before, after, (team_id, made) => {
    check_in_of(after, team_id)?.station_id != made.station_id
  })

  kept = tx.keeps_rule("one check-in gives one report at most", one_at_a_time and ends_check_in)
  proved require kept
}

// So one that has ended can't be put back, to be reported again.
pub fn a_check_in_starts_now(before: State, after: State, edit tx: Tx) {
  holds = after.positions.all_new_values(
    before.positions,
    stored => stored.read(private_rows.read_as(stored.owner))?.at,
    at => at is not some(stop) or stop.since == tx.now,
  )
  kept = tx.keeps_rule("a check-in starts now", holds)
  proved require kept
}

// Reports are the only rows that an observer can keep adding, and each takes the next number.
pub fn an_observer_has_a_limit_on_reports(before: State, after: State, edit tx: Tx) {
  within_limit = after.reports.all_changes(before.reports, (key, old_row, _) => {
    old_row is not none or key.1 <= report.max_per_team
  })

  holds = roles.is_coordinator(tx.role) or within_limit
  kept = tx.keeps_rule("an observer can't add reports without end", holds)
  proved require kept
}

pub fn a_report_can_only_be_withdrawn(before: State, after: State, edit tx: Tx) {
  holds = after.reports.all_changes(before.reports, (key, old_row, new_row) => {
    if old_row is none { return true }
    reader = private_rows.read_as(key.0)
    (some(was), some(now)) = (old_row?.read(reader), new_row?.read(reader)) else return false
    was.withdrawn_by is none and now == Report { ..was, withdrawn_by: tx.user_id }
  })

  kept = tx.keeps_rule("a report can only be withdrawn", holds)
  proved require kept
}

// `holds` is given each new report, after the id of its team.
pub fn all_new_reports(before: State, after: State, holds: fn(Str, Report) -> Bool) -> Bool {
  after.reports.all_changes(before.reports, (key, old_row, new_row) => {
    (none, some(added)) = (old_row, new_row) else return true
    made = added.read(private_rows.read_as(key.0)) else return false
    holds(key.0, made)
  })
}

fn check_in_of(db: State, team_id: Str) -> Stop? {
  stored = try db.positions.get(team_id)
  stored.read(private_rows.read_as(team_id))?.at
}
