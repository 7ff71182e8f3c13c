// Who may change what.
import server/saved_state { Tx }
import ../roles
import ../state { State }
import ./change { Change }

pub fn only_a_coordinator_names_others(before: State, after: State, edit tx: Tx) {
  holds = roles.is_coordinator(tx.role)
    or after.names.all_changes(before.names, (user_id, _, _) => user_id == tx.user_id)
  tx.guard_rule("only a coordinator can set someone else's name", holds)
}

pub fn only_a_coordinator_changes_the_plan(change: Change, edit tx: Tx) {
  holds = roles.is_coordinator(tx.role) or not change.edits_plan
  kept = tx.keeps_rule("only a coordinator can change the plan", holds)
  proved require kept
}

pub fn only_a_team_or_a_coordinator_speaks_for_it(
  before: State,
  after: State,
  change: Change,
  edit tx: Tx,
) {
  own_team = change.observed_team
  holds = roles.is_coordinator(tx.role)
    or (after.positions.all_changes(before.positions, (team_id, _, _) => own_team == team_id)
      and after.reports.all_changes(before.reports, (key, _, _) => own_team == key.0))
  kept = tx.keeps_rule("only a team or a coordinator can speak for it", holds)
  proved require kept
}
