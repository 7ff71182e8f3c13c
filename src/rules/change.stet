// What a change to the store is as a whole, for the rules that depend on that.
import server/saved_state { Tx }
import ../roles
import ../state { State }

// `observed_team` is the team that the change's maker is an observer on, so it's none for a
// coordinator.
pub data Change { now: Moment, observed_team: Text?, edits_plan: Bool, edits_reports: Bool }

pub fn Change.new(before: State, after: State, tx: Tx) -> Change {
  // A new table won't compile until it's listed here, so that it isn't left without rules.
  State { mission, stations, teams, memberships, reports, names: _, positions: _ } = after

  // The plan is all that coordinators set up.
  is_plan_unchanged = mission == before.mission
    and stations.all_changes(before.stations, (_, _, _) => false)
    and teams.all_changes(before.teams, (_, _, _) => false)
    and memberships.all_changes(before.memberships, (_, _, _) => false)

  own_team = before.memberships.get(tx.user_id)
  Change {
    now: tx.now,
    observed_team: if roles.is_coordinator(tx.role) { none } else { own_team },
    edits_plan: not is_plan_unchanged,
    edits_reports: not reports.all_changes(before.reports, (_, _, _) => false),
  }
}

pub fn Change.only_moves(self) -> Bool { not (@edits_plan or @edits_reports) }
