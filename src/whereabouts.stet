// Where a team is, as it's shown to that team and to coordinators.
import ./access { TeamPass }
import ./position { Stop }
import ./state { State }
import ./stations { Details }

pub data ShownStop { station_id: Text, station: Details, since: Moment }

// `due` is when the team has to be in touch by, and is none while it's off duty.
// `last_reported` names the last station that it reported reaching.
pub data Whereabouts {
  due: Moment?,
  last_heard: Moment?,
  at: ShownStop?,
  next: ShownStop?,
  last_reported: Text?,
}

pub fn Whereabouts.new(db: State, pass: TeamPass) -> Whereabouts {
  current = pass.position(db)
  latest =
    pass.last_report(db, it => it.withdrawn_by is none and it.outcome != :refused(:out_of_reach))
  Whereabouts {
    due: current.quiet_since.map(since => since + db.mission.silence_limit()),
    last_heard: current.last_heard,
    at: current.at.map(stop => shown(db, stop)),
    next: current.next.map(stop => shown(db, stop)),
    last_reported: latest.map(it => db.station(it.station_id).name),
  }
}

fn shown(db: State, stop: Stop) -> ShownStop {
  Stop { station_id, since } = stop
  ShownStop { station_id, station: Details(db.station(station_id)), since }
}
