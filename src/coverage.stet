// What has been observed. Teams see the region's totals, and only coordinators see each district's.
import server/backend { Staff, User }
import ../share/mix { Mix, Place }
import ./access
import ./labels
import ./report
import ./state { State }
import ./station { Station }

// Coverage is counted from the list of stations and never from the reports, so each station counts
// once.
pub fn region_mix(db: State) -> Mix {
  claim result.total.stations == db.stations.entries().size
  claim result.total.observed
    == db.stations.entries().count(((id, _)) => report.progress(db.reports, id) is :observed)

  Mix(places(db, db.stations.all().to_list()))
}

fn places(db: State, stations: [(Text, Station)]) -> List<Place> {
  stations.map(((id, station)) => Place {
    kind: station.kind,
    progress: report.progress(db.reports, id),
  })
}

export query region(user: User, db: State) -> Mix {
  access.check_on_mission(db, user)
  region_mix(db)
}

pub data District { key name: Text, mix: Mix, team_count: Int }

export query districts(_: Staff, db: State) -> List<District> {
  labels.districts(db).map(name => District {
    name,
    mix: Mix(places(db, db.stations_in(name))),
    team_count: db.team_ids_in(name).size,
  })
}
