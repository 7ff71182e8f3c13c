// What has been observed, and what's under way. Teams see the region's totals of what has been
// observed, and only coordinators see the rest.
import server/backend { Staff, User }
import ../share/mix { Mix, Outlook, Place, Tally }
import ./access
import ./labels
import ./position
import ./report
import ./state { State }
import ./station { Station }

// Coverage is counted from the list of stations and never from the reports, so each station counts
// once.
pub fn region_mix(db: State) -> Mix {
  claim result.total.stations == db.stations.entries().size
  claim result.total.observed
    == db.stations.entries().count(((id, _)) => report.progress(db.reports, id) is :observed)
  claim describes(result, db, db.stations.entries())

  mix_of(db, db.stations.all().to_list())
}

pub fn region_outlook(db: State) -> Outlook { outlook_of(db, db.stations.all().to_list()) }

// This too goes by the list of stations, so one that several teams hold counts once.
fn outlook_of(db: State, stations: [(Text, Station)]) -> Outlook {
  under_way = stations.filter(((id, _)) => is_under_way(db, id))
  Outlook { mix: mix_of(db, stations), under_way: mix_of(db, under_way) }
}

fn is_under_way(db: State, id: Str) -> Bool {
  position.is_taken(db.positions, id) and report.progress(db.reports, id) is :unvisited | :refused
}

pub fn is_open(db: State, id: Str) -> Bool {
  not position.is_taken(db.positions, id) and report.progress(db.reports, id) is :unvisited | :refused
}

fn mix_of(db: State, stations: [(Text, Station)]) -> Mix {
  claim describes(result, db, stations)

  all = places(db, stations)
  prove every kind: Text {
    Tally(all.filter(it => it.kind == kind)) == counted_of_kind(db, stations, kind)
  } by {
    spec (tally, exact) =
      (Tally(all.filter(it => it.kind == kind)), counted_of_kind(db, stations, kind))
    prove tally.stations == exact.stations
    prove tally.observed == exact.observed
    prove tally.refused == exact.refused
  }

  Mix(all)
}

// Whether a mix has the right figures for these stations, in all and for each kind, and has one row
// for each of their kinds.
spec fn describes(mix: Mix, db: State, stations: [(Text, Station)]) -> Bool {
  mix.total == counted(db, stations)
    and (every kind: Text { mix.tally(kind).is_part_of(mix.total) })
    and (every kind: Text { mix.tally(kind) == counted_of_kind(db, stations, kind) })
    and mix.kinds.all_distinct(row => row.kind)
    and every row in mix.kinds { row.tally == counted_of_kind(db, stations, row.kind) }
}

spec fn counted(db: State, stations: [(Text, Station)]) -> Tally {
  Tally {
    stations: stations.size,
    observed: stations.count(((id, _)) => report.progress(db.reports, id) is :observed),
    refused: stations.count(((id, _)) => report.progress(db.reports, id) is :refused | :unsafe),
  }
}

spec fn counted_of_kind(db: State, stations: [(Text, Station)], kind: Str) -> Tally {
  counted(db, stations.filter(((_, station)) => station.kind == kind))
}

fn places(db: State, stations: [(Text, Station)]) -> List<Place> {
  stations.map(((id, station)) => Place {
    kind: station.kind,
    progress: report.progress(db.reports, id),
  })
}

export query region(user: User, db: State) -> Mix {
  claim succeeds == access.is_on_mission(db, user)
  claim if succeeds { describes(result, db, db.stations.entries()) }

  access.check_on_mission(db, user)
  region_mix(db)
}

export query outlook(_: Staff, db: State) -> Outlook { region_outlook(db) }

pub data District { key name: Text, outlook: Outlook, team_count: Int }

export query districts(_: Staff, db: State) -> List<District> {
  claim succeeds and every district in result {
    describes(district.outlook.mix, db, db.stations_in(district.name))
  }

  labels.districts(db).map(name => District {
    name,
    outlook: outlook_of(db, db.stations_in(name)),
    team_count: db.team_ids_in(name).size,
  })
}
