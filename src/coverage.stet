// What has been observed, and what's under way. Teams see the region's totals of what has been
// observed, and only coordinators see the rest.
import server/backend { Staff, User }
import ../share/mix { Mix, Outlook, Place, Tally, adds_up }
import ./access
import ./labels
import ./position
import ./report
import ./state { State }
import ./station { Station }

// Coverage is counted from the list of stations and never from the reports, so each station counts
// once.
pub fn region_mix(db: State) -> Mix {
  claim result.total.stations == db.stations.entries().size
  claim result.total.observed
    == db.stations.entries().count(((id, _)) => report.progress(db.reports, id) is :observed)
  claim describes(result, db, db.stations.entries())

  mix_of(db, db.stations.all().to_list())
}

pub fn region_outlook(db: State) -> Outlook {
  claim foresees(result, db, db.stations.entries())

  outlook_of(db, db.stations.all().to_list())
}

// This too goes by the list of stations, so one that several teams hold counts once.
fn outlook_of(db: State, stations: [(Text, Station)]) -> Outlook {
  claim foresees(result, db, stations)

  so_far = mix_of(db, stations)
  under_way = mix_of(db, stations.filter(((id, _)) => is_under_way(db, id)))
  ahead = so_far.after_visiting(under_way)
  proof counts_add_up(db, stations)
  prove every kind: Text {
    ahead.tally(kind) == expected_of_kind(db, stations, kind)
      and ahead.tally(kind).is_part_of(ahead.total)
  } by {
    kind_adds_up(db, stations, kind)
  }

  Outlook { mix: so_far, under_way, expected: ahead }
}

// No station is both observed and under way, so adding the two counts each once.
proof fn counts_add_up(db: State, stations: [(Text, Station)]) {
  claim adds_up(
    counted(db, stations),
    counted(db, stations.filter(((id, _)) => is_under_way(db, id))),
    expected(db, stations),
  )
}

proof fn kind_adds_up(db: State, stations: [(Text, Station)], kind: Str) {
  spec (so_far, sum) = (counted_of_kind(db, stations, kind), expected_of_kind(db, stations, kind))
  spec under_way = counted_of_kind(db, stations.filter(((id, _)) => is_under_way(db, id)), kind)
  claim so_far.stations == sum.stations
  claim so_far.observed + under_way.stations == sum.observed
  claim so_far.refused - under_way.refused == sum.refused
  claim sum.observed <= expected(db, stations).observed
  claim sum.is_part_of(expected(db, stations))
}

fn is_under_way(db: State, id: Str) -> Bool {
  claim result
    == (position.is_taken(db.positions, id)
      and report.progress(db.reports, id) is not :observed
      and not report.is_unsafe(db.reports, id))

  position.is_taken(db.positions, id) and report.progress(db.reports, id) is :unvisited | :refused
}

fn mix_of(db: State, stations: [(Text, Station)]) -> Mix {
  claim describes(result, db, stations)

  all = places(db, stations)
  prove every kind: Text {
    Tally(all.filter(it => it.kind == kind)) == counted_of_kind(db, stations, kind)
  } by {
    spec (tally, exact) =
      (Tally(all.filter(it => it.kind == kind)), counted_of_kind(db, stations, kind))
    prove tally.stations == exact.stations
    prove tally.observed == exact.observed
    prove tally.refused == exact.refused
  }

  Mix(all)
}

// Whether a mix has the right figures for these stations, in all and for each kind, and has one row
// for each of their kinds.
spec fn describes(mix: Mix, db: State, stations: [(Text, Station)]) -> Bool {
  mix.total == counted(db, stations)
    and (every kind: Text { mix.tally(kind).is_part_of(mix.total) })
    and (every kind: Text { mix.tally(kind) == counted_of_kind(db, stations, kind) })
    and mix.kinds.all_distinct(row => row.kind)
    and every row in mix.kinds { row.tally == counted_of_kind(db, stations, row.kind) }
}

// Whether an outlook has the right figures for these stations. What's observed takes no account of
// what's under way, and a station counts once toward the expected mix, even if it's held again.
spec fn foresees(outlook: Outlook, db: State, stations: [(Text, Station)]) -> Bool {
  describes(outlook.mix, db, stations)
    and describes(outlook.under_way, db, stations.filter(((id, _)) => is_under_way(db, id)))
    and outlook.expected.total == expected(db, stations)
    and (every kind: Text {
      outlook.expected.tally(kind).is_part_of(outlook.expected.total)
    })
    and every kind: Text {
      outlook.expected.tally(kind) == expected_of_kind(db, stations, kind)
    }
}

spec fn expected(db: State, stations: [(Text, Station)]) -> Tally {
  Tally {
    stations: stations.size,
    observed: stations.count(
      ((id, _)) => report.progress(db.reports, id) is :observed or is_under_way(db, id)
    ),
    refused: stations.count(
      ((id, _)) => report.progress(db.reports, id) is :refused | :unsafe
        and not is_under_way(db, id)
    ),
  }
}

spec fn expected_of_kind(db: State, stations: [(Text, Station)], kind: Str) -> Tally {
  expected(db, stations.filter(((_, station)) => station.kind == kind))
}

spec fn counted(db: State, stations: [(Text, Station)]) -> Tally {
  Tally {
    stations: stations.size,
    observed: stations.count(((id, _)) => report.progress(db.reports, id) is :observed),
    refused: stations.count(((id, _)) => report.progress(db.reports, id) is :refused | :unsafe),
  }
}

spec fn counted_of_kind(db: State, stations: [(Text, Station)], kind: Str) -> Tally {
  counted(db, stations.filter(((_, station)) => station.kind == kind))
}

fn places(db: State, stations: [(Text, Station)]) -> List<Place> {
  stations.map(((id, station)) => Place {
    kind: station.kind,
    progress: report.progress(db.reports, id),
  })
}

export query region(user: User, db: State) -> Mix {
  claim succeeds == access.is_on_mission(db, user)
  claim if succeeds { describes(result, db, db.stations.entries()) }

  access.check_on_mission(db, user)
  region_mix(db)
}

export query outlook(_: Staff, db: State) -> Outlook {
  claim succeeds and foresees(result, db, db.stations.entries())

  region_outlook(db)
}

pub data District { key name: Text, outlook: Outlook, team_count: Int }

export query districts(_: Staff, db: State) -> List<District> {
  claim succeeds and every district in result {
    foresees(district.outlook, db, db.stations_in(district.name))
  }

  labels.districts(db).map(name => District {
    name,
    outlook: outlook_of(db, db.stations_in(name)),
    team_count: db.team_ids_in(name).size,
  })
}
