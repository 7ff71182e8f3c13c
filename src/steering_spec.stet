// What makes a suggestion the right one, in terms of the saved rows. Only claims use this.
import unicode
import ../share/mix { Fraction }
import ./coverage
import ./position
import ./report
import ./state { State }
import ./steering { Candidate }

// The claims' own definition, which is kept apart from the code's `steering.is_open`.
pub spec fn is_open(db: State, id: Text) -> Bool {
  report.progress(db.reports, id) is not :observed
    and not report.is_unsafe(db.reports, id)
    and not position.is_taken(db.positions, id)
}

// There's a suggestion just when the district has an open station, and it's one of those. It has
// refused this team only if all of them have, and otherwise none is of a kind that's further
// behind.
pub spec fn is_best(db: State, team_id: Text, district: Str, suggested_id: Text?) -> Bool {
  chosen = suggested_id else return every id: Text { not is_open_in(db, district, id) }
  refused_us = report.was_refused(db.reports, team_id, chosen)
  is_open_in(db, district, chosen) and every other: Text {
    if is_open_in(db, district, other) {
      if report.was_refused(db.reports, team_id, other) == refused_us {
        not gap_at(db, other).exceeds(gap_at(db, chosen))
      } else {
        not refused_us
      }
    }
  }
}

// The harm that the app is there to prevent: sending a team to a kind that has its share done or
// under way, while one that hasn't is waiting in its district.
pub proof fn underseen_comes_first(
  db: State,
  team_id: Text,
  district: Str,
  suggested_id: Text?,
  waiting: Text,
) {
  require is_best(db, team_id, district, suggested_id)
  require is_open_in(db, district, waiting) and not report.was_refused(db.reports, team_id, waiting)
  require gap_at(db, waiting).top > 0
  claim suggested_id is some(chosen) and gap_at(db, chosen).top > 0
}

// Whether these are just the district's stations, with the right facts about each.
pub spec fn are_candidates(db: State, team_id: Text, district: Str, all: [Candidate]) -> Bool {
  (every id: Text {
    if is_in(db, district, id) { all.any(it => it.station_id == id) }
  })
    and (every it in all {
      is_in(db, district, it.station_id)
        and it.is_open() == is_open_in(db, district, it.station_id)
        and it.refused_us == report.was_refused(db.reports, team_id, it.station_id)
    })
    and every one in all {
      every other in all {
        (one.shortfall > other.shortfall)
          == gap_at(db, one.station_id).exceeds(gap_at(db, other.station_id))
      }
    }
}

spec fn is_in(db: State, district: Str, id: Text) -> Bool {
  db.stations.row(id) is some(station)
    and unicode.name_key(station.district) == unicode.name_key(district)
}

spec fn is_open_in(db: State, district: Str, id: Text) -> Bool {
  is_in(db, district, id) and is_open(db, id)
}

// How far behind this station's kind is in the expected mix. The claims on `region_outlook` say
// what its figures count.
spec fn gap_at(db: State, id: Text) -> Fraction {
  opaque

  claim result.bottom > 0

  region = coverage.region_outlook(db).expected
  mix.gap(region.tally(db.stations.row(id)?.kind else ""), region.total)
}
