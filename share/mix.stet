// How the observed stations compare with all of the stations, kind by kind. The server steers by
// these figures, and the page draws them.

// How far the mission has got with a station. Only `observed` counts toward coverage.
pub table Progress | label: Str {
  unvisited        | "Unvisited"
  refused          | "Entry refused"
  unsafe           | "Reported unsafe"
  observed         | "Observed"
}

pub data Place { kind: Text, progress: Progress }

// `refused` counts the stations that teams have tried, but that none has got into.
pub data Tally { stations: Size = 0, observed: Size = 0, refused: Size = 0 }

pub fn Tally.new(places: [Place]) -> Tally {
  claim result.stations == places.size
  claim result.observed == places.count(place => place.progress is :observed)

  // Coverage can't go over 100%, and no station is both observed and refused.
  claim result.observed + result.refused <= result.stations

  var tally = Tally { stations: places.size }
  for place in places {
    match place.progress {
      :observed => tally.observed += 1
      :refused | :unsafe => tally.refused += 1
      :unvisited => {}
    }
  }

  tally
}

pub data KindTally { key kind: Text, tally: Tally }

// The kinds are in the order that they first come in.
pub data Mix { total: Tally, kinds: List<KindTally> }

pub fn Mix.new(places: [Place]) -> Mix {
  claim result.total == Tally(places)
  claim every row in result.kinds { row.tally == Tally(places.filter(it => it.kind == row.kind)) }
  claim every place in places { result.kinds.any(row => row.kind == place.kind) }

  names = Set.of(places.map(place => place.kind)).into_list()
  kinds = names.map(kind => KindTally { kind, tally: Tally(places.filter(it => it.kind == kind)) })
  Mix { total: Tally(places), kinds }
}

pub fn Mix.tally(self, kind: Str) -> Tally {
  @kinds.first_where(row => row.kind == kind)?.tally else Tally {}
}

// A kind's share of all stations less its share of the observed ones, so it's above 0 if the kind
// is underseen. Both are scaled to a common denominator, which keeps the comparison exact. Until a
// station has been observed, every kind's share of those is taken as 0.
pub fn shortfall(kind: Tally, total: Tally) -> i128 {
  i128(kind.stations) * max(total.observed, 1) - i128(kind.observed) * total.stations
}

// To the nearest whole number, and 0 if there's no whole.
pub fn percent(part: Size, whole: Size) -> Int {
  if whole == 0 { return 0 }
  Int((i128(part) * 200 + whole) / (i128(whole) * 2))
}

// How a kind stands, in percentage points. Those are the difference between the rounded shares, so
// that the three figures on a screen agree.
pub type Standing = too_early | unseen | under(points: Int) | even | over(points: Int)

pub fn Standing.new(kind: Tally, total: Tally) -> Standing {
  if total.observed == 0 { return :too_early }
  if kind.observed == 0 { return :unseen }
  gap = percent(kind.stations, total.stations) - percent(kind.observed, total.observed)
  if gap > 0 { return :under(gap) }
  if gap < 0 { :over(-gap) } else { :even }
}

pub fn Standing.is_underseen(self) -> Bool { self is :unseen | :under(_) }
