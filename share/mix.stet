// How the observed stations compare with all of the stations, kind by kind. The server steers by
// these figures, and the page draws them.

// How far the mission has got with a station. Only `observed` counts toward coverage.
pub table Progress | label: Str {
  unvisited        | "Unvisited"
  refused          | "Entry refused"
  unsafe           | "Reported unsafe"
  observed         | "Observed"
}

pub data Place { kind: Text, progress: Progress }

// `refused` counts the stations that teams have tried, but that none has got into.
pub data Tally { stations: Size = 0, observed: Size = 0, refused: Size = 0 }

pub fn Tally.new(places: [Place]) -> Tally {
  claim result.stations == places.size
  claim result.observed == places.count(place => place.progress is :observed)
  claim result.refused == places.count(place => place.progress is :refused | :unsafe)

  // Coverage can't go over 100%, and no station is both observed and refused.
  claim result.observed + result.refused <= result.stations

  var tally = Tally { stations: places.size }
  for place in places {
    match place.progress {
      :observed => tally.observed += 1
      :refused | :unsafe => tally.refused += 1
      :unvisited => {}
    }
  }

  tally
}

pub data KindTally { key kind: Text, tally: Tally }

// The kinds are in the order that they first come in.
pub data Mix { total: Tally, kinds: List<KindTally> }

pub fn Mix.new(places: [Place]) -> Mix {
  claim result.total == Tally(places)
  claim every row in result.kinds { row.tally == Tally(places.filter(it => it.kind == row.kind)) }
  claim every place in places { result.kinds.any(row => row.kind == place.kind) }
  claim result.kinds.all_distinct(row => row.kind)
  claim every kind: Text {
    result.tally(kind) == Tally(places.filter(it => it.kind == kind))
  }

  claim every kind: Text { result.tally(kind).is_part_of(result.total) }

  names = Set.of(places.map(place => place.kind)).into_list()
  kinds = names.map(kind => KindTally { kind, tally: Tally(places.filter(it => it.kind == kind)) })
  Mix { total: Tally(places), kinds }
}

pub fn Mix.tally(self, kind: Str) -> Tally {
  @kinds.first_where(row => row.kind == kind)?.tally else Tally {}
}

// `under_way` is the mix of just the stations that are under way, and `expected` is what `mix`
// would be if all of those were observed. Only coordinators are sent this, since it says what the
// teams in every district are doing.
pub data Outlook { mix: Mix, under_way: Mix, expected: Mix }

// `expected` counts a station that's under way as observed, so these say what its figures mean.
pub fn Outlook.observed_or_under_way(self) -> Size { @expected.total.observed }

pub fn Outlook.observed_or_under_way_of(self, kind: Str) -> Size { @expected.tally(kind).observed }

pub fn Outlook.expected_percent(self, kind: Str) -> Int {
  percent(@observed_or_under_way_of(kind), @observed_or_under_way())
}

// What this mix would be if some of the stations that it has yet to observe were observed.
pub fn Mix.after_visiting(self, visited: Mix) -> Mix {
  claim adds_up(@total, visited.total, result.total)
  claim every kind: Text {
    adds_up(@tally(kind), visited.tally(kind), result.tally(kind))
      or (@tally(kind) == Tally {} and result.tally(kind) == Tally {})
  }

  Mix {
    total: @total.after_visiting(visited.total),
    kinds: @kinds.map(row => KindTally {
      ..row,
      tally: row.tally.after_visiting(visited.tally(row.kind)),
    }),
  }
}

fn Tally.after_visiting(self, visited: Tally) -> Tally {
  Tally { ..self, observed: @observed + visited.stations, refused: @refused - visited.refused }
}

pub spec fn adds_up(so_far: Tally, visited: Tally, sum: Tally) -> Bool {
  so_far.stations == sum.stations
    and so_far.observed + visited.stations == sum.observed
    and so_far.refused - visited.refused == sum.refused
}

// A kind's share of all stations less its share of the observed ones, so it's above 0 if the kind
// is underseen. Both are scaled to a common denominator, which keeps the comparison exact. Until a
// station has been observed, every kind's share of those is taken as 0.
pub fn shortfall(kind: Tally, total: Tally) -> i128 {
  // A kind that nobody has seen is never taken to be well covered, however small it is.
  claim if kind.observed == 0 and kind.stations > 0 { result > 0 }

  // Nor is one that has been seen in full taken to be underseen.
  claim if 0 < kind.observed == kind.stations and 0 < total.observed <= total.stations {
    result <= 0
  }

  i128(kind.stations) * max(total.observed, 1) - i128(kind.observed) * total.stations
}

// An exact share, which only claims use.
pub spec data Fraction { top: Int, bottom: Int }

// A share of nothing is taken as 0.
spec fn share(part: Int, whole: Int) -> Fraction {
  if whole == 0 { Fraction { top: 0, bottom: 1 } } else { Fraction { top: part, bottom: whole } }
}

spec fn Fraction.minus(self, other: Fraction) -> Fraction {
  Fraction { top: @top * other.bottom - other.top * @bottom, bottom: @bottom * other.bottom }
}

pub spec fn Fraction.exceeds(self, other: Fraction) -> Bool { @minus(other).top > 0 }

// The brief's comparison: a kind's share of all stations, less its share of the observed ones.
pub spec fn gap(kind: Tally, total: Tally) -> Fraction {
  share(kind.stations, total.stations).minus(share(kind.observed, total.observed))
}

pub spec fn Tally.is_part_of(self, total: Tally) -> Bool {
  @stations <= total.stations
    and @observed <= total.observed
    and total.observed <= total.stations
    and @observed <= @stations
}

// Shortfalls have the signs and the order of the exact gaps, ties included.
pub proof fn shortfalls_follow_shares(one: Tally, other: Tally, total: Tally) {
  require one.is_part_of(total) and other.is_part_of(total)
  claim (shortfall(one, total) > 0) == (gap(one, total).top > 0)
  claim (shortfall(one, total) < 0) == (gap(one, total).top < 0)
  claim (shortfall(one, total) > shortfall(other, total))
    == gap(one, total).exceeds(gap(other, total))
}

// To the nearest whole number, and 0 if there's no whole.
pub fn percent(part: Size, whole: Size) -> Int {
  claim if whole == 0 { result == 0 } else { -whole < 2 * (result * whole - 100 * part) <= whole }

  if whole == 0 { return 0 }
  Int((i128(part) * 200 + whole) / (i128(whole) * 2))
}

proof fn rounding_keeps_order(part: Size, whole: Size, other_part: Size, other_whole: Size) {
  claim if other_whole > 0 and percent(part, whole) > percent(other_part, other_whole) {
    part * other_whole > other_part * whole
  }

  if whole == 0 or other_whole == 0 { return }
  spec points = percent(part, whole)
  prove 200 * part >= (2 * points - 1) * whole
  prove if points > percent(other_part, other_whole) {
    200 * other_part < (2 * points - 1) * other_whole
  }
}

// How a kind stands, in percentage points. Those are the difference between the rounded shares, so
// that the three figures on a screen agree.
pub type Standing = too_early | unseen | under(points: Int) | even | over(points: Int)

pub fn Standing.new(kind: Tally, total: Tally) -> Standing {
  claim match result {
    :too_early => total.observed == 0
    :unseen => total.observed > 0 and kind.observed == 0
    :under(points) => points > 0 and is_behind_by(kind, total, points)
    :even => is_behind_by(kind, total, 0)
    :over(points) => points > 0 and is_behind_by(kind, total, -points)
  }

  // Rounding may call a kind even, but never puts it on the wrong side.
  claim if kind.is_part_of(total) and kind.stations > 0 {
    (if result.is_underseen() { gap(kind, total).top > 0 })
      and (if result is :over(_) { gap(kind, total).top < 0 })
  }

  if total.observed == 0 { return :too_early }
  if kind.observed == 0 { return :unseen }
  proof rounding_keeps_order(kind.stations, total.stations, kind.observed, total.observed)
  proof rounding_keeps_order(kind.observed, total.observed, kind.stations, total.stations)
  points = percent(kind.stations, total.stations) - percent(kind.observed, total.observed)
  if points > 0 { return :under(points) }
  if points < 0 { :over(-points) } else { :even }
}

spec fn is_behind_by(kind: Tally, total: Tally, points: Int) -> Bool {
  kind.observed > 0
    and total.observed > 0
    and percent(kind.observed, total.observed) + points == percent(kind.stations, total.stations)
}

pub fn Standing.is_underseen(self) -> Bool { self is :unseen | :under(_) }
