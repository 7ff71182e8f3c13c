fn counts(observed: Size, of: Size) -> Tally { Tally { stations: of, observed } }

test "each kind is counted by itself, and a refused station isn't observed" {
  mix = Mix([
    Place { kind: "Urban", progress: :observed },
    Place { kind: "Rural", progress: :refused },
    Place { kind: "Urban", progress: :unvisited },
    Place { kind: "Rural", progress: :unsafe },
    Place { kind: "Urban", progress: :observed },
  ])

  expect mix.total == Tally { stations: 5, observed: 2, refused: 2 }
  expect mix.kinds.map(row => row.kind) == ["Urban", "Rural"]
  expect mix.tally("Urban") == Tally { stations: 3, observed: 2, refused: 0 }
  expect mix.tally("Rural") == Tally { stations: 2, observed: 0, refused: 2 }
}

expect Mix([]) == Mix { total: Tally {}, kinds: [] }

test "a percentage is rounded to the nearest" {
  expect percent(1, 3) == 33 and percent(2, 3) == 67 and percent(1, 8) == 13
  expect percent(0, 0) == 0 and percent(7, 7) == 100
}

test "a kind stands by its share of the observed stations, against its share of them all" {
  region = counts(10, of: 100)
  expect Standing(counts(1, of: 30), region) == :under(20)
  expect Standing(counts(3, of: 30), region) == :even
  expect Standing(counts(7, of: 30), region) == :over(40)
  expect Standing(counts(0, of: 30), counts(0, of: 100)) == :too_early
}

test "a tiny kind that nobody has seen is underseen, though both of its shares round to 0" {
  expect Standing(counts(0, of: 1), counts(50, of: 1_000)).is_underseen()
}

test "the shortfalls of two kinds cancel out" (a: u8, b: u8, seen_a: u8, seen_b: u8) {
  (first, second) =
    (counts(seen_a, of: Size(a) + seen_a), counts(Size(seen_b) + 1, of: Size(b) + seen_b + 1))
  total = counts(first.observed + second.observed, of: first.stations + second.stations)
  expect shortfall(first, total) + shortfall(second, total) == 0
}
