fn station(id: Str, shortfall: i128, progress: Progress = :unvisited) -> Candidate {
  Candidate { station_id: id, kind: id, progress, is_taken: false, refused_us: false, shortfall }
}

fn chosen(candidates: [Candidate]) -> Text? { best(candidates)?.station_id }

expect chosen([]) is none

test "of stations that tie, the first is chosen" {
  expect chosen([station("a", 1), station("b", 5), station("c", 5)]) == "b"
}

test "an overseen kind is still suggested if nothing else is left" {
  expect chosen([station("a", 9, :observed), station("b", -7), station("c", -2)]) == "c"
}

test "another team's refusal only counts against a station within its kind" {
  expect chosen([station("a", 5, :refused), station("b", 5)]) == "b"
  expect chosen([station("a", 5, :refused), station("b", 4)]) == "a"
}

test "a station that refused this team is its last resort" {
  again = Candidate { ..station("a", 5, :refused), refused_us: true }
  expect chosen([copy again, station("b", -5)]) == "b"
  expect chosen([again]) == "a"
}
