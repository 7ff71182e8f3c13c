const noon = Moment.epoch() + 12h

test "a team is silent once the limit has passed, and not at the limit itself" {
  waiting = Position { quiet_since: noon }
  expect waiting.silence(90m, noon + 90m) is none
  expect waiting.silence(90m, noon + 90m + 1ms) == 90m + 1ms
}

test "a time from a clock that was far ahead doesn't hide a silence, and the next word mends it" {
  from_the_future = Position { quiet_since: noon + 240h }
  expect from_the_future.silence(90m, noon) is not none
  expect from_the_future.heard(noon).silence(90m, noon) is none
}
