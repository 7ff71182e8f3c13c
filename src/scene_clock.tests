// The time of day in a scene. Each starts just after 09:00 UTC, on the same date.
import time
import server/scenarios { wait }

// `clock` is a time such as "09:25:00".
pub fn today_at(clock: Str) -> Moment {
  time.parse("2027-03-01T{clock}Z") else panic("that's a time")
}

pub fn wait_until(clock: Str) { wait(today_at(clock) - Clock.now()) }

// Counts whole minutes from the start of the scene.
pub fn minute_of(moment: Moment) -> Int { (moment - today_at("09:00:00")).ms() / 60_000 }
