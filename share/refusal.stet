// Why a team couldn't get into a station.
pub table Reason | label: Str {
  turned_away    | "Turned away"
  closed         | "Station closed"
  out_of_reach   | "Couldn't get there"
  unsafe         | "Unsafe to enter"
}
