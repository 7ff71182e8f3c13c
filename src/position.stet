// A team's whereabouts, as they're saved.
import server/private_rows { Private }
import server/store

pub data Stop { station_id: Text, since: Moment }

// A team may claim its next station while it's still at another. Only a team that's on duty is
// watched for silence, so one that's off duty can have neither.
pub data Position {
  on_duty_since: Moment?,
  last_heard: Moment? = none,
  at: Stop? = none,
  next: Stop? = none,
} where on_duty_since is not none or (at is none and next is none)

pub fn Position.is_at(self, station_id: Str) -> Bool { @at?.station_id == station_id }
pub fn Position.has_claimed(self, station_id: Str) -> Bool { @next?.station_id == station_id }

pub fn Position.on_duty(self, now: Moment) -> Position {
  Position { ..self, on_duty_since: @on_duty_since else now }
}

// Gives up the claim on this station, if there is one.
pub fn Position.releasing(self, station_id: Str) -> Position {
  if @has_claimed(station_id) { Position { ..self, next: none } } else { self }
}

// An index would tell any code which team is at a station. So these are private to this module,
// which only gives out counts.
pub type PositionIndexes { claimed: store.Index<Text>, occupied: store.Index<Text> }

pub PositionIndexes is store.Indexes<Text, Private<Position>> {
  fn add_keys(edit self, _team_id: Text, stored: Private<Position>) {
    if stored.read_for_index(@claimed).next is some(stop) { @claimed.add(stop.station_id) }
    if stored.read_for_index(@occupied).at is some(stop) { @occupied.add(stop.station_id) }
  }
}

// By team id, which is also each row's owner.
pub type Positions = store.Table<Text, Private<Position>, store.InMemory, PositionIndexes>

pub fn claims_on(positions: Positions, station_id: Str) -> Int {
  positions.count_by(it => it.claimed, station_id)
}

// Whether any team has claimed the station or is there.
pub fn is_taken(positions: Positions, station_id: Str) -> Bool {
  claims_on(positions, station_id) > 0 or positions.count_by(it => it.occupied, station_id) > 0
}
