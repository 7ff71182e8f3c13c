// A team's whereabouts, as they're saved.
import server/private_rows { Private }
import server/store

pub data Stop { station_id: Text, since: Moment }

// The latest claim or check-in that a coordinator ended, which is where a search would start. It
// doesn't hold its station, so it keeps the name in case that's removed.
pub data Lead { station_id: Text, name: Text, had_arrived: Bool }

// `quiet_since` is when the team was last heard from or went on duty, and is none while it's off
// duty. Nobody watches for an off-duty team's silence, so it can't be at a station or on its way to
// one. A team may claim its next station while it's still at another. A sign-off can erase the
// only sign that the team had set out, so `had_set_out` keeps that.
pub data Position {
  quiet_since: Moment?,
  last_heard: Moment? = none,
  at: Stop? = none,
  next: Stop? = none,
  lead: Lead? = none,
  had_set_out: Bool = false,
} where quiet_since is not none or (at is none and next is none and lead is none)

pub fn Position.is_at(self, station_id: Str) -> Bool { @at?.station_id == station_id }
pub fn Position.has_claimed(self, station_id: Str) -> Bool { @next?.station_id == station_id }

pub fn Position.on_duty(self, now: Moment) -> Position {
  Position { ..self, quiet_since: @quiet_since else now }
}

pub fn Position.heard(self, now: Moment) -> Position {
  Position { ..self, last_heard: now, quiet_since: @quiet_since.map(_ => now), lead: none }
}

// Returns how long the team has been silent, if that's longer than the limit.
pub fn Position.silence(self, limit: Duration, now: Moment) -> Duration? {
  claim match @quiet_since {
    none => result is none
    some(since) => if since <= now {
      result == (if now - since > limit { some(now - since) } else { none })
    }
  }

  // Whatever time was saved, a team that's out somewhere can't go unnoticed for longer than that.
  claim if result is none and (@at is not none or @next is not none) {
    @quiet_since is some(since) and now - since <= limit and since - now <= limit
  }

  // A time that's still to come was saved while the clock was wrong, so it's no reassurance.
  since = try @quiet_since
  length = max(now - since, since - now)
  if length > limit { length } else { none }
}

// Gives up the claim on this station, if there is one.
pub fn Position.releasing(self, station_id: Str) -> Position {
  if @has_claimed(station_id) { Position { ..self, next: none } } else { self }
}

// An index would tell any code which team is at a station. So these are private to this module,
// which only gives out counts.
pub type PositionIndexes { claimed: store.Index<Text>, occupied: store.Index<Text> }

pub PositionIndexes is store.Indexes<Text, Private<Position>> {
  fn add_keys(edit self, _team_id: Text, stored: Private<Position>) {
    if stored.read_for_index(@claimed).next is some(stop) { @claimed.add(stop.station_id) }
    if stored.read_for_index(@occupied).at is some(stop) { @occupied.add(stop.station_id) }
  }
}

// By team id, which is also each row's owner.
pub type Positions = store.Table<Text, Private<Position>, store.InMemory, PositionIndexes>

pub fn claims_on(positions: Positions, station_id: Str) -> Int {
  // The store's rule rests on this count, so this says what it means.
  claim every one: Text {
    every other: Text {
      if one != other
          and claim_by(positions, one) == station_id
          and claim_by(positions, other) == station_id {
        result >= 2
      }
    }
  }

  positions.count_by(it => it.claimed, station_id)
}

// Whether any team has claimed the station or is there.
pub fn is_taken(positions: Positions, station_id: Str) -> Bool {
  claim result == (any team_id: Text {
    claim_by(positions, team_id) == station_id or visit_by(positions, team_id) == station_id
  })

  claims_on(positions, station_id) > 0 or positions.count_by(it => it.occupied, station_id) > 0
}

pub spec fn of_team(positions: Positions, team_id: Str) -> Position? {
  stored = try positions.row(team_id)
  stored.read(private_rows.read_as(stored.owner))
}

// The id of the station that this team has claimed.
pub spec fn claim_by(positions: Positions, team_id: Str) -> Text? {
  of_team(positions, team_id)?.next?.station_id
}

// The id of the station that this team is at.
spec fn visit_by(positions: Positions, team_id: Str) -> Text? {
  of_team(positions, team_id)?.at?.station_id
}
