// What a coordinator sets up, done by calls and not through the page.
import server/scenarios { TestClient }
import ./stations
import ./teams

// Adds a station whose code is its name, and returns its id.
pub fn add_station(boss: TestClient, name: Str, district: Str, kind: Str) -> Text {
  boss.send(Server.stations.add(stations.Details { code: name, name, district, kind }))
}

pub fn add_team(boss: TestClient, name: Str, district: Str) -> Text {
  boss.send(Server.teams.add(teams.Details { name, district }))
}
