// What a coordinator sets up, done by calls and not through the page.
import calls { Edit }
import server/scenarios { TestClient }
import ./setup { Settings }
import ./stations
import ./teams

// Adds a station whose code is its name, and returns its id.
pub fn add_station(boss: TestClient, name: Str, district: Str, kind: Str) -> Text {
  boss.send(Server.stations.add(stations.Details { code: name, name, district, kind }))
}

pub fn add_team(boss: TestClient, name: Str, district: Str) -> Text {
  boss.send(Server.teams.add(teams.Details { name, district }))
}

// These two edit what's saved now, as a form that has just been opened would.
pub fn edit_team(boss: TestClient, id: Str, change: fn(edit teams.Details)) {
  listed = boss.send(Server.teams.list()).first_where(it => it.id == id) else panic("no such team")
  var wanted = copy listed.details
  change(edit wanted)
  _ = boss.send(Server.teams.update(id, Edit.of(listed.details, wanted)))
}

pub fn edit_settings(boss: TestClient, change: fn(edit Settings)) {
  seen = boss.send(Server.setup.current())
  var wanted = copy seen
  change(edit wanted)
  _ = boss.send(Server.setup.update(Edit.of(seen, wanted)))
}
