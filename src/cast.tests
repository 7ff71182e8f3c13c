// The small mission that most scenes start from.
import test_tabs { css }
import server/scenarios { TestClient }
import ../share/refusal { Reason }
import ./field
import ./moves
import ./office { add_station, add_team }
import ./reports
import ./screens { places, team_names }
import ./users { invited, signed_in }
import ./watch { SignOffs }
import ./whereabouts { Whereabouts }

// An observer who is signed in, and their team's id.
pub data Observer { client: TestClient, team: Text }

// | District | Urban          | Rural      | Remote | Teams                     |
// | North    | School, Hall   | Mill, Farm | Peak   | Alpha (Ann), Bravo (Bo)   |
// | South    | Library, Depot | Barn       |        | Charlie (Cy)              |
pub data Cast { boss: TestClient, ann: Observer, bo: Observer, cy: Observer, ids: Map<Text, Text> }

pub fn Cast.new() -> Cast {
  boss = signed_in("admin")
  plan = [
    ("School", "North", "Urban"),
    ("Hall", "North", "Urban"),
    ("Mill", "North", "Rural"),
    ("Farm", "North", "Rural"),
    ("Peak", "North", "Remote"),
    ("Library", "South", "Urban"),
    ("Depot", "South", "Urban"),
    ("Barn", "South", "Rural"),
  ]

  var ids = Map<Text, Text>()
  for (name, district, kind) in plan { ids[name] = add_station(boss, name, district, kind) }
  ann = Observer(boss, "ann", "Alpha", "North")
  bo = Observer(boss, "bo", "Bravo", "North")
  cy = Observer(boss, "cy", "Charlie", "South")
  Cast { boss, ann, bo, cy, ids }
}

pub fn Cast.id(self, station: Str) -> Text { @ids.get(station) else panic("no such station") }

// Returns the board's silent teams in order, with their minutes, as in "Alpha 91".
pub fn Cast.silent(self) -> List<Text> {
  @boss.send(Server.watch.board()).filter_map(team => {
    team.silent_minutes.map(minutes => "{team.details.name} {minutes}")
  })
}

// Returns what the coordinator's warning says of this team, if it's in that.
pub fn Cast.warning(self, team_name: Str) -> Text? {
  tab = @boss.open_tab("/")
  (silences, places) = (tab.texts(css(".silent li p")), tab.texts(css(".silent li small")))
  tab.close()
  row = try silences.find_where(it => it.starts_with("{team_name},"))
  "{silences[row]}: {places[row]}"
}

// Returns where the teams' table says that this team is.
pub fn Cast.place(self, team_name: Str) -> Text? {
  tab = @boss.open_tab("/teams")
  (names, shown) = (team_names(tab), places(tab))
  tab.close()
  shown[try names.find_where(it => it == team_name)]
}

// The coordinator's "Sign all off".
pub fn Cast.sign_all_off(self) -> SignOffs { @boss.send(Server.watch.sign_all_off()) }

// Each team signs itself off.
pub fn Cast.sign_each_off(self) {
  for observer in [copy @ann, copy @bo, copy @cy] { observer.sign_off() }
}

// Forms a team with one member.
pub fn Observer.new(boss: TestClient, name: Str, team_name: Str, district: Str) -> Observer {
  team = add_team(boss, team_name, district)
  Observer { client: invited(name, team_id: team).0, team }
}

pub fn Observer.claim_next(self, station_id: Str) {
  @client.send(Server.moves.claim_next(@team, station_id))
}

pub fn Observer.check_in(self, station_id: Str) {
  @client.send(Server.moves.check_in(@team, station_id))
}

pub fn Observer.observe(self, station_id: Str) {
  @check_in(station_id)
  @client.send(Server.reports.check_out(@team, station_id))
}

pub fn Observer.refused_at(self, station_id: Str, reason: Reason = :turned_away) {
  @client.send(Server.reports.report_refusal(@team, station_id, false, reason))
}

pub fn Observer.all_well(self) { @client.send(Server.watch.all_well(@team)) }

// This gives up any claim, as it would from a screen that's up to date.
pub fn Observer.sign_off(self) {
  @client.send(Server.watch.sign_off(@team, @whereabouts().next?.station_id))
}

pub fn Observer.whereabouts(self) -> Whereabouts {
  @client.send(Server.field.briefing(@team)).whereabouts
}

// Returns the names of the station that the team is at and of its next one, as in "Mill > -".
pub fn Observer.route(self) -> Text {
  now = @whereabouts()
  "{now.at?.station.name else "-"} > {now.next?.station.name else "-"}"
}

// Returns the name of the station that the team is being sent to.
pub fn Observer.suggestion(self) -> Text? {
  briefing = @client.send(Server.field.briefing(@team))
  briefing.stations.first_where(it => it.id == briefing.suggested_id)?.details.name
}
