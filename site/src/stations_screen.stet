// The coordinator's list of polling stations.
import ../../src/stations
import ./layout { Shell }

view StationsScreen() at "/stations" in Shell {
  live listed = await Server.stations.list()

  <title>"Stations"</title>
  <h1>"Stations"</h1>
  <ul class="list">
    for station in @listed {
      <li>"{station.details.name}: {station.details.district}, {station.details.kind}"</li>
    }
  </ul>
}
