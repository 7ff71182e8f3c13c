// The coordinator's list of teams.
import icons { Icon }
import ../../src/teams
import ./layout { Shell }
import ./team_forms { NewTeamDialog }

view TeamsScreen() at "/teams" in Shell {
  live listed = await Server.teams.list()
  live districts = await Server.teams.districts()
  var is_adding = false

  <title>"Teams"</title>
  <header>
    <h1>"Teams"</h1>
    <button class="primary" disabled={@districts.is_empty()} on.click={@is_adding = true}>
      <Icon name={icons.plus}/>
      "New team"
    </button>
  </header>
  if @districts.is_empty() {
    <p class="alert">
      "Each team works in a district, so " <a href="/stations">"list some stations"</a> " first."
    </p>
  }
  <ul class="list">
    for team in @listed { <li>"{team.details.name}: {team.details.district}"</li> }
  </ul>
  if @is_adding {
    <NewTeamDialog districts={@districts} on.close={@is_adding = false}/>
  }
}
