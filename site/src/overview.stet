// The coordinator's first screen: how well the visits match the region, and where the gaps are.
import icons { Icon }
import ../../share/mix { Mix, Standing }
import ../../src/coverage
import ../../src/needs
import ../../src/setup
import ../../src/watch { WatchedTeam }
import ./district_cards { DistrictCards }
import ./mix_chart { MixChart }
import ./needed_teams { NeededTeams }
import ./silent_teams { SilentTeams }
import ./wording { percent_text, standing_text }

pub view Overview() {
  live mission = Server.setup.current()
  live region = Server.coverage.outlook()
  live districts = Server.coverage.districts()
  live needed = Server.needs.list()
  live board = Server.watch.board()

  <title>"Overview"</title>

  (some(settings), some(outlook), some(all_districts), some(teams)) =
    (@mission, @region, @districts, @board) else return
  shares = outlook.mix

  <header>
    <hgroup>
      <h1>{settings.name}</h1>
      <p>"Do the stations that we've seen look like the region as a whole?"</p>
    </hgroup>
    <a class="button" href="/settings"><Icon name={icons.settings}/>"Settings"</a>
  </header>
  <SilentTeams teams={teams}/>
  if shares.kinds.is_empty() or teams.is_empty() {
    <FirstSteps has_stations={not shares.kinds.is_empty()}/>
  }
  if not shares.kinds.is_empty() {
    <Figures region={shares} teams={teams}/>
    <section class="card stack">
      <h2>"The mix so far"</h2>
      <MixChart
        region={shares}
        outlook={if outlook.under_way.total.stations > 0 { some(outlook) } else { none }}
      />
    </section>
    <NeededTeams entries={@needed else []}/>
    <section>
      <h2>"Where observers haven't been"</h2>
      <DistrictCards districts={all_districts} kinds={shares.kinds}/>
    </section>
  }
}

view Figures(region: Mix, teams: List<WatchedTeam>) {
  live total = region.total
  live at_stations = teams.count(team => team.whereabouts.at is not none)
  live furthest_behind = region.kinds
    .filter(row => Standing(row.tally, @total).is_underseen())
    .max_by(row => mix.shortfall(row.tally, @total))

  <dl class="stats">
    <div>
      <dt>"Stations observed"</dt>
      <dd>{@total.observed.with_commas()}</dd>
      <dd>"{percent_text(@total.observed, @total.stations)} of {@total.stations.with_commas()}"</dd>
    </div>
    <div>
      <dt>"Most underseen"</dt>
      if @furthest_behind is some(row) {
        <dd>{row.kind}</dd>
        <dd class="warning">{standing_text(Standing(row.tally, @total))}</dd>
      } else {
        <dd>"None"</dd>
        <dd>
          if @total.observed == 0 { "No visits yet" } else { "Every kind is in proportion" }
        </dd>
      }
    </div>
    <div>
      <dt>"Couldn't get in"</dt>
      <dd>{@total.refused.with_commas()}</dd>
      <dd>"Still not observed"</dd>
    </div>
    <div>
      <dt>"Teams on duty"</dt>
      <dd>"{teams.count(team => team.whereabouts.due is not none)} of {teams.size}"</dd>
      <dd>"{@at_stations} at a station"</dd>
    </div>
  </dl>
}

view FirstSteps(has_stations: Bool) {
  <section class="card stack">
    <h2>"Set up the mission"</h2>
    <ol class="steps">
      <li>
        <a href="/stations">"List the polling stations"</a>
        if has_stations {
          <span class="badge success"><Icon name={icons.check}/>"Begun"</span>
        }
        <small>"Give each a district, and a kind such as urban, rural or remote."</small>
      </li>
      <li>
        <a href="/teams">"Form the teams"</a>
        <small>"Each works in one district, and is steered to the kinds that are underseen."</small>
      </li>
      <li>
        <a href="/people">"Put observers on them"</a>
        <small>"Invite them by email, or have them join and then choose their team."</small>
      </li>
    </ol>
  </section>
}
