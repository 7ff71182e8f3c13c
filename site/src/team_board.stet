// One team's day. Its members work from this, and a coordinator can open it for any team.
import widgets/tabs
import ../../src/coverage
import ../../src/field { Briefing }
import ../../src/reports
import ./district_table { DistrictTable }
import ./duty_bar { DutyBar }
import ./mix_chart { MixChart }
import ./report_table { ReportTable }
import ./stop_cards { StopCards }
import ./wording { members_text }

type Tab = stations | reports

// `children` are the buttons beside the team's name.
pub view TeamBoard(briefing: Briefing, children: view()) {
  live region = Server.coverage.region()

  <title>{briefing.team.name}</title>
  <header>
    <hgroup>
      <h1>{briefing.team.name}</h1>
      <p>"{briefing.team.district} · {members_text(briefing.members)}"</p>
    </hgroup>
    children()
  </header>
  if not briefing.speaks_for_team {
    <p class="muted">
      "You can record what this team phones in. That doesn't count as word from them until you press “We reached them”."
    </p>
  }
  <div class="columns">
    <div class="stack" id="stops" tabindex="-1">
      <DutyBar briefing={briefing}/>
      <StopCards briefing={briefing} region={@region}/>
    </div>
    <div class="card stack">
      <h2>"The region so far"</h2>
      if @region is some(shares) { <MixChart region={shares}/> }
    </div>
  </div>
  <Lists briefing={briefing}/>
}

view Lists(briefing: Briefing) {
  var open = Tab.stations

  <div class="stack">
    <tabs.Tabs
      id="lists"
      aria-label="Lists"
      items={Tab.all}
      selected={@open}
      on.select={@open = value}
    >
      view label(tab) {
        if tab is :stations { "District's stations" } else { "Team's reports" }
      }
    </tabs.Tabs>
    <tabs.Panel id="lists">
      match @open {
        :stations => <DistrictTable briefing={briefing}/>
        :reports => <TeamReports team_id={briefing.team_id}/>
      }
    </tabs.Panel>
  </div>
}

view TeamReports(team_id: Text) {
  live entries = Server.reports.of_team(team_id)

  <ReportTable entries={@entries} shows_team={false}/>
}
