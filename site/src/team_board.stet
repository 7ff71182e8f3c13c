// One team's day. Its members work from this, and a coordinator can open it for any team.
import ../../src/coverage
import ../../src/field { Briefing }
import ./duty_bar { DutyBar }
import ./mix_chart { MixChart }
import ./stop_cards { StopCards }

// `children` are the buttons beside the team's name.
pub view TeamBoard(briefing: Briefing, children: view()) {
  live region = Server.coverage.region()
  live members = if briefing.members.is_empty() {
    "No members yet"
  } else {
    briefing.members.join(", ")
  }

  <title>{briefing.team.name}</title>
  <header>
    <hgroup><h1>{briefing.team.name}</h1><p>"{briefing.team.district} · {@members}"</p></hgroup>
    children()
  </header>
  <div class="columns">
    <div class="stack">
      <DutyBar briefing={briefing}/>
      <StopCards briefing={briefing} region={@region}/>
    </div>
    <div class="card stack">
      <h2>"The region so far"</h2>
      if @region is some(shares) { <MixChart region={shares}/> }
    </div>
  </div>
}
