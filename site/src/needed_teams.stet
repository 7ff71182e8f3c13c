// The kinds that are falling behind, where their open stations are, and who could be sent there.
import ../../src/needs { Need }

pub view NeededTeams(entries: List<Need>) {
  if not entries.is_empty() {
    <section>
      <h2>"Where teams are needed"</h2>
      <p class="muted">"These kinds are behind their share, even with the visits under way."</p>
      <div class="needs">
        for need in entries { <NeedCard need={need}/> }
      </div>
    </section>
  }
}

view NeedCard(need: Need) {
  <article class="card need" aria-label="Teams for {need.kind} stations">
    <header>
      <h3>{need.kind}</h3>
      <span class="badge warning">"{need.points_behind} points behind"</span>
    </header>
    <h4>"Most open stations of this kind"</h4>
    <ul class="open-districts">
      for district in need.districts {
        open = district.open_stations.with_noun("open station", "open stations")
        <li>
          <span>{district.name}</span>
          <small>"{open} · {district.team_count.with_noun("team", "teams")}"</small>
        </li>
      }
    </ul>
    <h4>"Teams with none open in their district"</h4>
    <ul class="movable-teams">
      for team in need.teams {
        <li><a href="/teams/{team.id}">{team.name}</a><small>{team.district}</small></li>
      }
    </ul>
  </article>
}
