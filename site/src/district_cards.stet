// A card for each district, with a square for each station that's filled in once it's observed.
import extra/data_table { Query }
import ../../share/mix { KindTally, Outlook }
import ../../src/coverage { District }

// A kind with more stations than this in one district is drawn as a bar.
const max_squares = 60

// `kinds` gives the order of each card's rows.
pub view DistrictCards(districts: List<District>, kinds: List<KindTally>) {
  <p class="legend">
    <span><i class="observed"></i>"Observed"</span>
    <span><i class="under-way"></i>"Under way"</span>
    <span><i class="refused"></i>"Couldn't get in"</span>
    <span><i></i>"Unvisited"</span>
  </p>
  <div class="districts">
    for district in districts { <DistrictCard district={district} kinds={kinds}/> }
  </div>
}

view DistrictCard(district: District, kinds: List<KindTally>) {
  live total = district.outlook.mix.total
  live filter = Query {}.with_filter("details.district", district.name, true).filter

  <article class="card district" aria-label={district.name}>
    <header>
      <h3><a href="/stations?filter={@filter}">{district.name}</a></h3>
      if district.team_count == 0 {
        <span class="badge warning">"No team"</span>
      } else {
        <small>{district.team_count.with_noun("team", "teams")}</small>
      }
    </header>
    <p>"{@total.observed} of {@total.stations} observed"</p>
    for row in kinds {
      tally = district.outlook.mix.tally(row.kind)
      if tally.stations == 0 { continue }
      <div class="kind">
        <span>{row.kind}</span>
        <Squares outlook={district.outlook} kind={row.kind}/>
        <span class="count">"{tally.observed}/{tally.stations}"</span>
      </div>
    }
  </article>
}

// A station that refused a team and is being tried again is only drawn as under way.
view Squares(outlook: Outlook, kind: Text) {
  live tally = outlook.mix.tally(kind)
  live under_way = outlook.under_way.tally(kind).stations
  live refused = outlook.expected.tally(kind).refused
  live unvisited = @tally.stations - @tally.observed - @under_way - @refused
  live under_way_text = if @under_way > 0 { "{@under_way} under way, " } else { "" }
  live label =
    "{@tally.observed} observed, {@under_way_text}{@refused} refused, {@unvisited} unvisited"

  if @tally.stations <= max_squares {
    <span class="squares" role="img" aria-label={@label}>
      for n in 0..@tally.observed { <i class="observed"></i> }
      for n in 0..@under_way { <i class="under-way"></i> }
      for n in 0..@refused { <i class="refused"></i> }
      for n in 0..@unvisited { <i></i> }
    </span>
  } else {
    <span class="strip" role="img" aria-label={@label}>
      <i class="observed" style.flex-grow="{@tally.observed}"></i>
      <i class="under-way" style.flex-grow="{@under_way}"></i>
      <i class="refused" style.flex-grow="{@refused}"></i>
      <i style.flex-grow="{@unvisited}"></i>
    </span>
  }
}
