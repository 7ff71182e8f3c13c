// Each kind's share of the observed stations, drawn against its share of all stations.
import ../../share/mix { KindTally, Mix, Standing, Tally }
import ./wording { percent_text, standing_text }

pub view MixChart(region: Mix) {
  // The longest bar fills the width, so that small gaps are as easy to see as they can be.
  live scale = region.kinds.map(row => longest_bar(row.tally, region.total)).max() else 1

  <ul class="mix" aria-label="Shares by kind">
    for row in region.kinds {
      <KindRow row={row} total={region.total} scale={max(@scale, 1)}/>
    }
  </ul>
}

fn longest_bar(kind: Tally, total: Tally) -> Int {
  max(mix.percent(kind.stations, total.stations), mix.percent(kind.observed, total.observed))
}

view KindRow(row: KindTally, total: Tally, scale: Int) {
  live standing = Standing(row.tally, total)

  <li class.underseen={@standing.is_underseen()}>
    <div class="mix-title">
      <h3>{row.kind}</h3>
      <small>
        "{row.tally.observed.with_commas()} of {row.tally.stations.with_commas()} observed"
      </small>
      <span class="badge" class.warning={@standing.is_underseen()}>{standing_text(@standing)}</span>
    </div>
    <Bar
      class="of-all"
      label="Of all stations"
      part={row.tally.stations}
      whole={total.stations}
      scale={scale}
    />
    <Bar
      class="of-observed"
      label="Of those observed"
      part={row.tally.observed}
      whole={total.observed}
      scale={scale}
    />
  </li>
}

view Bar(label: Str, part: Size, whole: Size, scale: Int, ...div) {
  <div ...>
    <span class="bar-label">{label}</span>
    <span class="bar-track">
      <span class="bar" style.width="{mix.percent(part, whole) * 100 / scale}%"></span>
    </span>
    <span class="bar-figure">{percent_text(part, whole)}</span>
  </div>
}
