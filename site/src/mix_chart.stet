// Each kind's share of the observed stations, drawn against its share of all stations.
import ../../share/mix { KindTally, Mix, Outlook, Standing, Tally }
import ./wording { percent_text, standing_text }

// With an `outlook`, each kind also has what's under way, and a bar for its expected share.
pub view MixChart(region: Mix, outlook: Outlook? = none) {
  // The longest bar fills the width, so that small gaps are as easy to see as they can be.
  live scale = region.kinds.map(row => longest_bar(row, region.total, outlook)).max() else 1

  <ul class="mix" class.with-outlook={outlook is not none} aria-label="Shares by kind">
    for row in region.kinds {
      <KindRow row={row} total={region.total} outlook={outlook} scale={max(@scale, 1)}/>
    }
  </ul>
}

fn longest_bar(row: KindTally, total: Tally, outlook: Outlook?) -> Int {
  kind = row.tally
  longest =
    max(mix.percent(kind.stations, total.stations), mix.percent(kind.observed, total.observed))
  ahead = outlook else return longest
  max(longest, ahead.expected_percent(row.kind))
}

view KindRow(row: KindTally, total: Tally, outlook: Outlook?, scale: Int) {
  live standing = Standing(row.tally, total)

  <li class.underseen={@standing.is_underseen()}>
    <div class="mix-title">
      <h3>{row.kind}</h3>
      <small>
        "{row.tally.observed.with_commas()} of {row.tally.stations.with_commas()} observed"
      </small>
      if outlook is some(ahead) {
        <span class="under-way">
          "{ahead.under_way.tally(row.kind).stations.with_commas()} under way"
        </span>
      }
      <span class="badge" class.warning={@standing.is_underseen()}>{standing_text(@standing)}</span>
    </div>
    <Bar
      class="of-all"
      label="Of all stations"
      part={row.tally.stations}
      whole={total.stations}
      scale={scale}
    />
    <Bar
      class="of-observed"
      label="Of those observed"
      part={row.tally.observed}
      whole={total.observed}
      scale={scale}
    />
    if outlook is some(ahead) {
      <Bar
        class="of-expected"
        label="With visits under way"
        part={ahead.observed_or_under_way_of(row.kind)}
        whole={ahead.observed_or_under_way()}
        scale={scale}
      />
    }
  </li>
}

view Bar(label: Str, part: Size, whole: Size, scale: Int, ...div) {
  <div ...>
    <span class="bar-label">{label}</span>
    <span class="bar-track">
      <span class="bar" style.width="{mix.percent(part, whole) * 100 / scale}%"></span>
    </span>
    <span class="bar-figure">{percent_text(part, whole)}</span>
  </div>
}
