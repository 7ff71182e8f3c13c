// Every station in a team's district, for when the suggestion doesn't suit.
import icons { Icon }
import extra/data_table { DataTable, Query }
import widgets/dialog
import widgets/menus
import ../../src/field { Briefing, DistrictStation, Hold }
import ../../src/moves
import ./progress_badge { ProgressBadge, progress_column }
import ./refusal_dialog { RefusalDialog }
import ./wording { dotted }

pub view DistrictTable(briefing: Briefing) {
  var refusing: DistrictStation? = none
  var query = Query { page_size: 10 }

  live columns = [
    data_table.column("details.name", "Station", also_shows: ["details.code", "details.address"]),
    data_table.column("details.kind", "Kind", filter: true),
    progress_column(),
    data_table.actions_column("Go there", width: 170),
  ]
  live table = data_table.table(
    briefing.stations,
    station => station.id,
    @columns,
    @query,
    on.query: @query = value,
  )

  <DataTable
    table={@table}
    label="Stations in {briefing.team.district}"
    empty="No stations are listed in this district."
  >
    view cell(station, field) {
      match field {
        "details.name" => <div class="two-lines">
          {station.details.name}
          <small>{dotted([copy station.details.code, copy station.details.address])}</small>
        </div>
        "progress" => <ProgressBadge progress={station.progress}/>
        "actions" => <Choices
          briefing={briefing}
          station={station}
          on.refusal={@refusing = station}
        />
        else => "{@table.cell_text(station, field)}"
      }
    }
  </DataTable>
  if @refusing is some(station) {
    <RefusalDialog
      briefing={briefing}
      station_id={station.id}
      name={station.details.name}
      on.close={@refusing = none}
    />
  }
}

view Choices(briefing: Briefing, station: DistrictStation, on.refusal) {
  live name = station.details.name

  fn claim_it() {
    replacing = copy briefing.whereabouts.next?.station_id
    if station.is_unsafe {
      detail = "Talk to the coordinator before going."
      if not await dialog.confirm(
        "{@name} was reported unsafe",
        detail: detail,
        accept: "Claim anyway",
        is_destructive: true,
      ) {
        return
      }
    }

    await Server.moves.claim_next(briefing.team_id, station.id, replacing)
    show_cards()
  }

  fn check_in() {
    if station.hold is :taken {
      detail = "A second visit won't add to coverage, but do check in if you're there."
      if not await dialog.confirm(
        "Another team has taken {@name}",
        detail: detail,
        accept: "Check in anyway",
      ) {
        return
      }
    }

    await Server.moves.check_in(briefing.team_id, station.id)
    show_cards()
  }

  <div class="row-actions">
    match station.hold {
      :free => <button class="small" aria-label="Claim {@name}" on.click={await claim_it()}>
        "Claim"
      </button>
      :our_next => <span class="badge primary">"Next"</span>
      :our_visit => <span class="badge primary">"Here now"</span>
      :taken => <span class="badge">"Taken"</span>
    }
    <menus.Menu
      class="ghost icon small"
      aria-label="More for {@name}"
      disabled={station.hold is :our_visit}
    >
      view label() { <Icon name={icons.ellipsis}/> }
      <menus.MenuItem disabled={briefing.whereabouts.at is not none} on.click={await check_in()}>
        "Check in here"
      </menus.MenuItem>
      <menus.MenuItem on.click={on.refusal()}>"Couldn't get in…"</menus.MenuItem>
    </menus.Menu>
  </div>
}

// The table is far down the page on a phone, and what was chosen appears at the top.
fn show_cards() { Window.focus("stops") }
