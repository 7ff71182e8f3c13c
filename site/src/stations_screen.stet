// The coordinator's list of polling stations.
import icons { Icon }
import extra/data_table { DataTable, Query }
import ../../src/stations { ListedStation }
import ./downloads { DownloadButton, download_stations }
import ./import_dialog { ImportDialog }
import ./layout { Shell }
import ./progress_badge { ProgressBadge, progress_column }
import ./station_forms { NewStationDialog, StationEditor }

type OpenDialog = adding | importing | editing(id: Text)

view StationsScreen(
  edit search: Text = "",
  edit filter: Text = "",
  edit sort: Text = "",
  edit page: Int = 1,
  edit page_size: Int = 25,
) at "/stations" in Shell {
  live listed = await Server.stations.list()
  var open: OpenDialog? = none

  live columns = [
    data_table.column("details.name", "Station", also_shows: ["details.address"]),
    data_table.column("details.code", "Code"),
    data_table.column("details.district", "District", filter: true),
    data_table.column("details.kind", "Kind", filter: true),
    progress_column(),
    data_table.actions_column("Edit"),
  ]
  live query = Query {
    search: @search,
    filter: @filter,
    sort: @sort,
    page: @page,
    page_size: @page_size,
  }

  live table = data_table.table(
    @listed,
    station => station.id,
    @columns,
    @query,
    on.query: (@search, @filter, @sort, @page, @page_size) = value.parts(),
  )

  <title>"Stations"</title>
  <header>
    <hgroup>
      <h1>"Stations"</h1>
      <p>"List every polling station in the region, since the shares are measured against them."</p>
    </hgroup>
    if not @listed.is_empty() {
      <DownloadButton class="ghost wide-only" on.click={download_stations(@listed)}/>
    }
    <button on.click={@open = :importing}><Icon name={icons.upload}/>"Import"</button>
    <button class="primary" on.click={@open = :adding}>
      <Icon name={icons.plus}/>"Add stations"
    </button>
  </header>
  <DataTable table={@table} label="Stations" empty="No stations have been listed yet.">
    view cell(station, field) {
      match field {
        "details.name" => <div class="two-lines">
          {station.details.name}<small>{station.details.address}</small>
        </div>
        "progress" => <ProgressBadge progress={station.progress}/>
        "actions" => <EditButton station={station} on.click={@open = :editing(station.id)}/>
        else => "{@table.cell_text(station, field)}"
      }
    }
  </DataTable>

  match @open {
    some(:adding) => <NewStationDialog listed={@listed} on.close={@open = none}/>
    some(:importing) => <ImportDialog on.close={@open = none}/>
    some(:editing(id)) => if @listed.first_where(it => it.id == id) is some(station) {
      <StationEditor station={station} listed={@listed} on.close={@open = none}/>
    }
    none => {}
  }
}

view EditButton(station: ListedStation, ...button) {
  <button class="ghost icon small" aria-label="Edit {station.details.name}" ...>
    <Icon name={icons.pencil}/>
  </button>
}
