// Every team's whereabouts, which only coordinators see.
import fields
import icons { Icon }
import locale
import extra/data_table { DataTable }
import widgets/dialog
import widgets/relative_time { RelativeTime }
import ../../src/teams
import ../../src/watch { SignOffs, WatchedTeam }
import ../../src/whereabouts { Whereabouts }
import ./layout { Shell }
import ./silent_teams { SilentTeams }
import ./team_forms { NewTeamDialog }
import ./timed_phrase { TimedPhrase }
import ./wording { members_text, place_text }

view TeamsScreen() at "/teams" in Shell {
  live board = await Server.watch.board()
  live districts = await Server.teams.districts()
  var is_adding = false
  var sign_offs: SignOffs? = none

  fn start_all() {
    detail = "Any that you don't hear from in time will be flagged as silent."
    if await dialog.confirm("Put every team on duty?", detail: detail, accept: "Put on duty") {
      await Server.watch.start_all()
    }
  }

  fn sign_all_off() {
    detail = "Their claims will be given up. A team stays on duty if it's at a station, or has set out and been silent too long."
    if await dialog.confirm("Sign every team off?", detail: detail, accept: "Sign off") {
      @sign_offs = await Server.watch.sign_all_off()
    }
  }

  <title>"Teams"</title>
  <header>
    <hgroup><h1>"Teams"</h1><p>"Only coordinators can see where every team is."</p></hgroup>
    if @board.any(team => team.whereabouts.due is none) {
      <button on.click={await start_all()}>"Put all on duty"</button>
    }
    if @board.any(team => team.whereabouts.due is not none) {
      <button on.click={await sign_all_off()}>"Sign all off"</button>
    }
    <button class="primary" disabled={@districts.is_empty()} on.click={@is_adding = true}>
      <Icon name={icons.plus}/>
      "New team"
    </button>
  </header>
  if @sign_offs is some(sign_offs) {
    <SignOffNotice sign_offs={sign_offs} on.dismiss={@sign_offs = none}/>
  }
  if @districts.is_empty() {
    <p class="alert">
      <span>
        "Each team works in a district, so " <a href="/stations">"list some stations"</a> " first."
      </span>
    </p>
  }
  <SilentTeams teams={@board}/>
  <TeamTable board={@board}/>
  if @is_adding {
    <NewTeamDialog districts={@districts} on.close={@is_adding = false}/>
  }
}

// The office works from this, so it isn't a toast, which would fade or follow them to other
// screens.
view SignOffNotice(sign_offs: SignOffs, on.dismiss) {
  SignOffs { count, still_on_duty } = sign_offs

  <div class="alert sign-offs" class.warning={not still_on_duty.is_empty()}>
    <p role="alert">
      if count == 0 {
        "No team was signed off."
      } else {
        "{count.with_noun("team", "teams")} signed off."
      }
      if not still_on_duty.is_empty() { " Still on duty: {still_on_duty.join(", ")}." }
    </p>
    <button class="ghost small" on.click={on.dismiss()}>"Dismiss"</button>
  </div>
}

// A team, flattened so that the table can sort, search and filter it. The search only finds what's
// here, so a cell has no words of its own.
data Row {
  id: Text,
  name: Text,
  members: Text,
  district: Text,
  place: Text,
  place_detail: TimedPhrase,
  last_heard: Moment?,
  never_heard_label: Text?,
  silent_label: Text?,
  is_on_duty: Bool,
  is_at_station: Bool,
}

Row is fields.Fields

fn Row.new(team: WatchedTeam) -> Row {
  whereabouts = team.whereabouts
  Row {
    id: team.id,
    name: team.details.name,
    members: members_text(team.members),
    district: team.details.district,
    place: place_text(team),
    place_detail: place_detail(whereabouts),
    last_heard: whereabouts.last_heard,
    never_heard_label: if whereabouts.last_heard is none { "Never" } else { none },
    silent_label: if team.silent_minutes is none { none } else { "Silent" },
    is_on_duty: whereabouts.due is not none,
    is_at_station: whereabouts.at is not none,
  }
}

fn place_detail(whereabouts: Whereabouts) -> TimedPhrase {
  stop = whereabouts.at else whereabouts.next else return TimedPhrase {}
  since = TimedPhrase("Since", locale.moment_time(stop.since))
  (some(_), some(next)) = (whereabouts.at, whereabouts.next) else return since
  since.followed_by(", then {next.station.name}")
}

view TeamTable(board: List<WatchedTeam>) {
  live columns = [
    data_table.column("name", "Team", also_shows: ["members"]),
    data_table.column("district", "District", filter: true, cell_class: "card-top"),
    data_table.column("place", "Whereabouts", also_shows: ["place_detail.words"]),
    data_table.column("last_heard", "Last heard", searchable: false, also_shows: [
      "never_heard_label", "silent_label",
    ]),
  ]
  live rows = board.map(team => Row(team))
  live table = data_table.table(@rows, row => row.id, @columns, default_sort: "name")

  <DataTable table={@table} label="Teams" empty="No teams have been formed yet.">
    view cell(row, field) {
      match field {
        "name" => <div class="two-lines">
          <a class="row-link" href="/teams/{row.id}">{row.name}</a><small>{row.members}</small>
        </div>
        "place" => <div class="two-lines">
          <span class="status" class.primary={row.is_at_station} class.muted={not row.is_on_duty}>
            {row.place}
          </span>
          <small>{row.place_detail.text()}</small>
        </div>
        "last_heard" => <span class="row">
          if row.last_heard is some(at) { <RelativeTime at={at} is_past={true}/> }
          if row.never_heard_label is some(label) { {label} }
          if row.silent_label is some(label) { <span class="badge danger">{label}</span> }
        </span>
        else => "{@table.cell_text(row, field)}"
      }
    }
  </DataTable>
}
