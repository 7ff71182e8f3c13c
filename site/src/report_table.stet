// A table of reports, for one team or for the whole mission.
import fields
import locale
import extra/data_table { DataTable }
import widgets/dialog
import ../../src/reports { Entry }
import ./timed_phrase { TimedPhrase }

type Status = observed | refused | withdrawn

table Status.label(self) -> Str {
  :observed  => "Observed"
  :refused   => "Couldn't get in"
  :withdrawn => "Withdrawn"
}

// An entry, flattened so that the table can sort, search and filter it.
data Row {
  team_id: Text,
  number: Int,
  at: Moment,
  team: Text,
  author: Text,
  station: Text,
  place: Text,
  outcome: Text,
  detail: TimedPhrase,
  note: Text,
  status: Status,
}

Row is fields.Fields

fn Row.new(entry: Entry) -> Row {
  status = status_of(entry)
  Row {
    team_id: entry.team_id,
    number: entry.number,
    at: entry.at,
    team: entry.team,
    author: entry.author,
    station: entry.station.name,
    place: "{entry.station.kind} · {entry.station.code}",
    outcome: status.label(),
    detail: detail_of(entry),
    note: entry.note,
    status,
  }
}

fn status_of(entry: Entry) -> Status {
  if entry.withdrawn_by is not none { return :withdrawn }
  if entry.outcome is :completed(_) { :observed } else { :refused }
}

fn detail_of(entry: Entry) -> TimedPhrase {
  outcome = match entry.outcome {
    :completed(arrived) => TimedPhrase("Stayed", "{(entry.at - arrived).ms() / 60_000} min")
    :refused(reason) => TimedPhrase { words: reason.label }
  }

  name = entry.withdrawn_by else return outcome
  outcome.followed_by(". Withdrawn by {name}")
}

pub view ReportTable(entries: List<Entry>?, shows_team: Bool) {
  live columns = [
    data_table.column("station", "Station", also_shows: ["place"]),
    data_table.column("outcome", "Outcome", filter: true, also_shows: ["detail.words"]),
    if shows_team {
      data_table.column("team", "Team", filter: true, also_shows: ["author"])
    } else {
      data_table.column("author", "By")
    },
    data_table.column("at", "When", searchable: false),
    data_table.column("note", "Notes", sortable: false, cell_class: "wrap"),
    data_table.actions_column("Withdraw", width: 110),
  ]
  live rows = entries.map(all => all.map(entry => Row(entry)))
  live table = data_table.table(@rows, row => "{row.team_id}/{row.number}", @columns)

  <DataTable
    table={@table}
    label="Reports"
    empty="Check-outs and refused entries will be listed here."
  >
    view cell(row, field) {
      match field {
        "station" => <div class="two-lines" class.withdrawn={row.status is :withdrawn}>
          {row.station}<small>{row.place}</small>
        </div>
        "outcome" => <div class="two-lines">
          <span
            class="status"
            class.primary={row.status is :observed}
            class.danger={row.status is :refused}
          >
            {row.outcome}
          </span>
          <small>{row.detail.text()}</small>
        </div>
        "team" => <div class="two-lines">
          <a href="/teams/{row.team_id}">{row.team}</a><small>{row.author}</small>
        </div>
        "at" => <div class="two-lines">
          {locale.moment_time(row.at)}<small>{locale.moment_date(row.at)}</small>
        </div>
        "actions" => if row.status is not :withdrawn { <WithdrawButton row={row}/> }
        else => "{@table.cell_text(row, field)}"
      }
    }
  </DataTable>
}

view WithdrawButton(row: Row) {
  fn withdraw() {
    detail = "It stays in the log, but no longer counts. This can't be undone."
    if await dialog.confirm(
      "Withdraw the report on {row.station}?",
      detail: detail,
      accept: "Withdraw report",
      is_destructive: true,
    ) {
      await Server.reports.withdraw(row.team_id, row.number)
    }
  }

  <button
    class="ghost small"
    aria-label="Withdraw {row.team}'s report on {row.station}"
    on.click={await withdraw()}
  >
    "Withdraw"
  </button>
}
