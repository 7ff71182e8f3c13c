// The spreadsheets that a coordinator can download, for the mission's final report.
import browser
import csv
import icons { Icon }
import ../../src/reports { Entry }
import ../../src/stations { Details, ListedStation }

pub view DownloadButton(...button) {<button ...><Icon name={icons.download}/>"Download"</button>}

// This can be imported again as it is, unless a station has a line break in it.
pub fn download_stations(listed: [ListedStation]) {
  rows =
    listed.map(it => station_cells(it.details) + [copy it.details.address, Text(it.progress.label)])
  download("stations.csv", station_columns + ["address", "status"], rows)
}

// The times are in UTC.
pub fn download_reports(entries: [Entry]) {
  columns: List<Text> = ["team", "outcome", "arrived", "reported", "by", "withdrawn by", "notes"]
  download("reports.csv", station_columns + columns, entries.map(entry => report_cells(entry)))
}

const station_columns: List<Text> = ["code", "name", "district", "kind"]

fn station_cells(station: Details) -> List<Text> {
  [station.code, station.name, station.district, station.kind]
}

fn report_cells(entry: Entry) -> List<Text> {
  (outcome, arrived): (Text, Text) = match entry.outcome {
    :completed(since) => ("Observed", "{since}")
    :refused(reason) => (reason.label, "")
  }

  // A withdrawn visit mustn't be counted by someone who filters on the outcome alone.
  standing: Text = if entry.withdrawn_by is none { outcome } else { "Withdrawn" }
  rest: List<Text> = [
    entry.team,
    standing,
    arrived,
    "{entry.at}",
    entry.author,
    entry.withdrawn_by else "",
    entry.note,
  ]
  station_cells(entry.station) + rest
}

fn download(name: Str, columns: [Text], rows: [List<Text>]) {
  var sheet = csv.Writer.for_people(',', [:words])
  sheet.write_row(columns)
  for row in rows { sheet.write_row(row) }

  // Without the byte order mark, Excel misreads accents.
  Files.download(File(["\u{feff}{sheet.take_text()}"], name))
}
