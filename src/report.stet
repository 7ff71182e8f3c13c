// How a visit ended, as it's saved, and what that means for its station.
import server/private_rows { Private }
import server/store
import ../share/mix { Progress }
import ../share/refusal { Reason }

pub type Note = Text where it.char_count() <= 1_000, "Keep the note to 1,000 characters."

// Reports are never deleted, and the coordinator's log reads them all. A team that visited 30
// stations a day for a month would still be under this.
pub const max_per_team = 1_000

pub type Outcome = completed(arrived: Moment) | refused(Reason)

pub data Report {
  station_id: Text,
  outcome: Outcome,
  at: Moment,
  note: Note,
  author_id: Text,
  withdrawn_by: Text? = none,
}

// These are private to this module, so that no query can find out which team went to a station.
// `mentioned` has every report, and the others leave out those that were withdrawn.
pub type ReportIndexes {
  mentioned: store.Index<Text>,
  completed: store.Index<Text>,
  refused: store.Index<Text>,
  unsafe: store.Index<Text>,
}

pub ReportIndexes is store.Indexes<(Text, Int), Private<Report>> {
  fn add_keys(edit self, _key: (Text, Int), stored: Private<Report>) {
    report = stored.read_for_index(@mentioned)
    @mentioned.add(report.station_id)
    if report.withdrawn_by is not none { return }
    match report.outcome {
      :completed(_) => @completed.add(report.station_id)
      :refused(:unsafe) => @unsafe.add(report.station_id)
      :refused(_) => @refused.add(report.station_id)
    }
  }
}

// By team id and number. Each team numbers its own, so gaps can't show how busy the others are.
pub type Reports = store.Table<(Text, Int), Private<Report>, store.InMemory, ReportIndexes>

pub fn mentions(reports: Reports, station_id: Str) -> Bool {
  reports.count_by(it => it.mentioned, station_id) > 0
}

pub fn is_unsafe(reports: Reports, station_id: Str) -> Bool {
  claim result == (any key: (Text, Int) {
    standing_outcome(reports, key, station_id) is some(:refused(:unsafe))
  })

  reports.count_by(it => it.unsafe, station_id) > 0
}

pub fn progress(reports: Reports, station_id: Str) -> Progress {
  // A station is observed just when a completed visit to it stands. So no number of refused entries
  // makes it so, and a second visit changes nothing.
  claim (result is :observed) == (any key: (Text, Int) {
    standing_outcome(reports, key, station_id) is some(:completed(_))
  })

  if reports.count_by(it => it.completed, station_id) > 0 { return :observed }
  if is_unsafe(reports, station_id) { return :unsafe }
  if reports.count_by(it => it.refused, station_id) > 0 { :refused } else { :unvisited }
}

pub spec fn under(reports: Reports, key: (Text, Int)) -> Report? {
  stored = try reports.row(key)
  stored.read(private_rows.read_as(stored.owner))
}

// Whether one of this team's standing reports says that it couldn't get into the station.
pub spec fn was_refused(reports: Reports, team_id: Text, station_id: Str) -> Bool {
  any number: Int {
    standing_outcome(reports, (team_id, number), station_id) is some(:refused(_))
  }
}

// The outcome of the report with this key, if it's about this station and hasn't been withdrawn.
spec fn standing_outcome(reports: Reports, key: (Text, Int), station_id: Str) -> Outcome? {
  report = try under(reports, key)
  if report.station_id == station_id and report.withdrawn_by is none {
    report.outcome
  } else {
    none
  }
}
