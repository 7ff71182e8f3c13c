// Checking out, reporting a refused entry, and the log that those leave.
import calls
import unicode
import server/backend { Staff, Tx, User }
import server/private_rows { Private }
import ../share/refusal { Reason }
import ./access { TeamPass }
import ./account
import ./moves
import ./position { Position }
import ./report { Report }
import ./state { State }
import ./stations { Details }

pub type Note = report.Note
pub type Outcome = report.Outcome

export mutation check_out(
  edit db: State,
  edit tx: Tx,
  team_id: Text,
  station_id: Text,
  note: Note = "",
) {
  pass = access.to_write(db, tx, team_id)
  current = pass.position(db)
  add(edit db, tx, pass, station_id, :completed(moves.arrival(current, station_id)), note)
  moves.save(edit db, tx, pass, Position { ..current, at: none })
}

// This ends the team's check-in or claim there, if it has one. `is_checked_in` is what the screen
// showed, so that someone whose teammate has just checked out is told.
export mutation report_refusal(
  edit db: State,
  edit tx: Tx,
  team_id: Text,
  station_id: Text,
  is_checked_in: Bool,
  reason: Reason,
  note: Note = "",
) {
  pass = access.to_write(db, tx, team_id)
  pass.check_in_district(db, station_id)
  var moved = pass.position(db).on_duty(tx.now).releasing(station_id)
  if is_checked_in { _ = moves.arrival(moved, station_id) }
  if moved.is_at(station_id) { moved.at = none }
  moved.lead = none
  add(edit db, tx, pass, station_id, :refused(reason), note)
  moves.save(edit db, tx, pass, moved)
}

fn add(edit db: State, tx: Tx, pass: TeamPass, station_id: Str, outcome: Outcome, note: Note) {
  number = db.reports.count_under(pass.team_id) + 1
  access.check_room_for_report(tx, number)
  made = Report { station_id, outcome, at: tx.now, note: unicode.trim(note), author_id: tx.user_id }
  db.reports.insert((pass.team_id, number), Private(pass.team_id, made))
}

export mutation withdraw(edit db: State, edit tx: Tx, team_id: Text, number: Int) {
  pass = access.to_write(db, tx, team_id)
  saved = pass.report(db, number) else fail calls.not_found("There's no such report.")
  if saved.withdrawn_by is not none { return }
  db.reports.put((team_id, number), Private(team_id, Report { ..saved, withdrawn_by: tx.user_id }))
}

// `author` and `withdrawn_by` are people's names.
pub data Entry {
  team_id: Text,
  number: Int,
  team: Text,
  station: Details,
  outcome: Outcome,
  at: Moment,
  note: Text,
  author: Text,
  withdrawn_by: Text?,
}

// A team's reports, newest first.
export query of_team(user: User, db: State, team_id: Text) -> List<Entry> {
  claim if succeeds {
    access.may_see(db, user, team_id) and result.all(it => it.team_id == team_id)
  }

  entries(db, access.to_read(db, user, team_id)).reversed()
}

// Every team's reports, newest first.
export query log(staff: Staff, db: State) -> List<Entry> {
  all = access.every_team(db, staff).flat_map(pass => entries(db, pass))
  all.sorted_by(entry => entry.at).reversed()
}

fn entries(db: State, pass: TeamPass) -> List<Entry> {
  pass.reports(db).map(((number, saved)) => Entry {
    team_id: pass.team_id,
    number,
    team: pass.team.name,
    station: Details(db.station(saved.station_id)),
    outcome: saved.outcome,
    at: saved.at,
    note: saved.note,
    author: account.name_of(db, saved.author_id),
    withdrawn_by: saved.withdrawn_by.map(user_id => account.name_of(db, user_id)),
  })
}
