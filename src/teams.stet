// The coordinator forms teams, and gives each a district.
import calls { Edit, Seen }
import unicode
import server/backend { Staff, Tx }
import server/private_rows { Private }
import ./access { TeamPass }
import ./account
import ./labels
import ./moves
import ./position { Position }
import ./spelling
import ./standing_down
import ./state { State }
import ./station { Label }
import ./team { Phone, Team }

pub data Details { name: Label, district: Label, phone: Phone = "" }

pub fn Details.new(saved: Team) -> Details {
  Details { name: saved.name, district: saved.district, phone: saved.phone }
}

pub data ListedTeam { key id: Text, details: Details, members: List<Text> }

export query list(_: Staff, db: State) -> List<ListedTeam> {
  db.teams.all().map(row => ListedTeam {
    id: row.key(),
    details: Details(row.value()),
    members: member_names(db, row.key()),
  })
}

pub fn member_names(db: State, team_id: Str) -> List<Text> {
  db.member_ids(team_id).map(user_id => account.name_of(db, user_id))
}

// The districts that a team can be sent to.
export query districts(_: Staff, db: State) -> List<Text> { labels.districts(db) }

// A team starts on duty, so that one which is never heard from is noticed too.
export mutation add(_: Staff, edit db: State, edit tx: Tx, details: Details) -> Text {
  id = tx.new_id()
  save(edit db, id, details)
  db.positions.insert(id, Private(id, Position { quiet_since: tx.now }))
  id
}

export mutation update(
  _: Staff,
  edit db: State,
  edit tx: Tx,
  id: Text,
  change: Edit<Details>,
) -> Details {
  pass = access.to_write(db, tx, id)
  save(edit db, id, change.over(Details(pass.team)))
  if db.team(id).district != pass.team.district { moves.leave_district(edit db, tx, pass) }
  Details(db.team(id))
}

export mutation remove(_: Staff, edit db: State, edit tx: Tx, id: Text, seen: Seen<Details>) {
  pass = access.to_write(db, tx, id)
  standing_down.check_allowed(db, tx, pass)
  seen.check_unchanged(Details(pass.team))
  if db.reports.count_under(id) > 0 {
    fail calls.invalid("That team has made reports, so it can't be removed. Sign it off instead.")
  }

  moves.leave_district(edit db, tx, pass)
  for user_id in db.member_ids(id) { db.memberships.remove(user_id) }
  db.positions.remove(id)
  db.teams.remove(id)
}

fn save(edit db: State, id: Str, details: Details) {
  claim if succeeds and spelling.is_uniform(old db) { spelling.is_uniform(db) }

  if db.teams.find(it => it.name, unicode.name_key(details.name)) is some((other_id, other))
      and other_id != id {
    fail calls.invalid("There's already a team called {other.name}.", field: "name")
  }

  district = labels.known_district(db, details.district)
    else fail calls.invalid("No station is listed in that district.", field: "district")

  db.teams.put(id, Team {
    name: unicode.trim(details.name),
    district,
    phone: unicode.trim(details.phone),
  })
}
