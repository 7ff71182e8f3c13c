// The coordinator forms teams, and gives each a district.
import calls { Edit, Seen }
import unicode
import server/backend { Staff, Tx }
import ./account
import ./labels
import ./state { State }
import ./station { Label }
import ./team { Phone, Team }

pub data Details { name: Label, district: Label, phone: Phone = "" }

pub fn Details.new(saved: Team) -> Details {
  Details { name: saved.name, district: saved.district, phone: saved.phone }
}

pub data ListedTeam { key id: Text, details: Details, members: List<Text> }

export query list(_: Staff, db: State) -> List<ListedTeam> {
  db.teams.all().map(row => ListedTeam {
    id: row.key(),
    details: Details(row.value()),
    members: member_names(db, row.key()),
  })
}

pub fn member_names(db: State, team_id: Str) -> List<Text> {
  db.member_ids(team_id).map(user_id => account.name_of(db, user_id))
}

// The districts that a team can be sent to.
export query districts(_: Staff, db: State) -> List<Text> { labels.districts(db) }

export mutation add(_: Staff, edit db: State, edit tx: Tx, details: Details) -> Text {
  id = tx.new_id()
  save(edit db, id, details)
  id
}

export mutation update(_: Staff, edit db: State, id: Text, change: Edit<Details>) -> Details {
  save(edit db, id, change.over(Details(db.team(id))))
  Details(db.team(id))
}

export mutation remove(_: Staff, edit db: State, id: Text, seen: Seen<Details>) {
  seen.check_unchanged(Details(db.team(id)))
  for user_id in db.member_ids(id) { db.memberships.remove(user_id) }
  db.teams.remove(id)
}

fn save(edit db: State, id: Str, details: Details) {
  if db.teams.find(it => it.name, unicode.name_key(details.name)) is some((other_id, other))
      and other_id != id {
    fail calls.invalid("There's already a team called {other.name}.", field: "name")
  }

  district = labels.known_district(db, details.district)
    else fail calls.invalid("No station is listed in that district.", field: "district")

  db.teams.put(id, Team {
    name: unicode.trim(details.name),
    district,
    phone: unicode.trim(details.phone),
  })
}
