// The coordinator's list of polling stations.
import calls { Edit, Seen }
import fields
import unicode
import server/backend { Staff, Tx }
import ../share/mix { Progress }
import ./labels
import ./position
import ./report
import ./spelling
import ./state { State }
import ./station { Address, Code, Name, Station }

pub type Label = station.Label

pub data Details { code: Code, name: Name, district: Label, kind: Label, address: Address = "" }

pub Details is fields.Fields

pub fn Details.new(saved: Station) -> Details {
  Station { code, name, district, kind, address } = saved
  Details { code, name, district, kind, address }
}

pub data ListedStation { key id: Text, details: Details, progress: Progress }

pub ListedStation is fields.Fields

export query list(_: Staff, db: State) -> List<ListedStation> {
  db.stations.all().map(row => ListedStation {
    id: row.key(),
    details: Details(row.value()),
    progress: report.progress(db.reports, row.key()),
  })
}

export mutation add(_: Staff, edit db: State, edit tx: Tx, details: Details) -> Text {
  id = tx.new_id()
  insert(edit db, id, details)
  id
}

export mutation update(_: Staff, edit db: State, id: Text, change: Edit<Details>) -> Details {
  claim if succeeds and spelling.is_uniform(old db) { spelling.is_uniform(db) }

  saved = db.station(id)
  details = change.over(Details(saved))
  edited = to_save(db, id, details)
  if edited.district != saved.district { check_free(db, id) }
  db.stations.put(id, edited)
  Details(db.station(id))
}

export mutation remove(_: Staff, edit db: State, id: Text, seen: Seen<Details>) {
  seen.check_unchanged(Details(db.station(id)))
  check_free(db, id)
  if report.mentions(db.reports, id) {
    fail calls.invalid("A team has reported on that station, so it has to stay on the list.")
  }

  db.stations.remove(id)
}

fn check_free(db: State, id: Str) {
  if position.is_taken(db.positions, id) {
    fail calls.invalid("A team is at that station or on its way, so it has to stay where it is.")
  }
}

pub fn insert(edit db: State, id: Str, details: Details) {
  claim if succeeds and spelling.is_uniform(old db) { spelling.is_uniform(db) }

  db.stations.insert(id, to_save(db, id, details))
}

fn to_save(db: State, id: Str, details: Details) -> Station {
  claim if succeeds and spelling.is_uniform(db) {
    spelling.is_only_district(db, result.district) and spelling.is_only_kind(db, result.kind)
  }

  if db.stations.find(it => it.code, unicode.name_key(details.code)) is some((other_id, other))
      and other_id != id {
    fail calls.invalid("{other.name} already has the code {other.code}.", field: "code")
  }

  known_kind = labels.known_kind(db, details.kind)
  if known_kind is none and not is_last_of_its_kind(db, id) { labels.check_room_for_kinds(db, 1) }
  Station {
    code: unicode.trim(details.code),
    name: unicode.trim(details.name),
    district: labels.known_district(db, details.district) else labels.tidy(details.district),
    kind: known_kind else labels.tidy(details.kind),
    address: unicode.trim(details.address),
  }
}

fn is_last_of_its_kind(db: State, id: Str) -> Bool {
  saved = db.stations.get(id) else return false
  db.stations.count_by(it => it.kind, unicode.name_key(saved.kind)) == 1
}
