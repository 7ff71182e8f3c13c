// The coordinator's settings for the mission, and the names of its districts and kinds.
import calls { Edit }
import server/backend { Staff, User }
import ./access
import ./labels
import ./mission { Minutes, Mission }
import ./state { State }
import ./station { Label, Station }
import ./team { Phone, Team }

pub data Settings { name: Label, phone: Phone, silence_minutes: Minutes }

fn Settings.new(saved: Mission) -> Settings {
  Settings { name: saved.name, phone: saved.phone, silence_minutes: saved.silence_minutes }
}

export query current(user: User, db: State) -> Settings {
  claim succeeds == access.is_on_mission(db, user)

  access.check_on_mission(db, user)
  Settings(db.mission)
}

export mutation update(_: Staff, edit db: State, change: Edit<Settings>) -> Settings {
  Settings { name, phone, silence_minutes } = change.over(Settings(db.mission))
  db.mission = Mission { name, phone, silence_minutes }
  Settings(db.mission)
}

pub data Names { districts: List<Text>, kinds: List<Text> }

export query names(_: Staff, db: State) -> Names {
  Names { districts: labels.districts(db), kinds: labels.kinds(db) }
}

pub type Grouping = district | kind

// A merge can't be undone, so it has to be asked for.
export mutation rename(
  _: Staff,
  edit db: State,
  grouping: Grouping,
  name: Text,
  new_name: Label,
  may_merge: Bool,
) {
  if Label.of(name) is not some(label) or known(db, grouping, label) != name {
    fail calls.not_found("{name} has been renamed or removed.")
  }

  var chosen = labels.tidy(new_name)
  if known(db, grouping, chosen) is some(other) and other != name {
    if not may_merge {
      fail calls.invalid("There's already a {grouping.name} called {other}.", field: "new_name")
    }

    chosen = other
  }

  match grouping {
    :district => rename_district(edit db, name, chosen)
    :kind => rename_kind(edit db, name, chosen)
  }
}

fn known(db: State, grouping: Grouping, typed: Label) -> Label? {
  match grouping {
    :district => labels.known_district(db, typed)
    :kind => labels.known_kind(db, typed)
  }
}

fn rename_district(edit db: State, name: Str, district: Label) {
  for (id, station) in db.stations_in(name) { db.stations.put(id, Station { ..station, district }) }
  for id in db.team_ids_in(name) { db.teams.put(id, Team { ..db.team(id), district }) }
}

fn rename_kind(edit db: State, name: Str, kind: Label) {
  for (id, station) in db.stations_of(name) { db.stations.put(id, Station { ..station, kind }) }
}
