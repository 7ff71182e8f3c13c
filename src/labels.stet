// Districts and kinds are typed freely. A name that's already in use keeps the spelling that it
// has, so that a stray capital or space can't split one kind in two.
import calls
import unicode
import extra/text_order
import ./spelling
import ./state { State }
import ./station { Label }

// Each kind is a row in every team's chart. More than this usually means that a sheet's columns
// were mixed up.
const max_kinds = 20

// How a new name is saved. The page shows any run of whitespace as one space, so it's saved as one.
pub fn tidy(typed: Label) -> Label {
  var spaced = ""
  for char in unicode.trim(typed).chars {
    spaced.push_char(if char.is_space() { ' ' } else { char })
  }

  Label(spaced.words().list().join(" "))
}

// These two look for the name as it's typed first, since an earlier release may have saved it so.
pub fn known_district(db: State, typed: Label) -> Label? {
  claim if spelling.is_uniform(db) { spelling.is_only_district(db, result else tidy(typed)) }

  find_district(db, typed) else find_district(db, tidy(typed))
}

pub fn known_kind(db: State, typed: Label) -> Label? {
  claim if spelling.is_uniform(db) { spelling.is_only_kind(db, result else tidy(typed)) }

  find_kind(db, typed) else find_kind(db, tidy(typed))
}

// A team keeps its district in use, even if all of the stations there have been removed.
fn find_district(db: State, typed: Label) -> Label? {
  claim if result is some(known) { unicode.name_key(known) == unicode.name_key(typed) }
  claim if spelling.is_uniform(db) { spelling.is_only_district(db, result else typed) }

  key = unicode.name_key(typed)
  stations = db.stations.all_with_key(it => it.district, key).limit(1).values()
  if stations.first() is some(station) { return station.district }
  db.teams.all_with_key(it => it.district, key).limit(1).values().first()?.district
}

fn find_kind(db: State, typed: Label) -> Label? {
  claim if result is some(known) { unicode.name_key(known) == unicode.name_key(typed) }
  claim if spelling.is_uniform(db) { spelling.is_only_kind(db, result else typed) }

  db.stations.all_with_key(it => it.kind, unicode.name_key(typed)).limit(1).values().first()?.kind
}

// Every district, in alphabetical order.
pub fn districts(db: State) -> List<Text> {
  of_stations = db.stations.all().map(row => row.value().district)
  of_teams = db.teams.all().map(row => row.value().district)
  var names = Set.of(of_stations + of_teams).into_list()
  text_order.sort_by(edit names, name => name)
  names
}

pub fn kinds(db: State) -> List<Text> {
  Set.of(db.stations.all().map(row => row.value().kind)).into_list()
}

pub fn check_room_for_kinds(db: State, added: Int) {
  if kinds(db).size + added > max_kinds {
    fail calls.invalid("A mission can have up to {max_kinds} kinds of station.")
  }
}

// Keeps the first spelling of each name, as it would be saved.
pub fn distinct(names: [Label]) -> List<Text> {
  var seen = Set<Text>()
  names.map(name => Text(tidy(name))).filter(name => seen.add(unicode.name_key(name)))
}
