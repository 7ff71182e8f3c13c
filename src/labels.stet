// Districts and kinds are typed freely. A name that's already in use keeps the spelling that it
// has, so that a stray capital or space can't split one kind in two.
import unicode
import extra/text_order
import ./state { State }
import ./station { Label }

// A team keeps its district in use, even if all of the stations there have been removed.
pub fn known_district(db: State, typed: Str) -> Label? {
  key = unicode.name_key(typed)
  stations = db.stations.all_with_key(it => it.district, key).limit(1).values()
  if stations.first() is some(station) { return station.district }
  db.teams.all_with_key(it => it.district, key).limit(1).values().first()?.district
}

pub fn known_kind(db: State, typed: Str) -> Label? {
  db.stations.all_with_key(it => it.kind, unicode.name_key(typed)).limit(1).values().first()?.kind
}

// Every district, in alphabetical order.
pub fn districts(db: State) -> List<Text> {
  var names = Set<Text>()
  for row in db.stations.all() { _ = names.add(row.value().district) }
  for row in db.teams.all() { _ = names.add(row.value().district) }
  var sorted = names.into_list()
  text_order.sort_by(edit sorted, name => name)
  sorted
}
