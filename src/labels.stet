// Districts and kinds are typed freely. A name that's already in use keeps the spelling that it
// has, so that a stray capital or space can't split one kind in two.
import unicode
import ./state { State }
import ./station { Label }

pub fn district(db: State, typed: Label) -> Label {
  in_use = db.stations.all_with_key(it => it.district, unicode.name_key(typed)).limit(1).values()
  in_use.first()?.district else Text(unicode.trim(typed))
}

pub fn kind(db: State, typed: Label) -> Label {
  in_use = db.stations.all_with_key(it => it.kind, unicode.name_key(typed)).limit(1).values()
  in_use.first()?.kind else Text(unicode.trim(typed))
}
