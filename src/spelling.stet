// Each district and kind has one saved spelling. The mix and the check on a team's district compare
// them by their exact text, so a second spelling would split a kind, or shut a team out.
import unicode
import ./state { State }
import ./station { Label }

// The store's invariants call these two. They look only at the names that a change gave to a row.
pub fn new_kinds_agree(before: State, after: State) -> Bool {
  after.stations.all_new_values(before.stations, it => it.kind, it => kinds_agree(after, it))
}

pub fn new_districts_agree(before: State, after: State) -> Bool {
  State { stations, teams, .. } = after
  stations.all_new_values(before.stations, it => it.district, it => districts_agree(after, it))
    and teams.all_new_values(before.teams, it => it.district, it => districts_agree(after, it))
}

fn kinds_agree(db: State, name: Label) -> Bool {
  claim result == is_only_kind(db, name)

  db.stations_of(name).all(((_, it)) => it.kind == name)
}

fn districts_agree(db: State, name: Label) -> Bool {
  claim result == is_only_district(db, name)

  key = unicode.name_key(name)
  db.stations_in(name).all(((_, it)) => it.district == name)
    and db.teams
      .all_with_key(it => it.district, key)
      .to_list()
      .all(((_, it)) => it.district == name)
}

pub spec fn is_uniform(db: State) -> Bool {
  every one: Text {
    every other: Text {
      agree(db.stations.row(one)?.kind, db.stations.row(other)?.kind)
        and agree(db.stations.row(one)?.district, db.stations.row(other)?.district)
        and agree(db.stations.row(one)?.district, db.teams.row(other)?.district)
        and agree(db.teams.row(one)?.district, db.teams.row(other)?.district)
    }
  }
}

// Whether no station has this kind under another spelling.
pub spec fn is_only_kind(db: State, name: Label) -> Bool {
  every id: Text { agree(db.stations.row(id)?.kind, name) }
}

pub spec fn is_only_district(db: State, name: Label) -> Bool {
  every id: Text {
    agree(db.stations.row(id)?.district, name) and agree(db.teams.row(id)?.district, name)
  }
}

// Two names agree unless they're different spellings of the same one.
spec fn agree(one: Label?, other: Label?) -> Bool {
  (some(a), some(b)) = (one, other) else return true
  a == b or unicode.name_key(a) != unicode.name_key(b)
}
