// A polling station, as it's saved.
import unicode
import server/store

// A form shows the message that follows each `where`.
pub type Code = Text
  where not unicode.trim(it).is_empty() and it.char_count() <= 20,
    "Enter a code of up to 20 characters."

pub type Name = Text
  where not unicode.trim(it).is_empty() and it.char_count() <= 100,
    "Enter a name of up to 100 characters."

// A short name, as of a district, a kind, a team or the mission.
pub type Label = Text
  where not unicode.trim(it).is_empty() and it.char_count() <= 40,
    "Enter a name of up to 40 characters."

pub type Address = Text where it.char_count() <= 200, "Keep the address to 200 characters."

// A district or a kind isn't saved by itself, so each lasts while it's in use.
pub data Station { code: Code, name: Name, district: Label, kind: Label, address: Address }

// Each key is a `name_key`, so "Rural" and "rural" are the same kind.
pub data StationIndexes {
  code: store.Index<Text>,
  district: store.Index<Text>,
  kind: store.Index<Text>,
}

pub StationIndexes is store.Indexes<Text, Station> {
  fn add_keys(edit self, _id: Text, station: Station) {
    @code.add_unique(unicode.name_key(station.code))
    @district.add(unicode.name_key(station.district))
    @kind.add(unicode.name_key(station.kind))
  }
}
