// An observer team, as it's saved.
import unicode
import server/store
import ./station { Label }

pub type Phone = Text where it.char_count() <= 30, "Keep the number to 30 characters."

pub data Team { name: Label, district: Label, phone: Phone }

pub data TeamIndexes { name: store.Index<Text>, district: store.Index<Text> }

pub TeamIndexes is store.Indexes<Text, Team> {
  fn add_keys(edit self, _id: Text, team: Team) {
    @name.add_unique(unicode.name_key(team.name))
    @district.add(unicode.name_key(team.district))
  }
}

// A membership is its team's id, saved under the user's. So nobody can be on two teams.
pub data MembershipIndexes { team: store.Index<Text> }

pub MembershipIndexes is store.Indexes<Text, Text> {
  fn add_keys(edit self, _user_id: Text, team_id: Text) { @team.add(team_id) }
}
