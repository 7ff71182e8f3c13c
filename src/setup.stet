// The coordinator's settings for the mission.
import calls { Edit }
import server/backend { Staff, User }
import ./access
import ./mission { Minutes, Mission }
import ./state { State }
import ./station { Label }
import ./team { Phone }

pub data Settings { name: Label, phone: Phone, silence_minutes: Minutes }

fn Settings.new(saved: Mission) -> Settings {
  Settings { name: saved.name, phone: saved.phone, silence_minutes: saved.silence_minutes }
}

export query current(user: User, db: State) -> Settings {
  access.check_on_mission(db, user)
  Settings(db.mission)
}

export mutation update(_: Staff, edit db: State, change: Edit<Settings>) -> Settings {
  Settings { name, phone, silence_minutes } = change.over(Settings(db.mission))
  db.mission = Mission { name, phone, silence_minutes }
  Settings(db.mission)
}
