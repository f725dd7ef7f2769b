// The club's own settings, which only a secretary may change.
import calls { Edit }
import text_search
import tzdata
import server/backend { Staff }
import ../share/visible
import ./state { Club, ClubName, State }

pub data Settings { name: ClubName, time_zone: Text? = none, reminds_automatically: Bool = false }

fn settings_of(club: Club) -> Settings {
  Settings {
    name: club.name,
    time_zone: club.time_zone,
    reminds_automatically: club.reminds_automatically,
  }
}

export query settings(_: Staff, db: State) -> Settings { settings_of(db.club) }

export mutation update(_: Staff, edit db: State, change: Edit<Settings>) -> Settings {
  Settings { name, time_zone, reminds_automatically } = change.over(settings_of(db.club))
  visible.check_name(name, was: db.club.name, field: "name")
  if time_zone is some(zone) and tzdata.load(zone) is none {
    fail calls.invalid("Choose a time zone from the list.", field: "time_zone")
  }

  db.club = Club { name, time_zone, reminds_automatically }
  settings_of(db.club)
}

export query time_zones(_: Staff, search: Text) -> List<Text> {
  var found = tzdata.names().filter(name => text_search.contains(name, search.replace(" ", "_")))
  found.truncate(min(found.size, 20))
  found
}
