// The kiln's time zone, which decides when a new day begins for everyone.
import calls
import tzdata
import server/backend { Staff }
import ./state { State }

pub data ZoneChoices { current: Text, all: List<Text> }

export query choices(_: Staff, db: State) -> ZoneChoices {
  ZoneChoices { current: db.time_zone, all: tzdata.names() }
}

export mutation set(_: Staff, edit db: State, zone: Text) {
  if tzdata.load(zone) is none {
    fail calls.invalid("Choose one of the listed time zones.", field: "zone")
  }

  db.time_zone = zone
}
