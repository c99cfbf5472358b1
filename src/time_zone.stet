// The kiln's time zone, which decides when a new day begins for everyone.
import calls
import time { Date }
import tzdata
import server/backend { Staff, Tx }
import ./delays
import ./state { State }
import ./wording

pub data ZoneChoices { current: Text, all: List<Text> }

export query choices(_: Staff, db: State) -> ZoneChoices {
  ZoneChoices { current: db.time_zone, all: tzdata.names() }
}

export mutation set(_: Staff, edit db: State, edit tx: Tx, accepted_warning: Text, zone: Text) {
  if tzdata.load(zone) is none {
    fail calls.invalid("Choose one of the listed time zones.", field: "zone")
  }

  late_before = delays.lateness(db, db.today(tx.now))
  db.time_zone = zone
  today = db.today(tx.now)
  check_nothing_is_after(db, today)
  delays.settle(db, edit tx, today, late_before, accepted_warning)
}

// Otherwise the next run would be planned for a day on which the last was still in the kiln.
fn check_nothing_is_after(db: State, today: Date) {
  claim if succeeds {
    every (_, run) in db.runs.entries() { (run.stage.recorded_on() else today) <= today }
  }

  for (number, run) in db.runs.all().to_list() {
    if run.stage.recorded_on() is some(day) and day > today {
      fail calls.invalid(
        "It's only {wording.date(today)} there, and run {number} has been recorded on a later day. Try again tomorrow.",
        field: "zone",
      )
    }
  }
}
