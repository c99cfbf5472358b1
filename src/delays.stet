// The kiln master may make lots late, since wood dries when it dries. But they never do it
// unawares.
import calls
import time { Date }
import ../share/codes
import ./state { State }
import ./timetable

// How many days late each late lot is, by its number. It leaves out the lots of finished runs.
pub fn lateness(db: State, today: Date) -> Map<Int, Int> {
  var late = Map<Int, Int>()
  for run, span in timetable.spans(db, today) {
    for row in db.lots.all_with_key(it => it.run, run) {
      days = time.days_between(row.value().needed_by, span.ready)
      if days > 0 { late[row.key()] = days }
    }
  }

  late
}

// Call this after an edit. If that has made a lot late, or later, this refuses it with a warning,
// unless that very warning has been accepted. So a lot that joined meanwhile gets a new one.
pub fn check_accepted(db: State, today: Date, late_before: Map<Int, Int>, accepted_warning: Str) {
  var harms = List<Text>()
  for lot, days in lateness(db, today) {
    if days > (late_before.get(lot) else 0) {
      harms.push("Lot {lot} would be {days.with_noun("day", "days")} late.")
    }
  }

  warning = harms.join(" ")
  if not harms.is_empty() and warning != accepted_warning {
    fail calls.invalid(warning).with_code(codes.makes_lots_late)
  }
}
