// The kiln master may make lots late, since wood dries when it dries. But they never do it
// unawares.
import calls
import time { Date }
import server/backend { Tx }
import ../share/codes
import ./lot_mail
import ./state { State }
import ./timetable

// How many days late each late lot is, by its number. It leaves out the lots of finished runs.
pub fn lateness(db: State, today: Date) -> Map<Int, Int> {
  var late = Map<Int, Int>()
  for run, span in timetable.spans(db, today) {
    for row in db.lots.all_with_key(it => it.run, run) {
      days = time.days_between(row.value().needed_by, span.ready)
      if days > 0 { late[row.key()] = days }
    }
  }

  late
}

// Call this after an edit. If that has made lots late, or later, this refuses it with a warning.
// Once that very warning has been accepted, it tells their buyers instead. So a lot that joined
// meanwhile gets a new warning.
pub fn settle(
  db: State,
  edit tx: Tx,
  today: Date,
  late_before: Map<Int, Int>,
  accepted_warning: Str,
) {
  var harmed = lateness(db, today)
  harmed.retain((lot, days) => days > (late_before.get(lot) else 0))
  if harmed.is_empty() { return }

  warning =
    harmed.map((lot, days) => "Lot {lot} would be {days.with_noun("day", "days")} late.").join(" ")
  if warning != accepted_warning { fail calls.invalid(warning).with_code(codes.makes_lots_late) }
  for lot, _ in harmed { lot_mail.tell_buyer(edit tx, lot, :made_late) }
}
