// The kiln master may make lots late, since wood dries when it dries. But they never do it
// unawares.
import calls
import time { Date }
import server/backend { Tx }
import ../share/codes
import ./forecast
import ./lot_mail
import ./state { State }
import ./timetable

// How many days late each late lot is, by its number. It leaves out the lots of finished runs.
pub fn lateness(db: State, today: Date) -> Map<Int, Int> {
  claim every lot: Int {
    (result.get(lot) else 0) == forecast.days_late(db, today, lot)
  }

  var late = Map<Int, Int>()
  spans = timetable.spans(db, today)
  for run, span in spans {
    invariant every lot: Int {
      is_to_come = db.lots.row(lot)?.run is some(its_run) and _rest.has(its_run)
      (late.get(lot) else 0) == if is_to_come { 0 } else { forecast.days_late(db, today, lot) }
    }

    spec earlier = late
    for row in db.lots.all_with_key(it => it.run, run) {
      invariant every lot: Int {
        is_done = db.lots.row(lot)?.run == run and not _rest.rows_left().has(lot)
        (late.get(lot) else 0)
          == if is_done { forecast.days_late(db, today, lot) } else { earlier.get(lot) else 0 }
      }

      days = time.days_between(row.value().needed_by, span.ready)
      if days > 0 { late[row.key()] = days }
    }
  }

  late
}

// Call this after an edit. If that has made lots late, or later, this refuses it with a warning.
// Once that very warning has been accepted, it tells their buyers instead. So a lot that joined
// meanwhile gets a new warning.
pub fn settle(
  db: State,
  edit tx: Tx,
  today: Date,
  late_before: Map<Int, Int>,
  accepted_warning: Str,
) {
  claim if succeeds {
    every lot: Int {
      forecast.days_late(db, today, lot) <= max(0, late_before.get(lot) else 0)
        or warns_of(accepted_warning, lot, forecast.days_late(db, today, lot))
    }
  }

  var harmed = lateness(db, today)
  harmed.retain((lot, days) => days > (late_before.get(lot) else 0))
  if harmed.is_empty() { return }

  warning = warning_about(harmed)
  if warning != accepted_warning { fail calls.invalid(warning).with_code(codes.makes_lots_late) }
  for lot, _ in harmed { lot_mail.tell_buyer(db, edit tx, lot, :made_late) }
}

fn warning_about(harmed: Map<Int, Int>) -> Text {
  harmed.map((lot, days) => "Lot {lot} would be {days.with_noun("day", "days")} late.").join(" ")
}

// Whether this is the warning about some lots, of which this one would be this many days late.
pub spec fn warns_of(warning: Str, lot: Int, days: Int) -> Bool {
  any harmed: Map<Int, Int> {
    harmed.get(lot) is some(named) and named == days and warning == warning_about(harmed)
  }
}

// Whether every lot that a change has made late, or later, is in the warning that was accepted.
pub spec fn was_warned(before: State, after: State, today: Date, accepted_warning: Str) -> Bool {
  every lot: Int {
    forecast.days_late(after, today, lot) <= forecast.days_late(before, today, lot)
      or warns_of(accepted_warning, lot, forecast.days_late(after, today, lot))
  }
}
