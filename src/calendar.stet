// The kiln's working weekdays, its changeover and its closures. Everyone can read them, and the
// kiln master keeps them.
import calls { Edit }
import fields
import time { Date }
import server/backend { Now, Staff, Tx, User }
import ./delays
import ./records { Changeover, Closure, ClosureKind, ClosureName, Routine, Weekdays }
import ./state { State }

pub data RoutineDetails { weekdays: Weekdays, changeover: Changeover }
pub data ClosureDetails { name: ClosureName, kind: ClosureKind, first_day: Date, last_day: Date }
pub data ListedClosure { key id: Int, closure: ClosureDetails }

pub ListedClosure is fields.Fields

pub data ShownCalendar { routine: RoutineDetails, closures: List<ListedClosure> }

fn RoutineDetails.new(routine: Routine) -> RoutineDetails {
  RoutineDetails { weekdays: routine.weekdays, changeover: routine.changeover }
}

export query current(_: User, db: State, now: Now) -> ShownCalendar {
  ShownCalendar {
    routine: RoutineDetails(db.routine),
    closures: listed_closures(db, db.today(now)),
  }
}

// The closures that haven't ended, soonest first.
pub fn listed_closures(db: State, today: Date) -> List<ListedClosure> {
  var listed = List<ListedClosure>()
  for row in db.closures.all() {
    Closure { name, kind, first_day, last_day } = row.value()
    if last_day < today { continue }
    listed.push(ListedClosure {
      id: row.key(),
      closure: ClosureDetails { name, kind, first_day, last_day },
    })
  }

  listed.sorted_by(it => it.closure.first_day)
}

export mutation change_routine(
  _: Staff,
  edit db: State,
  edit tx: Tx,
  accepted_warning: Text,
  details: Edit<RoutineDetails>,
) -> RoutineDetails {
  claim if succeeds {
    delays.was_warned(old db, db, (old db).today(tx.now), accepted_warning)
  }

  edited = details.over(RoutineDetails(db.routine))
  today = db.today(tx.now)
  late_before = delays.lateness(db, today)
  db.routine = Routine { weekdays: in_order(edited.weekdays), changeover: edited.changeover }
  delays.settle(db, edit tx, today, late_before, accepted_warning)
  RoutineDetails(db.routine)
}

// A form lists them in the order that they were ticked, and a caller might repeat one.
fn in_order(weekdays: Weekdays) -> Weekdays {
  Routine {}.weekdays.filter(weekday => weekdays.has(weekday))
}

// Returns the new closure's id.
export mutation add_closure(
  _: Staff,
  edit db: State,
  edit tx: Tx,
  accepted_warning: Text,
  details: ClosureDetails,
) -> Int {
  claim if succeeds {
    delays.was_warned(old db, db, (old db).today(tx.now), accepted_warning)
  }

  ClosureDetails { name, kind, first_day, last_day } = details
  today = db.today(tx.now)
  check_last_day(last_day, first_day, today)
  late_before = delays.lateness(db, today)
  db.last_closure += 1
  db.closures.insert(db.last_closure, Closure { name, kind, first_day, last_day })
  delays.settle(db, edit tx, today, late_before, accepted_warning)
  db.last_closure
}

fn check_last_day(last_day: Date, first_day: Date, today: Date) {
  if last_day < today {
    fail calls.invalid("That day has already passed.", field: "last_day")
  }

  if last_day < first_day {
    fail calls.invalid("That's before its first day.", field: "last_day")
  }

  if today.plus_months(60) is some(limit) and last_day > limit {
    fail calls.invalid("Choose a day in the next five years.", field: "last_day")
  }
}

// This only ever brings dates forward, so there's no warning to accept. `settle` makes sure of
// that.
export mutation remove_closure(_: Staff, edit db: State, edit tx: Tx, id: Int) {
  claim if succeeds { delays.was_warned(old db, db, (old db).today(tx.now), "") }

  if not db.closures.has(id) {
    fail calls.not_found("That closure has already been removed.")
  }

  today = db.today(tx.now)
  late_before = delays.lateness(db, today)
  db.closures.remove(id)
  delays.settle(db, edit tx, today, late_before, "")
}
