// The kiln master queues runs, and changes them until they start.
import calls { Edit }
import time { Date }
import server/backend { Now, Staff, Tx }
import ./access
import ./delays
import ./records { Bundles, Run }
import ./state { State }
import ./timetable

// A run with no `not_before` starts as soon as the kiln is free.
pub data RunPlan { capacity: Bundles, not_before: Date? = none }

pub fn RunPlan.new(run: Run) -> RunPlan {
  RunPlan { capacity: run.capacity, not_before: run.not_before }
}

// Puts a run at the end of the queue, and returns its number.
export mutation add_run(_: Staff, edit db: State, now: Now, plan: RunPlan) -> Int {
  check_earliest_start(plan.not_before, db.today(now))
  db.last_run += 1
  number = db.last_run
  db.runs.insert(number, Run { turn: number, not_before: plan.not_before, capacity: plan.capacity })
  number
}

export mutation change_run(
  _: Staff,
  edit db: State,
  edit tx: Tx,
  number: Int,
  accepted_warning: Text,
  change: Edit<RunPlan>,
) -> RunPlan {
  run = access.queued_run(db, number)
  plan = change.over(RunPlan(run))
  today = db.today(tx.now)
  if plan.not_before != run.not_before { check_earliest_start(plan.not_before, today) }
  if plan.capacity < run.load {
    fail calls.invalid("Run {number} already holds {run.load} bundles.", field: "capacity")
  }

  late_before = delays.lateness(db, today)
  db.runs.put(number, Run { ..run, not_before: plan.not_before, capacity: plan.capacity })
  delays.settle(db, edit tx, today, late_before, accepted_warning)
  plan
}

export mutation reorder(
  _: Staff,
  edit db: State,
  edit tx: Tx,
  old_order: List<Int>,
  new_order: List<Int>,
  accepted_warning: Text,
) {
  if old_order != timetable.queued_runs(db) {
    fail calls.invalid("The queue has changed since you looked. Close this, and start again.")
  }

  if new_order.sorted() != old_order.sorted() { fail calls.invalid("List each queued run once.") }
  today = db.today(tx.now)
  late_before = delays.lateness(db, today)

  // These turns are all lower than the next run's number, so that run will still go last.
  for turn, number in new_order {
    invariant every run: Int { db.runs.row(run)?.stage == (old db).runs.row(run)?.stage }

    db.runs.put(number, Run { ..db.run(number), turn })
  }

  delays.settle(db, edit tx, today, late_before, accepted_warning)
}

export mutation remove_run(_: Staff, edit db: State, number: Int) {
  if access.queued_run(db, number).load > 0 {
    fail calls.invalid("Run {number} has lots in it. Take them out before you remove it.")
  }

  db.runs.remove(number)
  _ = db.departures.remove_range(:under(number))
}

// A mistyped year would push back every later run, or even off the end of the calendar.
fn check_earliest_start(not_before: Date?, today: Date) {
  day = not_before else return
  if day < today {
    fail calls.invalid("That day has already passed.", field: "not_before")
  }

  if today.months_until(day) >= 60 {
    fail calls.invalid("Choose a day in the next five years.", field: "not_before")
  }
}
