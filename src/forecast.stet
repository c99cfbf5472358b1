// What the saved rows say about when each queued run will be ready, as NOTES.md words it. This is
// only for claims, and never runs. Days are counted as in schedule.stet.
import time { Date }
import ./records { Lot }
import ./state { State }
import ./workdays { Calendar, Gap }

// ## The queue's order

pub spec fn is_queued(db: State, run: Int) -> Bool {
  db.runs.row(run) is some(saved) and saved.stage is :queued
}

pub spec fn turn(db: State, run: Int) -> Int { db.runs.row(run)?.turn else 0 }

pub spec fn goes_before(db: State, run: Int, other: Int) -> Bool {
  turn(db, run) < turn(db, other) or (turn(db, run) == turn(db, other) and run < other)
}

pub spec fn is_queue_order(db: State, runs: [Int]) -> Bool {
  (every run in runs { is_queued(db, run) })
    and (every run: Int {
      if is_queued(db, run) { runs.has(run) }
    })
    and every j in 0..runs.size {
      every i in 0..j { goes_before(db, runs[i], runs[j]) }
    }
}

// The queued runs' numbers, from the first to go into the kiln to the last.
pub spec fn order(db: State) -> List<Int> {
  opaque

  claim is_queue_order(db, result)

  lined_up(db, db.runs.entries().map(entry => entry.0).filter(run => is_queued(db, run)))
}

// A proof can't call std's sorts on a list of any size.
spec fn lined_up(db: State, runs: [Int]) -> List<Int> {
  claim every run in result { runs.has(run) }
  claim every run in runs { result.has(run) }
  claim every j in 0..result.size {
    every i in 0..j { goes_before(db, result[i], result[j]) }
  }

  last = runs.last() else return []
  others = lined_up(db, runs[..runs.size - 1])
  others.filter(run => goes_before(db, run, last))
    + [last]
    + others.filter(run => goes_before(db, last, run))
}

pub proof fn there_is_one_order(db: State, runs: [Int]) {
  require is_queue_order(db, runs)
  claim identical(runs, order(db))

  same_members_sorted(runs, order(db), (run, other) => goes_before(db, run, other))
}

// ## Room

pub spec fn lots_in(db: State, run: Int) -> List<(Int, Lot)> {
  db.lots.entries().filter(entry => entry.1.run == run)
}

pub spec fn room(db: State, run: Int) -> Int {
  (db.runs.row(run)?.capacity else 0) - lots_in(db, run).sum(entry => entry.1.bundles)
}

// ## Dates

pub spec fn calendar(db: State) -> Calendar {
  opaque

  // A proof's lists have no limit, but no server could hold more closures than a Calendar does.
  gaps = db.closures.entries().map(entry => Gap.of(entry.1))
  Calendar { routine: db.routine, gaps: if gaps.size <= Size.max_items() { gaps } else { [] } }
}

spec fn largest(numbers: [Int], at_least: Int) -> Int {
  claim result >= at_least and every number in numbers { number <= result }
  claim result == at_least or numbers.has(result)

  last = numbers.last() else return at_least
  max(largest(numbers[..numbers.size - 1], at_least), last)
}

pub spec fn drying_days(db: State, kind: Int) -> Int { db.kinds.row(kind)?.days else 0 }

// A run lasts as long as its slowest lot needs, and an empty run takes no days.
pub spec fn run_days(db: State, run: Int) -> Int {
  opaque

  claim result >= 0
  claim every number: Int {
    if db.lots.row(number) is some(lot) and lot.run == run { drying_days(db, lot.kind) <= result }
  }

  claim result == 0 or any number: Int {
    db.lots.row(number) is some(lot) and lot.run == run and drying_days(db, lot.kind) == result
  }

  largest(
    db.lots.entries().map(((_, lot)) => if lot.run == run { drying_days(db, lot.kind) } else { 0 }),
    0,
  )
}

// When a drying run that's due on this day is ready.
pub spec fn comes_out_on(db: State, today: Date, due_on: Date) -> Int {
  calendar(db).working_from(max(today.day_number(), due_on.day_number()))
}

// When the changeover after this run ends. For a run that hasn't started, this is today.
pub spec fn frees_kiln_on(db: State, today: Date, run: Int) -> Int {
  match db.runs.row(run)?.stage {
    some(:drying(_, due_on, _)) => comes_out_on(db, today, due_on) + db.routine.changeover
    some(:finished(_, finished_on)) => finished_on.day_number() + db.routine.changeover
    else => today.day_number()
  }
}

// The kiln is free today, unless a run is in it or the changeover after one hasn't ended.
pub spec fn free_on(db: State, today: Date) -> Int {
  opaque

  claim result >= today.day_number()
  claim every run: Int { frees_kiln_on(db, today, run) <= result }
  claim result == today.day_number() or any run: Int { frees_kiln_on(db, today, run) == result }

  largest(db.runs.entries().map(entry => frees_kiln_on(db, today, entry.0)), today.day_number())
}

pub spec fn earliest_start(db: State, today: Date, run: Int) -> Int {
  (db.runs.row(run)?.not_before else today).day_number()
}

// The day on which the kiln is free again after the first `count` queued runs.
pub spec fn free_after(db: State, today: Date, count: Int) -> Int {
  claim result >= today.day_number()

  if count <= 0 or count > order(db).size { return free_on(db, today) }
  run = order(db)[count - 1]
  earliest = max(free_after(db, today, count - 1), earliest_start(db, today, run))
  calendar(db).free_from(earliest, run_days(db, run))
}

// The day on which the run at this place in the queue starts.
pub spec fn starts_on(db: State, today: Date, place: Int) -> Int {
  run = order(db).get(place) else return free_on(db, today)
  earliest = max(free_after(db, today, place), earliest_start(db, today, run))
  calendar(db).start_from(earliest, run_days(db, run))
}

// The day on which the first `count` queued runs are done.
pub spec fn done_on(db: State, today: Date, count: Int) -> Int {
  claim result >= today.day_number()

  run = order(db).get(count - 1) else return free_on(db, today)
  calendar(db).working_from(starts_on(db, today, count - 1) + run_days(db, run))
}

// Whether every lot in the run at this place in the queue will be ready by its date.
pub spec fn is_on_time(db: State, today: Date, place: Int) -> Bool {
  every number: Int {
    if db.lots.row(number) is some(lot) and order(db).get(place) is some(run) and lot.run == run {
      done_on(db, today, place + 1) <= lot.needed_by.day_number()
    }
  }
}

// Whether every lot in this run and in later ones will be ready by its date.
pub spec fn keeps_dates_from(db: State, today: Date, run: Int) -> Bool {
  first_place = order(db).find(run) else return true
  every place in first_place..order(db).size { is_on_time(db, today, place) }
}

pub spec fn is_ready_by(db: State, today: Date, run: Int, day: Date) -> Bool {
  place = order(db).find(run) else return true
  done_on(db, today, place + 1) <= day.day_number()
}

pub spec fn is_unfinished(db: State, run: Int) -> Bool {
  db.runs.row(run)?.stage is some(:queued | :drying(_, _, _))
}

// When an unfinished run will be ready.
pub spec fn ready_on(db: State, today: Date, run: Int) -> Int {
  if db.runs.row(run)?.stage is some(:drying(_, due_on, _)) {
    return comes_out_on(db, today, due_on)
  }

  done_on(db, today, (order(db).find(run) else 0) + 1)
}

// How long after its date a lot that's queued or drying will be ready. For any other, this is 0.
pub spec fn days_late(db: State, today: Date, number: Int) -> Int {
  opaque

  lot = db.lots.row(number) else return 0
  run = lot.run else return 0
  if not is_unfinished(db, run) { return 0 }
  max(0, ready_on(db, today, run) - lot.needed_by.day_number())
}

// ## What the plan mustn't ask for

// Nobody has to load or unload on a day off, dry through a shutdown, or load a hot kiln.
pub proof fn plan_keeps_the_calendar(db: State, today: Date, place: Size) {
  require place < order(db).size

  spec start = starts_on(db, today, place)
  spec ready = done_on(db, today, place + 1)
  claim calendar(db).is_working(start) and calendar(db).is_working(ready)
  claim every day in start..=ready {
    every gap in calendar(db).gaps { not (gap.is_shutdown and gap.first <= day <= gap.last) }
  }

  claim every run: Int { frees_kiln_on(db, today, run) <= start }
  claim every earlier in 0..place {
    if run_days(db, order(db)[earlier]) > 0 {
      done_on(db, today, earlier + 1) + db.routine.changeover <= start
    }
  }

  if place > 0 { plan_keeps_the_calendar(db, today, place - 1) }
}
