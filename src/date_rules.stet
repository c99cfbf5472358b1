// The tests behind the rules about dates in `State.rules`. They work the dates out from the saved
// rows, without timetable.stet or schedule.stet, so that one mistake can't both let a lot in and
// pass a rule. Both use `State.last_finish` and workdays.stet, which are proved by themselves.
// Their claims say what each rule means, in the words of forecast.stet.
import time { Date }
import ./forecast
import ./records { Departure, Lot, the_kiln, the_queue }
import ./state { State }

// More bundles or a slower kind count as joining, or a lot could get in small and then grow.
pub fn joins_keep_dates(before: State, after: State, now: Moment) -> Bool {
  after.lots.all_changes(before.lots, (_, old_lot, new_lot) => {
    lot = new_lot else return true
    run = lot.run else return true
    (old_lot is some(was) and takes_no_more(after, was, lot))
      or meets_dates_from(after, run, after.today(now))
  })
}

fn takes_no_more(db: State, was: Lot, lot: Lot) -> Bool {
  lot.run == was.run
    and lot.bundles <= was.bundles
    and (lot.kind == was.kind or db.kind(lot.kind).days <= db.kind(was.kind).days)
}

// A late lot closes runs to everyone, so a buyer mustn't make their own lot late.
pub fn sooner_dates_are_met(before: State, after: State, now: Moment) -> Bool {
  after.lots.all_changes(before.lots, (_, old_lot, new_lot) => {
    (some(was), some(lot)) = (old_lot, new_lot) else return true
    run = lot.run else return true
    lot.needed_by >= was.needed_by or is_ready_by(after, run, lot.needed_by, after.today(now))
  })
}

// Moving counts as joining, and nothing else changes a lot's day.
pub fn joins_are_dated(before: State, after: State, now: Moment) -> Bool {
  after.lots.all_changes(before.lots, (_, old_lot, new_lot) => {
    lot = new_lot else return true
    is_joining = lot.run is not none and lot.run != old_lot?.run
    if is_joining { lot.joined_on == after.today(now) } else { lot.joined_on == old_lot?.joined_on }
  })
}

// The day never goes back, though a new time zone can put today back.
pub fn changes_are_dated(before: State, after: State, now: Moment) -> Bool {
  after.lots.all_changes(before.lots, (_, old_lot, new_lot) => {
    lot = new_lot else return true
    was = old_lot else return lot.changed_on is none
    if lot.kind == was.kind and lot.bundles == was.bundles {
      return lot.changed_on == was.changed_on
    }

    today = after.today(now)
    lot.changed_on == max(today, was.changed_on else today)
  })
}

// Only the kiln master can take a lot out and leave no record. A record changes when its lot leaves
// again, and goes with its run.
pub fn departures_are_kept(before: State, after: State, now: Moment, is_master: Bool) -> Bool {
  are_recorded = after.lots.all_changes(before.lots, (number, old_lot, new_lot) => {
    some(Lot { run: some(run), kind, bundles, changed_on, .. }) = old_lot else return true
    is_taken_out = is_master and new_lot is some(lot) and lot.run is none
    if new_lot?.run == run or is_taken_out { return true }
    today = after.today(now)
    left_on = max(today, before.departures.get((run, number))?.left_on else today)
    after.departures.get((run, number)) == (Departure { left_on, kind, bundles, changed_on })
  })

  are_recorded and after.departures.all_changes(before.departures, (key, _, departure) => {
    (run, number) = key
    if departure is none { return not after.runs.has(run) }
    before.lots.get(number)?.run == run and after.lots.get(number)?.run != run
  })
}

// No hour is recorded, so what happened on the start date may have been behind shut doors too.
pub fn doubtful_lots_are_confirmed(before: State, after: State) -> Bool {
  after.runs.all_changes(before.runs, (number, old_run, new_run) => {
    (some(:queued), some(run)) = (old_run?.stage, new_run) else return true
    :drying(started_on, _, _) = run.stage else return true
    are_listed_confirmed = lots_in(after, number).all(((lot_number, lot)) => {
      (is_before(lot.joined_on, started_on) and is_before(lot.changed_on, started_on))
        or run.confirmed_lots.has(lot_number)
    })

    are_listed_confirmed and after.departed_from(number).all(lot_number => {
      is_before(after.departures.get((number, lot_number))?.left_on, started_on)
        or run.confirmed_lots.has(lot_number)
    })
  })
}

fn is_before(day: Date?, other: Date) -> Bool { (day else return true) < other }

// A run's least days are set as it starts, so new drying days can't reach it in the kiln.
pub fn runs_are_long_enough(before: State, after: State) -> Bool {
  after.runs.all_changes(before.runs, (number, old_run, new_run) => {
    if old_run?.stage == new_run?.stage { return true }
    some(:drying(started_on, due_on, least_days)) = new_run?.stage else return true
    needed_at_start = if old_run?.stage is some(:drying(_, _, kept)) {
      kept
    } else {
      slowest_days(after, number)
    }

    least_days == needed_at_start and due_on.day_number() - started_on.day_number() >= least_days
  })
}

pub fn only_the_last_finish_changes(before: State, after: State) -> Bool {
  after.runs.all_changes(before.runs, (number, old_run, new_run) => {
    some(:finished(_, was)) = old_run?.stage else return true
    some(:finished(started_on, finished_on)) = new_run?.stage else return true
    if finished_on == was { return true }
    started_on <= finished_on and after.runs.all()
      .to_list()
      .all(((other, run)) => { other == number or run.stage.is_clear_by(started_on) })
  })
}

// The dates take a finished run to be out of the kiln by today, which rests on this. A new time
// zone moves today for every run.
pub fn nothing_is_recorded_ahead(before: State, after: State, now: Moment) -> Bool {
  if after.time_zone != before.time_zone {
    return after.runs.all().values().all(run => has_come(after, run.stage.recorded_on(), now))
  }

  after.runs.all_new_values(
    before.runs,
    run => run.stage.recorded_on(),
    day => has_come(after, day, now),
  )
}

fn has_come(db: State, day: Date?, now: Moment) -> Bool { (day else return true) <= db.today(now) }

fn meets_dates_from(db: State, run: Int, today: Date) -> Bool {
  claim result == forecast.keeps_dates_from(db, today, run)

  order = queue_order(db)
  ready = ready_days(db, today)
  first_place = order.find(run) else return true
  for place in first_place..order.size {
    if is_any_needed_before(db, order[place], ready[place]) { return false }
  }

  true
}

fn is_ready_by(db: State, run: Int, day: Date, today: Date) -> Bool {
  claim result == forecast.is_ready_by(db, today, run, day)

  place = queue_order(db).find(run) else return true
  ready_days(db, today)[place] <= day.day_number()
}

fn queue_order(db: State) -> List<Int> {
  claim identical(result, forecast.order(db))

  order = db.runs
    .all_with_key(it => it.queued, the_queue)
    .keys()
    .sorted_by(run => (db.run(run).turn, run))
  proof forecast.there_is_one_order(db, order)
  order
}

fn ready_days(db: State, today: Date) -> List<Int> {
  claim result.size == forecast.order(db).size
  claim every place in 0..result.size { result[place] == forecast.done_on(db, today, place + 1) }

  calendar = db.calendar()
  var day = free_on(db, today)
  var ready = List<Int>()
  for done, run in queue_order(db) {
    invariant ready.size == done and day == forecast.free_after(db, today, done)
    invariant every place in 0..done { ready[place] == forecast.done_on(db, today, place + 1) }

    days = slowest_days(db, run)
    if db.run(run).not_before is some(earliest) { day = max(day, earliest.day_number()) }
    day = calendar.first_slot(day, days).ready
    ready.push(day)
    if days > 0 { day += db.routine.changeover }
  }

  ready
}

fn free_on(db: State, today: Date) -> Int {
  claim result == forecast.free_on(db, today)

  var day: Int = today.day_number()
  if db.runs.find(it => it.drying, the_kiln) is some((_, drying))
      and drying.stage is :drying(_, due_on, _) {
    day = db.calendar().first_working_day(max(day, due_on.day_number())) + db.routine.changeover
  }

  finished_on = db.last_finish()?.day else return day
  max(day, finished_on.day_number() + db.routine.changeover)
}

fn slowest_days(db: State, run: Int) -> Int {
  claim result == forecast.run_days(db, run)

  lots_in(db, run).map(((_, lot)) => db.kind(lot.kind).days).max() else 0
}

fn is_any_needed_before(db: State, run: Int, day: Int) -> Bool {
  claim result == any number: Int {
    db.lots.row(number) is some(lot) and lot.run == run and lot.needed_by.day_number() < day
  }

  lots_in(db, run).any(((_, lot)) => lot.needed_by.day_number() < day)
}

fn lots_in(db: State, run: Int) -> List<(Int, Lot)> {
  claim every (number, lot) in result { db.lots.row(number) == lot and lot.run == run }
  claim every number: Int {
    if db.lots.row(number)?.run == run {
      any row in result { row.0 == number }
    }
  }

  db.lots.all_with_key(it => it.run, run).to_list()
}
