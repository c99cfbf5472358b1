// Turns the saved runs into the queue that schedule.stet works on, and its answers into dates. No
// ready date is saved, so none can be out of step with the lots or with today's date.
import time { Date }
import ./forecast
import ./mirror { mirrors }
import ./records { Lot, the_kiln, the_queue }
import ./schedule { Queue }
import ./state { State }
import ./workdays { Slot }

// `days` is how long the run dries, without any wait for a working day.
pub data Span { start: Date, ready: Date, days: Int }

// The queued runs' numbers, in the order that they'll go into the kiln.
pub fn queued_runs(db: State) -> List<Int> {
  claim identical(result, forecast.order(db))

  queued = db.runs.all_with_key(it => it.queued, the_queue).keys()
  order = queued.sorted_by(number => (db.run(number).turn, number))
  proof forecast.there_is_one_order(db, order)
  order
}

// The run that's in the kiln. One that's overdue can't come out before today.
pub fn drying_run(db: State, today: Date) -> (Int, Span)? {
  (number, run) = try db.runs.find(it => it.drying, the_kiln)
  :drying(started_on, due_on, _) = run.stage else return none
  dry_on = max(due_on, today)
  ready_day = db.calendar().first_working_day(dry_on.day_number())
  ready = Date.from_day_number(ready_day)
  proof time.date_round_trip_from_day(ready_day)
  (number, Span { start: started_on, ready, days: time.days_between(started_on, dry_on) })
}

// The first day from today that's past the changeover after every run that has started.
fn free_on(db: State, today: Date) -> Int {
  claim result == forecast.free_on(db, today)

  var day: Int = today.day_number()
  if drying_run(db, today) is some((_, span)) {
    day = span.ready.day_number() + db.routine.changeover
  }

  if db.last_finish() is some(last) {
    day = max(day, last.day.day_number() + db.routine.changeover)
  }

  day
}

pub fn queue(db: State, today: Date) -> Queue {
  claim mirrors(result, db, today)
  claim every run in result.runs {
    run.capacity - run.lots.sum(lot => lot.bundles) == forecast.room(db, run.number)
  }

  Queue {
    calendar: db.calendar(),
    free_on: free_on(db, today),
    runs: queued_runs(db).map(number => queued_run(db, number, today)),
  }
}

fn queued_run(db: State, number: Int, today: Date) -> schedule.Run {
  claim result.number == number
  claim result.capacity - result.lots.sum(lot => lot.bundles) == forecast.room(db, number)
  claim result.not_before == forecast.earliest_start(db, today, number)
  claim mirror.has_saved_lots(db, result)

  run = db.run(number)
  schedule.Run {
    number,
    not_before: (run.not_before else today).day_number(),
    capacity: run.capacity,
    lots: lots_in(db, number).map(((lot_number, lot)) => queued_lot(db, lot_number, lot)),
  }
}

fn lots_in(db: State, run: Int) -> List<(Int, Lot)> {
  claim identical(result, forecast.lots_in(db, run))

  lots = db.lots.all_with_key(it => it.run, run).to_list()
  proof same_members_sorted(lots, forecast.lots_in(db, run), (lot, other) => lot.0 < other.0)
  lots
}

fn queued_lot(db: State, number: Int, lot: Lot) -> schedule.Lot {
  schedule.Lot {
    number,
    days: db.kind(lot.kind).days,
    bundles: lot.bundles,
    needed_by: lot.needed_by.day_number(),
  }
}

pub fn Span.of(slot: Slot) -> Span {
  Span {
    start: Date.from_day_number(slot.start),
    ready: Date.from_day_number(slot.ready),
    days: slot.days,
  }
}

// When each unfinished run is in the kiln, by its number, from the first to the last.
pub fn spans(db: State, today: Date) -> Map<Int, Span> {
  spec order = forecast.order(db)
  claim every place in 0..order.size {
    result.get(order[place]) is some(span)
      and span.start.day_number() == forecast.starts_on(db, today, place)
      and span.ready.day_number() == forecast.done_on(db, today, place + 1)
  }

  claim every run: Int {
    if result.get(run) is some(span) {
      forecast.is_unfinished(db, run)
        and span.ready.day_number() == forecast.ready_on(db, today, run)
    } else {
      not forecast.is_unfinished(db, run)
    }
  }

  var found = Map<Int, Span>()
  if drying_run(db, today) is some((number, span)) { found[number] = span }
  spec in_the_kiln = found
  waiting = queue(db, today)
  for place, slot in waiting.slots() {
    invariant every done in 0..place {
      found.get(order[done]) is some(span)
        and span.start.day_number() == forecast.starts_on(db, today, done)
        and span.ready.day_number() == forecast.done_on(db, today, done + 1)
    }

    invariant every run: Int {
      forecast.is_queued(db, run) or identical(found.get(run), in_the_kiln.get(run))
    }

    proof mirror.dates_agree(waiting, db, today, place + 1)
    proof mirror.starts_agree(waiting, db, today, place)
    proof time.date_round_trip_from_day(slot.start)
    proof time.date_round_trip_from_day(slot.ready)
    found[waiting.runs[place].number] = Span.of(slot)
  }

  found
}
