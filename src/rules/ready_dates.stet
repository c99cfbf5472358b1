// The rules' own working of when each queued run will be ready. It goes from the saved rows,
// without timetable.stet or schedule.stet, so that one mistake can't both let a lot in and pass a
// rule. Both use `State.last_finish` and workdays.stet, which are proved by themselves. The claims
// here say what each answer means, in the words of forecast.stet.
import time { Date }
import ../forecast
import ../records { Lot, the_kiln, the_queue }
import ../state { State }

pub fn meets_dates_from(db: State, run: Int, today: Date) -> Bool {
  claim result == forecast.keeps_dates_from(db, today, run)

  order = queue_order(db)
  ready = ready_days(db, today)
  first_place = order.find(run) else return true
  for place in first_place..order.size {
    if is_any_needed_before(db, order[place], ready[place]) { return false }
  }

  true
}

pub fn is_ready_by(db: State, run: Int, day: Date, today: Date) -> Bool {
  claim result == forecast.is_ready_by(db, today, run, day)

  place = queue_order(db).find(run) else return true
  ready_days(db, today)[place] <= day.day_number()
}

fn queue_order(db: State) -> List<Int> {
  claim identical(result, forecast.order(db))

  order = db.runs
    .all_with_key(it => it.queued, the_queue)
    .keys()
    .sorted_by(run => (db.run(run).turn, run))
  proof forecast.there_is_one_order(db, order)
  order
}

fn ready_days(db: State, today: Date) -> List<Int> {
  claim result.size == forecast.order(db).size
  claim every place in 0..result.size { result[place] == forecast.done_on(db, today, place + 1) }

  calendar = db.calendar()
  var day = free_on(db, today)
  var ready = List<Int>()
  for done, run in queue_order(db) {
    invariant ready.size == done and day == forecast.free_after(db, today, done)
    invariant every place in 0..done { ready[place] == forecast.done_on(db, today, place + 1) }

    days = slowest_days(db, run)
    if db.run(run).not_before is some(earliest) { day = max(day, earliest.day_number()) }
    day = calendar.first_slot(day, days).ready
    ready.push(day)
    if days > 0 { day += db.routine.changeover }
  }

  ready
}

fn free_on(db: State, today: Date) -> Int {
  claim result == forecast.free_on(db, today)

  var day: Int = today.day_number()
  if db.runs.find(it => it.drying, the_kiln) is some((_, drying))
      and drying.stage is :drying(_, due_on, _) {
    day = db.calendar().first_working_day(max(day, due_on.day_number())) + db.routine.changeover
  }

  finished_on = db.last_finish()?.day else return day
  max(day, finished_on.day_number() + db.routine.changeover)
}

pub fn slowest_days(db: State, run: Int) -> Int {
  claim result == forecast.run_days(db, run)

  lots_in(db, run).map(((_, lot)) => db.kind(lot.kind).days).max() else 0
}

fn is_any_needed_before(db: State, run: Int, day: Int) -> Bool {
  claim result == any number: Int {
    db.lots.row(number) is some(lot) and lot.run == run and lot.needed_by.day_number() < day
  }

  lots_in(db, run).any(((_, lot)) => lot.needed_by.day_number() < day)
}

pub fn lots_in(db: State, run: Int) -> List<(Int, Lot)> {
  claim every (number, lot) in result { db.lots.row(number) == lot and lot.run == run }
  claim every number: Int {
    if db.lots.row(number)?.run == run {
      any row in result { row.0 == number }
    }
  }

  db.lots.all_with_key(it => it.run, run).to_list()
}
