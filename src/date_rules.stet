// The tests behind the rules about dates in `State.rules`. They work the dates out from the saved
// rows, without timetable.stet or schedule.stet, so that one mistake can't both let a lot in and
// pass a rule.
import time { Date }
import ./records { Lot, the_kiln }
import ./state { State }

pub fn joins_keep_dates(before: State, after: State, now: Moment) -> Bool {
  after.lots.all_new_values(
    before.lots,
    lot => (lot.run, lot.kind, lot.bundles),
    ((run, _, _)) => {
      meets_dates_from(after, run else return true, after.today(now))
    },
  )
}

// A late lot closes runs to everyone, so a buyer mustn't make their own lot late.
pub fn sooner_dates_are_met(before: State, after: State, now: Moment) -> Bool {
  after.lots.all_changes(before.lots, (_, old_lot, new_lot) => {
    (some(was), some(lot)) = (old_lot, new_lot) else return true
    run = lot.run else return true
    lot.needed_by >= was.needed_by or is_ready_by(after, run, lot.needed_by, after.today(now))
  })
}

fn meets_dates_from(db: State, run: Int, today: Date) -> Bool {
  order = db.runs.all_by(it => it.queued).keys()
  ready = ready_days(db, order, today)
  first_place = order.find(run) else return true
  for place in first_place..order.size {
    if lots_in(db, order[place]).any(lot => lot.needed_by.day_number() < ready[place]) { return false }
  }

  true
}

fn is_ready_by(db: State, run: Int, day: Date, today: Date) -> Bool {
  order = db.runs.all_by(it => it.queued).keys()
  place = order.find(run) else return true
  ready_days(db, order, today)[place] <= day.day_number()
}

fn ready_days(db: State, order: [Int], today: Date) -> List<Int> {
  var day: Int = today.day_number()
  if db.runs.find(it => it.drying, the_kiln) is some((_, drying))
      and drying.stage is :drying(_, due_on) {
    day = max(day, due_on.day_number())
  }

  var ready = List<Int>()
  for run in order {
    if db.run(run).not_before is some(earliest) { day = max(day, earliest.day_number()) }
    day += lots_in(db, run).map(lot => db.kind(lot.kind).days).max() else 0
    ready.push(day)
  }

  ready
}

fn lots_in(db: State, run: Int) -> List<Lot> { db.lots.all_with_key(it => it.run, run).values() }
