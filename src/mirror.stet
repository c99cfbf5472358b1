// What it means for one of schedule.stet's queues to match the saved rows, and the proof that its
// dates are then those of forecast.stet. None of this runs.
import time { Date }
import ./forecast
import ./schedule { Queue }
import ./state { State }

pub spec fn is_saved_in(db: State, run: Int, lot: schedule.Lot) -> Bool {
  db.lots.row(lot.number) is some(saved)
    and saved.run == run
    and lot.days == forecast.drying_days(db, saved.kind)
    and lot.bundles == saved.bundles
    and lot.needed_by == saved.needed_by.day_number()
}

pub spec fn has_saved_lots(db: State, run: schedule.Run) -> Bool {
  has_saved_lots_but(db, run, none)
}

pub spec fn has_saved_lots_but(db: State, run: schedule.Run, left_out: Int?) -> Bool {
  (every lot in run.lots { lot.number != left_out and is_saved_in(db, run.number, lot) })
    and every number: Int {
      if number != left_out and db.lots.row(number)?.run == run.number {
        any lot in run.lots { lot.number == number }
      }
    }
}

// Whether this queue has just the saved runs and lots, in their order and with their dates.
pub spec fn mirrors(queue: Queue, db: State, today: Date) -> Bool {
  mirrors_all_but(queue, db, today, none)
}

// The same, for a queue that may leave out a lot that's looking for a run.
pub spec fn mirrors_all_but(queue: Queue, db: State, today: Date, left_out: Int?) -> Bool {
  identical(queue.calendar, forecast.calendar(db))
    and queue.free_on == forecast.free_on(db, today)
    and queue.runs.size == forecast.order(db).size
    and every place in 0..queue.runs.size {
      queue.runs[place].number == forecast.order(db)[place]
        and queue.runs[place].not_before
          == forecast.earliest_start(db, today, queue.runs[place].number)
        and has_saved_lots_but(db, queue.runs[place], left_out)
    }
}

pub proof fn lengths_agree(db: State, run: schedule.Run) {
  require has_saved_lots(db, run)
  claim run.days() == forecast.run_days(db, run.number)
}

pub proof fn dates_agree(queue: Queue, db: State, today: Date, count: Size) {
  require mirrors(queue, db, today) and count <= queue.runs.size
  claim queue.free_after(count) == forecast.free_after(db, today, count)
  claim queue.done_on(count) == forecast.done_on(db, today, count)

  if count > 0 {
    dates_agree(queue, db, today, count - 1)
    lengths_agree(db, queue.runs[count - 1])
  }
}

pub proof fn starts_agree(queue: Queue, db: State, today: Date, place: Size) {
  require mirrors(queue, db, today) and place < queue.runs.size
  claim queue.starts_on(place) == forecast.starts_on(db, today, place)

  dates_agree(queue, db, today, place)
  lengths_agree(db, queue.runs[place])
}

pub proof fn lateness_agrees(queue: Queue, db: State, today: Date, place: Size) {
  require mirrors(queue, db, today) and place < queue.runs.size
  claim queue.is_on_time(place) == forecast.is_on_time(db, today, place)

  dates_agree(queue, db, today, place + 1)
}
