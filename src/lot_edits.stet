// The proofs about a lot that joins a run or is corrected. A joining lot is tried in a copy of the
// queue before it's saved, so those proofs carry that trial over to the saved rows. A corrected lot
// is saved before its dates are checked, so that proof starts from the rows. None of this runs.
import time { Date }
import ./forecast
import ./mirror { mirrors }
import ./offers { Boards }
import ./records { Lot }
import ./schedule { Queue }
import ./state { State }

// Whether these have the same calendar and drying days, and the same runs apart from their loads.
pub spec fn has_same_plans(before: State, after: State) -> Bool {
  identical(after.routine, before.routine)
    and identical(after.closures, before.closures)
    and (every kind: Int { after.kinds.row(kind)?.days == before.kinds.row(kind)?.days })
    and every run: Int {
      after.runs.row(run)?.turn == before.runs.row(run)?.turn
        and after.runs.row(run)?.stage == before.runs.row(run)?.stage
        and after.runs.row(run)?.not_before == before.runs.row(run)?.not_before
    }
}

pub proof fn same_plans_keep_the_order(before: State, after: State, today: Date) {
  require has_same_plans(before, after)
  claim identical(forecast.order(after), forecast.order(before))
  claim identical(forecast.calendar(after), forecast.calendar(before))
  claim forecast.free_on(after, today) == forecast.free_on(before, today)

  prove every run: Int {
    forecast.is_queued(after, run) == forecast.is_queued(before, run)
  }

  prove every run: Int { forecast.turn(after, run) == forecast.turn(before, run) }
  prove every run: Int {
    forecast.frees_kiln_on(after, today, run) == forecast.frees_kiln_on(before, today, run)
  }

  forecast.there_is_one_order(after, forecast.order(before))
}

// ## Joining

// Whether `after` has this lot in this run, and is otherwise like `before`.
pub spec fn has_joined(before: State, after: State, run: Int, number: Int, boards: Boards) -> Bool {
  has_same_plans(before, after)
    and (every other: Int {
      other == number or identical(after.lots.row(other), before.lots.row(other))
    })
    and after.lots.row(number) is some(lot)
    and lot.run == run
    and lot.kind == boards.kind
    and lot.bundles == boards.bundles
    and lot.needed_by == boards.needed_by
}

// The brief's rule: there's room, and every lot in that run and later ones still meets its date.
pub spec fn may_join(db: State, today: Date, run: Int, number: Int, boards: Boards) -> Bool {
  forecast.is_queued(db, run)
    and db.kinds.row(boards.kind) is not none
    and boards.bundles <= forecast.room(db, run)
    and any after: State {
      has_joined(db, after, run, number, boards) and forecast.keeps_dates_from(after, today, run)
    }
}

// The rows keep their dates just when the queue did, with the lot tried in it.
pub proof fn trial_comes_true(
  queue: Queue,
  place: Size,
  lot: schedule.Lot,
  joined: Queue,
  before: State,
  after: State,
  today: Date,
) {
  require mirror.mirrors_all_but(queue, before, today, lot.number) and place < queue.runs.size
  require identical(joined, queue.with_lot(place, lot))
  require has_same_plans(before, after)
  require every other: Int {
    other == lot.number or identical(after.lots.row(other), before.lots.row(other))
  }

  require mirror.is_saved_in(after, queue.runs[place].number, lot)
  claim forecast.keeps_dates_from(after, today, queue.runs[place].number)
    == every later in place..queue.runs.size { joined.is_on_time(later) }

  same_plans_keep_the_order(before, after, today)
  prove every i in 0..queue.runs.size { mirror.has_saved_lots(after, joined.runs[i]) }
  prove mirrors(joined, after, today)
  prove every i in 0..queue.runs.size {
    joined.is_on_time(i) == forecast.is_on_time(after, today, i)
  } by {
    mirror.lateness_agrees(joined, after, today, i)
  }

  prove forecast.order(after).find(queue.runs[place].number) == place
}

// Nobody whose lot is on time, anywhere in the queue, is made late by a lot that's added or moved.
pub proof fn joining_harms_nobody(
  before: State,
  after: State,
  today: Date,
  run: Int,
  number: Int,
  boards: Boards,
  other: Int,
  place: Size,
) {
  require forecast.is_queued(before, run) and has_joined(before, after, run, number, boards)
  require forecast.keeps_dates_from(after, today, run)
  require other != number and place < forecast.order(before).size
  claim if before.lots.row(other) is some(lot) and lot.run == forecast.order(before)[place] {
    if forecast.done_on(before, today, place + 1) <= lot.needed_by.day_number() {
      forecast.done_on(after, today, place + 1) <= lot.needed_by.day_number()
    }
  }

  same_plans_keep_the_order(before, after, today)
  if forecast.order(before).find(run) is some(joined_place) {
    if place < joined_place {
      earlier_runs_are_no_later(before, after, today, place + 1)
    } else {
      prove forecast.is_on_time(after, today, place)
    }
  }
}

// Runs that get no longer, with none before them that does, come out no later.
proof fn earlier_runs_are_no_later(before: State, after: State, today: Date, count: Int) {
  require has_same_plans(before, after) and 0 <= count <= forecast.order(before).size
  require every place in 0..count {
    forecast.run_days(after, forecast.order(before)[place])
      <= forecast.run_days(before, forecast.order(before)[place])
  }

  claim forecast.free_after(after, today, count) <= forecast.free_after(before, today, count)
  claim forecast.done_on(after, today, count) <= forecast.done_on(before, today, count)

  same_plans_keep_the_order(before, after, today)
  if count > 0 {
    earlier_runs_are_no_later(before, after, today, count - 1)
    last = forecast.order(before)[count - 1]
    forecast.calendar(before).later_is_no_sooner(
      max(
        forecast.free_after(after, today, count - 1),
        forecast.earliest_start(after, today, last),
      ),
      forecast.run_days(after, last),
      max(
        forecast.free_after(before, today, count - 1),
        forecast.earliest_start(before, today, last),
      ),
      forecast.run_days(before, last),
    )
  }
}

// ## Correcting

// If a slower kind keeps the dates, and a sooner date is met, no lot is any later than it was.
pub proof fn correcting_harms_nobody(
  before: State,
  after: State,
  today: Date,
  number: Int,
  was: Lot,
  lot: Lot,
  any_lot: Int,
) {
  require has_same_plans(before, after)
  require before.lots.row(number) == was and after.lots.row(number) == lot and lot.run == was.run
  require every other: Int {
    other == number or identical(after.lots.row(other), before.lots.row(other))
  }

  spec is_slower = forecast.drying_days(before, lot.kind) > forecast.drying_days(before, was.kind)

  require if lot.run is some(run) {
    forecast.is_queued(before, run)
      and (not is_slower or forecast.keeps_dates_from(after, today, run))
      and (lot.needed_by >= was.needed_by or forecast.is_ready_by(after, today, run, lot.needed_by))
  }

  claim forecast.days_late(after, today, any_lot) <= forecast.days_late(before, today, any_lot)

  same_plans_keep_the_order(before, after, today)
  if before.lots.row(any_lot)?.run is some(its_run)
      and forecast.order(before).find(its_run) is some(place) {
    if is_slower
        and lot.run is some(run)
        and forecast.order(before).find(run) is some(slower_place)
        and slower_place <= place {
      prove forecast.is_on_time(after, today, place)
    } else {
      earlier_runs_are_no_later(before, after, today, place + 1)
    }
  }
}
