// The rules behind the question at a start. Three keep the days that it asks about, and the last
// needs its answer. They don't use start_question.stet, which they check.
import time { Date }
import server/saved_state { Tx }
import ../records { Departure, Lot }
import ../state { State }
import ./ready_dates { lots_in }

pub fn check(before: State, after: State, edit tx: Tx, is_master: Bool) {
  kept_joining_days = tx.keeps_rule(
    "a lot keeps the day on which it joined its run",
    joins_are_dated(before, after, tx.now),
  )
  proved require kept_joining_days

  kept_changing_days = tx.keeps_rule(
    "a lot keeps the latest day on which its kind or bundles changed",
    changes_are_dated(before, after, tx.now),
  )
  proved require kept_changing_days

  kept_departures = tx.keeps_rule(
    "a run keeps a record of each lot that's withdrawn or moved from it",
    departures_are_kept(before, after, tx.now, is_master),
  )
  proved require kept_departures

  kept_doors = tx.keeps_rule(
    "no run starts until each lot that joined, changed or left from its start date is confirmed",
    doubtful_lots_are_confirmed(before, after),
  )
  proved require kept_doors
}

// Moving counts as joining, and nothing else changes a lot's day.
fn joins_are_dated(before: State, after: State, now: Moment) -> Bool {
  after.lots.all_changes(before.lots, (_, old_lot, new_lot) => {
    lot = new_lot else return true
    is_joining = lot.run is not none and lot.run != old_lot?.run
    if is_joining { lot.joined_on == after.today(now) } else { lot.joined_on == old_lot?.joined_on }
  })
}

// The day never goes back, though a new time zone can put today back.
fn changes_are_dated(before: State, after: State, now: Moment) -> Bool {
  after.lots.all_changes(before.lots, (_, old_lot, new_lot) => {
    lot = new_lot else return true
    was = old_lot else return lot.changed_on is none
    if lot.kind == was.kind and lot.bundles == was.bundles {
      return lot.changed_on == was.changed_on
    }

    today = after.today(now)
    lot.changed_on == max(today, was.changed_on else today)
  })
}

// Only the kiln master can take a lot out and leave no record. A record changes when its lot leaves
// again, and goes with its run.
fn departures_are_kept(before: State, after: State, now: Moment, is_master: Bool) -> Bool {
  are_recorded = after.lots.all_changes(before.lots, (number, old_lot, new_lot) => {
    some(Lot { run: some(run), kind, bundles, changed_on, .. }) = old_lot else return true
    is_taken_out = is_master and new_lot is some(lot) and lot.run is none
    if new_lot?.run == run or is_taken_out { return true }
    today = after.today(now)
    left_on = max(today, before.departures.get((run, number))?.left_on else today)
    after.departures.get((run, number)) == (Departure { left_on, kind, bundles, changed_on })
  })

  are_recorded and after.departures.all_changes(before.departures, (key, _, departure) => {
    (run, number) = key
    if departure is none { return not after.runs.has(run) }
    before.lots.get(number)?.run == run and after.lots.get(number)?.run != run
  })
}

// No hour is recorded, so what happened on the start date may have been behind shut doors too.
fn doubtful_lots_are_confirmed(before: State, after: State) -> Bool {
  after.runs.all_changes(before.runs, (number, old_run, new_run) => {
    (some(:queued), some(run)) = (old_run?.stage, new_run) else return true
    :drying(started_on, _, _) = run.stage else return true
    are_listed_confirmed = lots_in(after, number).all(((lot_number, lot)) => {
      (is_before(lot.joined_on, started_on) and is_before(lot.changed_on, started_on))
        or run.confirmed_lots.has(lot_number)
    })

    are_listed_confirmed and after.departed_from(number).all(lot_number => {
      is_before(after.departures.get((number, lot_number))?.left_on, started_on)
        or run.confirmed_lots.has(lot_number)
    })
  })
}

fn is_before(day: Date?, other: Date) -> Bool { (day else return true) < other }
