// The rules about lots: who changes them, until when, and the room and dates that they must fit.
import server/saved_state { Checks, Tx }
import ../records { Lot }
import ../state { State }
import ./ready_dates { is_ready_by, meets_dates_from }

pub fn check(before: State, after: State, edit tx: Tx, is_master: Bool) {
  kept_shut =
    tx.keeps_rule("a started run's lots never change", started_runs_are_shut(before, after))
  proved require kept_shut

  kept_own_lots = tx.keeps_rule(
    "buyers add, change and withdraw only their own lots",
    only_own_lots_change(before, after, tx.user_id, is_master),
  )
  proved require kept_own_lots

  kept_dates = tx.keeps_rule(
    "a lot joins a run only if every lot in that run and later ones meets its date",
    joins_keep_dates(before, after, tx.now),
  )
  proved require kept_dates

  kept_sooner_dates = tx.keeps_rule(
    "a lot is never given a sooner date that its run would miss",
    sooner_dates_are_met(before, after, tx.now),
  )
  proved require kept_sooner_dates
}

pub fn check_invariants(before: State, after: State, edit checks: Checks) {
  // A Run's `where` keeps its load within its capacity, and this keeps that load true.
  loads_add_up = after.lots.totals_match(
    before.lots,
    key: lot => lot.run else 0,
    amount: lot => if lot.run is none { 0 } else { lot.bundles },
    totals: after.runs,
    totals_before: before.runs,
    total: run => run.load,
  )
  kept_loads = checks.keeps_rule("a run's load is the sum of its lots' bundles", loads_add_up)
  proved require kept_loads
}

// A lot that's added, changed or removed is in no started run, either before or afterward.
fn started_runs_are_shut(before: State, after: State) -> Bool {
  after.lots.all_changes(before.lots, (_, old_lot, new_lot) => {
    is_queued(before, old_lot?.run)
      and is_queued(before, new_lot?.run)
      and is_queued(after, new_lot?.run)
  })
}

// This is also true of no run at all.
pub fn is_queued(db: State, number: Int?) -> Bool {
  db.runs.get(number else return true) is some(run) and run.stage is :queued
}

// All that the kiln master can do to someone else's lot is take it out of its run.
fn only_own_lots_change(before: State, after: State, user_id: Str, is_master: Bool) -> Bool {
  after.lots.all_changes(before.lots, (_, old_lot, new_lot) => {
    if is_master and old_lot is some(lot) and new_lot == (Lot { ..lot, run: none }) { return true }
    (old_lot is none or old_lot?.buyer_id == user_id)
      and (new_lot is none or new_lot?.buyer_id == user_id)
  })
}

// More bundles or a slower kind count as joining, or a lot could get in small and then grow.
fn joins_keep_dates(before: State, after: State, now: Moment) -> Bool {
  after.lots.all_changes(before.lots, (_, old_lot, new_lot) => {
    lot = new_lot else return true
    run = lot.run else return true
    (old_lot is some(was) and takes_no_more(after, was, lot))
      or meets_dates_from(after, run, after.today(now))
  })
}

fn takes_no_more(db: State, was: Lot, lot: Lot) -> Bool {
  lot.run == was.run
    and lot.bundles <= was.bundles
    and (lot.kind == was.kind or db.kind(lot.kind).days <= db.kind(was.kind).days)
}

// A late lot closes runs to everyone, so a buyer mustn't make their own lot late.
fn sooner_dates_are_met(before: State, after: State, now: Moment) -> Bool {
  after.lots.all_changes(before.lots, (_, old_lot, new_lot) => {
    (some(was), some(lot)) = (old_lot, new_lot) else return true
    run = lot.run else return true
    lot.needed_by >= was.needed_by or is_ready_by(after, run, lot.needed_by, after.today(now))
  })
}
