// The tests behind `State.rules`. Each compares the State before a change with the State after it.
import time { Date }
import ./records { Lot, the_kiln }
import ./state { State }

pub fn runs_only_go_forward(before: State, after: State) -> Bool {
  after.runs.all_changes(
    before.runs,
    (_, old_run, new_run) => match (old_run?.stage, new_run?.stage) {
      (none, some(:queued)) | (some(:queued), none | some(:queued)) => true
      (some(:queued | :drying(_, _)), some(:drying(_, _))) => true
      (some(:drying(_, _)), some(:finished(_, _))) => true
      (old_stage, new_stage) => old_stage == new_stage
    },
  )
}

pub fn runs_dry_alone(before: State, after: State) -> Bool {
  after.runs.all_new_values(
    before.runs,
    run => run.stage is :drying(_, _),
    is_drying => not is_drying or after.runs.count_by(it => it.drying, the_kiln) <= 1,
  )
}

fn is_queued(db: State, number: Int?) -> Bool {
  db.runs.get(number else return true) is some(run) and run.stage is :queued
}

// A lot that's added, changed or removed is in no started run, either before or afterward.
pub fn started_runs_are_shut(before: State, after: State) -> Bool {
  after.lots.all_changes(before.lots, (_, old_lot, new_lot) => {
    is_queued(before, old_lot?.run) and is_queued(before, new_lot?.run)
  })
}

// All that the kiln master can do to someone else's lot is take it out of its run.
pub fn only_own_lots_change(before: State, after: State, user_id: Str, is_master: Bool) -> Bool {
  after.lots.all_changes(before.lots, (_, old_lot, new_lot) => {
    if is_master and old_lot is some(lot) and new_lot == (Lot { ..lot, run: none }) { return true }
    (old_lot is none or old_lot?.buyer_id == user_id)
      and (new_lot is none or new_lot?.buyer_id == user_id)
  })
}

pub fn joins_keep_dates(before: State, after: State, now: Moment) -> Bool {
  after.lots.all_new_values(
    before.lots,
    lot => (lot.run, lot.kind, lot.bundles),
    ((run, _, _)) => {
      meets_dates_from(after, run else return true, after.today(now))
    },
  )
}

// This works the dates out from the saved rows, without timetable.stet or schedule.stet, so that
// one mistake can't both let a lot in and pass this rule.
fn meets_dates_from(db: State, joined_run: Int, today: Date) -> Bool {
  var day: Int = today.day_number()
  if db.runs.find(it => it.drying, the_kiln) is some((_, drying))
      and drying.stage is :drying(_, due_on) {
    day = max(day, due_on.day_number())
  }

  var is_affected = false
  for row in db.runs.all_by(it => it.queued) {
    lots = db.lots.all_with_key(it => it.run, row.key()).values()
    if row.value().not_before is some(earliest) { day = max(day, earliest.day_number()) }
    day += lots.map(lot => db.kind(lot.kind).days).max() else 0
    if row.key() == joined_run { is_affected = true }
    if is_affected and lots.any(lot => lot.needed_by.day_number() < day) { return false }
  }

  true
}
