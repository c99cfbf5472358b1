// The rules about runs: who changes them, their stages and their recorded days.
import time { Date }
import server/saved_state { Checks, Tx }
import ../records { the_kiln }
import ../state { State }
import ./ready_dates

pub fn check(before: State, after: State, edit tx: Tx, is_master: Bool) {
  // Buyers change a run's load by adding lots, and nothing else about it.
  only_loads_change = after.runs.all_changes(before.runs, (_, old_run, new_run) => {
    old_run is some(was) and new_run is some(run) and run.is_planned_like(was)
  })

  kept_runs =
    tx.keeps_rule("only the kiln master plans and records runs", only_loads_change or is_master)
  proved require kept_runs

  kept_order = tx.keeps_rule(
    "a run goes from queued to drying to finished, and never back",
    runs_only_go_forward(before, after),
  )
  proved require kept_order

  kept_finishes = tx.keeps_rule(
    "a finished run keeps its start, and its finish is only corrected until the next start",
    only_the_last_finish_changes(before, after),
  )
  proved require kept_finishes

  kept_lengths = tx.keeps_rule(
    "a drying run is never planned shorter than its slowest lot needed at its start",
    runs_are_long_enough(before, after),
  )
  proved require kept_lengths

  kept_in_the_past = tx.keeps_rule(
    "no run's start or finish is after today",
    nothing_is_recorded_ahead(before, after, tx.now),
  )
  proved require kept_in_the_past
}

pub fn check_invariants(before: State, after: State, edit checks: Checks) {
  kept_one_drying =
    checks.keeps_rule("only one run is in the kiln at a time", runs_dry_alone(before, after))
  proved require kept_one_drying
}

fn runs_only_go_forward(before: State, after: State) -> Bool {
  after.runs.all_changes(
    before.runs,
    (_, old_run, new_run) => match (old_run?.stage, new_run?.stage) {
      (none, some(:queued)) | (some(:queued), none | some(:queued)) => true
      (some(:queued | :drying(_, _, _)), some(:drying(_, _, _))) => true
      (some(:drying(_, _, _) | :finished(_, _)), some(:finished(_, _))) => true
      (old_stage, new_stage) => old_stage == new_stage
    },
  )
}

// How a finished run's days may change. Its start never does. Its finish may become any day from
// that start on, while no other run has been in the kiln since.
fn only_the_last_finish_changes(before: State, after: State) -> Bool {
  after.runs.all_changes(before.runs, (number, old_run, new_run) => {
    some(:finished(old_start, old_finish)) = old_run?.stage else return true
    some(:finished(started_on, finished_on)) = new_run?.stage else return true
    if started_on != old_start { return false }
    if finished_on == old_finish { return true }
    started_on <= finished_on
      and after.runs.all()
        .to_list()
        .all(((other, run)) => other == number or run.stage.is_clear_by(started_on))
  })
}

// A run's least days are set as it starts, so new drying days can't reach it in the kiln.
fn runs_are_long_enough(before: State, after: State) -> Bool {
  after.runs.all_changes(before.runs, (number, old_run, new_run) => {
    if old_run?.stage == new_run?.stage { return true }
    some(:drying(started_on, due_on, least_days)) = new_run?.stage else return true
    needed_at_start = if old_run?.stage is some(:drying(_, _, kept)) {
      kept
    } else {
      ready_dates.slowest_days(after, number)
    }

    least_days == needed_at_start and due_on.day_number() - started_on.day_number() >= least_days
  })
}

// The dates take a finished run to be out of the kiln by today, which rests on this. A new time
// zone moves today for every run.
fn nothing_is_recorded_ahead(before: State, after: State, now: Moment) -> Bool {
  if after.time_zone != before.time_zone {
    return after.runs.all().values().all(run => has_come(after, run.stage.recorded_on(), now))
  }

  after.runs.all_new_values(
    before.runs,
    run => run.stage.recorded_on(),
    day => has_come(after, day, now),
  )
}

fn has_come(db: State, day: Date?, now: Moment) -> Bool { (day else return true) <= db.today(now) }

fn runs_dry_alone(before: State, after: State) -> Bool {
  after.runs.all_new_values(
    before.runs,
    run => run.stage is :drying(_, _, _),
    is_drying => not is_drying or after.runs.count_by(it => it.drying, the_kiln) <= 1,
  )
}
