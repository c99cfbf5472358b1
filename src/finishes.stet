// The kiln master records that a run has finished, and can correct that until the next start.
// It's a part, so that its calls have their addresses under /_calls/recording.
part of recording

import ./lot_mail { News }

pub data FinishDate { finished_on: Date }

export mutation finish(_: Staff, edit db: State, edit tx: Tx, number: Int, finished_on: Date) {
  started_on = drying_plan(db, number).0.started_on
  check_finish_date(number, started_on, finished_on, db.today(tx.now))
  db.last_finished_run = number
  db.runs.put(number, Run { ..db.run(number), stage: :finished(started_on, finished_on) })
  days = time.days_between(started_on, finished_on)
  for (lot_number, lot) in db.lots.all_with_key(it => it.run, number).to_list() {
    news: News = if days < db.kind(lot.kind).days { :came_out_early } else { :dried }
    lot_mail.tell_buyer(db, edit tx, lot_number, news)
  }
}

// The run whose finish can be corrected, if any.
export query correctable_run(_: Staff, db: State) -> Int? { last_out(db) }

// For a finish that was recorded on the wrong day. Its own buyers aren't mailed again.
export mutation correct_finish(
  _: Staff,
  edit db: State,
  edit tx: Tx,
  number: Int,
  accepted_warning: Text,
  change: Edit<FinishDate>,
) -> FinishDate {
  claim every seen: FinishDate {
    every typed: FinishDate {
      if succeeds and identical(change, Edit.of(seen, typed)) { result == typed }
    }
  }

  claim if succeeds {
    db.runs.differs_only_at((old db).runs, number)
      and db.runs.row(number)?.stage is some(:finished(_, saved_on))
      and saved_on == result.finished_on
  }

  claim if succeeds {
    delays.was_warned(old db, db, (old db).today(tx.now), accepted_warning)
  }

  run = db.runs.get(number) else fail calls.not_found("There's no run {number}.")
  :finished(started_on, was) = run.stage else fail calls.invalid("Run {number} hasn't finished.")
  if last_out(db) != number {
    fail calls.invalid(
      "Another run has started since, so run {number}'s finish can't be corrected."
    )
  }

  corrected = change.over(FinishDate { finished_on: was })
  today = db.today(tx.now)
  check_finish_date(number, started_on, corrected.finished_on, today)
  late_before = delays.lateness(db, today)
  db.runs.put(number, Run { ..run, stage: :finished(started_on, corrected.finished_on) })
  delays.settle(db, edit tx, today, late_before, accepted_warning)
  corrected
}

// The run that finished last, unless another has been in the kiln since it started.
fn last_out(db: State) -> Int? {
  claim if result is some(last) and db.runs.row(last)?.stage is some(:finished(started_on, _)) {
    every other: Int {
      if other != last and db.runs.row(other) is some(run) { run.stage.is_clear_by(started_on) }
    }
  }

  // The dates can tie, so they only decide for data that doesn't say which run came out last.
  number = db.last_finished_run else try db.last_finish()?.run
  :finished(started_on, _) = db.run(number).stage else return none

  // It's usually a drying run that stands in the way. But nothing checks that an older release's
  // runs are apart, so this looks at every run, as the rule on finished runs does.
  is_last = db.runs.all()
    .to_list()
    .all(((other, run)) => other == number or run.stage.is_clear_by(started_on))
  if is_last { number } else { none }
}

fn check_finish_date(number: Int, started_on: Date, finished_on: Date, today: Date) {
  if finished_on > today {
    fail calls.invalid("That day hasn't come yet.", field: "finished_on")
  }

  if finished_on < started_on {
    fail calls.invalid(
      "Run {number} only started on {wording.date(started_on)}.",
      field: "finished_on",
    )
  }
}
