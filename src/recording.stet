// The kiln master records when runs start and finish. They may do that days afterward, so each
// mutation takes the date. This file has the starts and the revisions.
part finishes

import calls { Edit, Seen }
import time { Date }
import server/backend { Now, Staff, Tx }
import ../share/messages
import ./access
import ./delays
import ./forecast
import ./mirror
import ./records { Lot, Run, the_kiln }
import ./start_question { confirm_doubtful_lots, question_about }
import ./state { State }
import ./timetable
import ./wording

// What the kiln master saw as they shut the doors.
pub data LoadingList { run: Int, lots: List<ListedLot>, days: Int }
pub data ListedLot { number: Int, kind: Int, bundles: Int, joined_on: Date? }

pub data DryingDates { started_on: Date, due_on: Date }

fn DryingDates.days(self) -> Int { time.days_between(@started_on, @due_on) }

export mutation start(
  _: Staff,
  edit db: State,
  edit tx: Tx,
  seen: Seen<LoadingList>,
  confirmed_question: Text,
  started_on: Date,
) {
  // No run jumps the queue or goes in empty, and none is due before its slowest lot is dry.
  spec days = forecast.run_days(old db, seen.value.run)
  claim if succeeds {
    forecast.order(old db).first() == seen.value.run
      and days > 0
      and db.runs.row(seen.value.run)?.stage is some(:drying(shut_on, opens_on, _))
      and shut_on == started_on
      and opens_on.day_number() == started_on.day_number() + days
  }

  // A lot only counts as confirmed if the caller has quoted the question about it.
  claim if succeeds and db.runs.row(seen.value.run)?.confirmed_lots is some(confirmed) {
    confirmed.is_empty()
      or confirmed_question == question_about(old db, seen.value.run, started_on, confirmed)
  }

  number = seen.value.run
  run = access.queued_run(db, number)
  today = db.today(tx.now)
  loading = next_loading_list(db, today, number)
  seen.check_unchanged(loading, message: messages.lots_have_changed)
  check_start_date(db, started_on, today)

  // This comes last, so that nobody is asked about a start that would be refused anyway.
  confirmed_lots = confirm_doubtful_lots(db, number, started_on, confirmed_question)
  due_on = started_on.plus_days(loading.days) else panic("that's within a year of today")
  proof time.date_round_trip_from_day(started_on.day_number() + loading.days)
  db.runs.put(number, Run {
    ..run,
    stage: :drying(started_on, due_on, loading.days),
    confirmed_lots,
  })
}

// Refuses unless this is the run that can go into the kiln now.
fn next_loading_list(db: State, today: Date, number: Int) -> LoadingList {
  claim if succeeds {
    forecast.order(db).first() == number
      and result.days == forecast.run_days(db, number)
      and result.days > 0
  }

  if db.runs.find(it => it.drying, the_kiln) is some((drying, _)) {
    fail calls.invalid("Run {drying} is still in the kiln. Record that it has finished first.")
  }

  queue = timetable.queue(db, today)
  next = queue.runs[0]
  if next.number != number {
    fail calls.invalid("Run {next.number} is ahead of run {number} in the queue.")
  }

  if next.lots.is_empty() { fail calls.invalid("Run {number} has no lots to dry.") }
  proof mirror.lengths_agree(db, next)
  lots = db.lots.all_with_key(it => it.run, number).map(row => {
    Lot { kind, bundles, joined_on, .. } = row.value()
    ListedLot { number: row.key(), kind, bundles, joined_on }
  })

  LoadingList { run: number, lots, days: next.days() }
}

fn check_start_date(db: State, day: Date, today: Date) {
  claim if succeeds {
    day <= today and every number: Int {
      if db.runs.row(number)?.stage is some(:finished(_, finished_on)) { finished_on <= day }
    }
  }

  if day > today {
    fail calls.invalid("That day hasn't come yet.", field: "started_on")
  }

  if time.days_between(day, today) > 365 {
    fail calls.invalid("That's over a year ago.", field: "started_on")
  }

  if db.last_finish() is some(last) and day < last.day {
    fail calls.invalid(
      "Run {last.run} was in the kiln until {wording.date(last.day)}.",
      field: "started_on",
    )
  }
}

// Names a shutdown that the run would meet if it started on this day. That wouldn't stop the start.
export query shutdown_met(_: Staff, db: State, now: Now, run: Int, started_on: Date) -> Text? {
  (calendar, today, first_day) = (db.calendar(), db.today(now), started_on.day_number())
  span = try timetable.spans(db, today).get(run)
  ready = calendar.first_working_day(max(first_day + span.days, today.day_number()))
  calendar.shutdown_between(first_day, ready)?.name
}

// For boards that need longer than planned, or a start that was recorded on the wrong day.
export mutation revise(
  _: Staff,
  edit db: State,
  edit tx: Tx,
  number: Int,
  accepted_warning: Text,
  change: Edit<DryingDates>,
) -> DryingDates {
  (saved, least_days) = drying_plan(db, number)
  dates = change.over(saved)
  today = db.today(tx.now)
  if dates.started_on != saved.started_on { check_start_date(db, dates.started_on, today) }
  if dates.due_on <= dates.started_on {
    fail calls.invalid("Choose a day after it started.", field: "due_on")
  }

  if time.days_between(today, dates.due_on) > 365 {
    fail calls.invalid("That's over a year from now.", field: "due_on")
  }

  if dates.days() < least_days {
    earliest = wording.day_number(dates.started_on.day_number() + least_days)
    fail calls.invalid(
      "Run {number} needs {least_days} days, so it can't be due before {earliest}.",
      field: "due_on",
    )
  }

  late_before = delays.lateness(db, today)
  db.runs.put(number, Run {
    ..db.run(number),
    stage: :drying(dates.started_on, dates.due_on, least_days),
  })

  delays.settle(db, edit tx, today, late_before, accepted_warning)
  dates
}

// Returns its dates and its least days.
fn drying_plan(db: State, number: Int) -> (DryingDates, Int) {
  run = db.runs.get(number) else fail calls.not_found("There's no run {number}.")
  match run.stage {
    :queued => fail calls.invalid("Run {number} hasn't started.")
    :drying(started_on, due_on, least_days) => (DryingDates { started_on, due_on }, least_days)
    :finished(_, _) => fail calls.invalid("Run {number} has already finished.")
  }
}
