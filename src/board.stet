// What the screens show of the runs and their lots.
part privacy

import calls
import fields
import time { Date }
import server/backend { Now, User }
import ./access
import ./calendar { ListedClosure }
import ./planning { RunPlan }
import ./records { JobName, Lot }
import ./state { State }
import ./timetable { Span }

pub type Status = without_run | queued | drying | finished

// `buyer`, `job` and `why_taken_out` are blank unless the user may see them.
pub data ShownLot {
  key number: Int,
  run: Int?,
  status: Status,
  kind: Int,
  kind_name: Text,
  days: Int,
  bundles: Int,
  needed_by: Date,
  joined_on: Date?,
  ready_on: Date?,
  days_late: Int,
  days_pushed_back: Int,
  buyer: Text,
  job: JobName,
  why_taken_out: Text,
  is_mine: Bool,
}

pub ShownLot is fields.Fields

// Only a run that's drying has a `due_on`. Its span ends later if that day has passed, or isn't
// a working day.
pub data ShownRun {
  key number: Int,
  status: Status,
  plan: RunPlan,
  load: Int,
  span: Span,
  days: Int,
  due_on: Date?,
  lots: List<ShownLot>,
}

pub ShownRun is fields.Fields

// `runs` has the one that's drying, if any, and then the queue.
pub data Board { today: Date, runs: List<ShownRun>, closures: List<ListedClosure> }

export query current(user: User, db: State, now: Now) -> Board {
  today = db.today(now)
  spans = timetable.spans(db, today)
  Board {
    today,
    runs: spans.keys().map(number => shown_run(db, user, spans, number)),
    closures: calendar.listed_closures(db, today),
  }
}

// The finished runs, latest first.
export query history(user: User, db: State) -> List<ShownRun> {
  numbers = db.runs.all_by(it => it.finished).reversed().keys()
  numbers.map(number => shown_run(db, user, Map(), number))
}

// A buyer gets their own lots. The kiln master gets everyone's, apart from those that were taken
// out and then left past their date, which only their buyers can clear away.
export query lot_list(user: User, db: State, now: Now, finished: Bool) -> List<ShownLot> {
  today = db.today(now)
  spans = timetable.spans(db, today)
  var shown = shown_lots(db, user, spans, access.listed_lots(db, user))
  shown.retain(lot => (lot.status is :finished) == finished)
  shown.retain(lot => lot.is_mine or lot.run is not none or lot.needed_by >= today)
  shown
}

export query one_lot(user: User, db: State, now: Now, number: Int) -> ShownLot {
  shown_lot(db, user, timetable.spans(db, db.today(now)), number, access.lot(db, number))
}

export query one_run(user: User, db: State, now: Now, number: Int) -> ShownRun {
  if not db.runs.has(number) {
    fail calls.not_found("There's no run {number}. It may have been removed.")
  }

  shown_run(db, user, timetable.spans(db, db.today(now)), number)
}

fn progress(db: State, spans: Map<Int, Span>, number: Int) -> (Status, Span) {
  stage = db.run(number).stage
  if stage is :finished(start, ready) {
    return (:finished, Span { start, ready, days: time.days_between(start, ready) })
  }

  span = spans.get(number) else panic("every unfinished run has a span")
  (if stage is :queued { :queued } else { :drying }, span)
}

fn shown_run(db: State, user: User, spans: Map<Int, Span>, number: Int) -> ShownRun {
  run = db.run(number)
  (status, span) = progress(db, spans, number)
  rows = db.lots.all_with_key(it => it.run, number).to_list()
  ShownRun {
    number,
    status,
    plan: RunPlan(run),
    load: run.load,
    span,
    days: span.days,
    due_on: if run.stage is :drying(_, due_on, _) { due_on } else { none },
    lots: shown_lots(db, user, spans, rows),
  }
}

fn shown_lots(db: State, user: User, spans: Map<Int, Span>, rows: [(Int, Lot)]) -> List<ShownLot> {
  claim result.size == rows.size
  claim every i in 0..rows.size {
    shown_lot(db, user, spans, rows[i].0, rows[i].1) returns _
      and identical(result[i], shown_lot(db, user, spans, rows[i].0, rows[i].1))
  }

  rows.map(((number, lot)) => shown_lot(db, user, spans, number, lot))
}

fn shown_lot(db: State, user: User, spans: Map<Int, Span>, number: Int, lot: Lot) -> ShownLot {
  in_run = lot.run.map(run => progress(db, spans, run))
  ready_on = in_run.map(((_, span)) => span.ready)
  owner = access.owner_details(db, user, number)
  kind = db.kind(lot.kind)
  ShownLot {
    number,
    run: lot.run,
    status: in_run.map(((status, _)) => status) else :without_run,
    kind: lot.kind,
    kind_name: kind.name,
    days: kind.days,
    bundles: lot.bundles,
    needed_by: lot.needed_by,
    joined_on: lot.joined_on,
    ready_on,
    days_late: days_past(lot.needed_by, ready_on),
    days_pushed_back: days_past(lot.first_ready_on, ready_on),
    buyer: owner?.name else "",
    job: owner?.notes.job else "",
    why_taken_out: owner?.notes.why_taken_out else "",
    is_mine: lot.buyer_id == user.id,
  }
}

fn days_past(day: Date, ready_on: Date?) -> Int {
  max(0, time.days_between(day, ready_on else day))
}
