// Which runs a lot can join, and why it can't join the others.
import calls
import time { Date }
import server/backend { Now, User }
import ./access
import ./forecast
import ./lot_edits
import ./mirror
import ./records { Bundles, Lot }
import ./schedule { Queue }
import ./state { State }
import ./timetable { Span }
import ./wording
import ./workdays { Slot }

pub data Boards { kind: Int, bundles: Bundles, needed_by: Date }

pub fn Boards.new(lot: Lot) -> Boards {
  Boards { kind: lot.kind, bundles: lot.bundles, needed_by: lot.needed_by }
}

fn as_lot(db: State, number: Int, boards: Boards) -> schedule.Lot {
  kind = db.kinds.get(boards.kind) else fail calls.invalid("Choose a kind of board.")
  schedule.Lot {
    number,
    days: kind.days,
    bundles: boards.bundles,
    needed_by: boards.needed_by.day_number(),
  }
}

// This is only for a new lot. One that's already saved may move even if its kind has been closed.
pub fn why_no_run_takes(db: State, boards: Boards, today: Date) -> Text? {
  if db.kinds.get(boards.kind) is some(kind) and not kind.is_offered {
    return "The kiln master no longer takes {kind.name}."
  }

  if boards.needed_by < today { return "The day that it's needed by has already passed." }
  none
}

// A lot that moves no longer slows the run that it leaves, which may be what lets it fit in
// another.
fn queue_without(db: State, today: Date, lot_number: Int) -> Queue {
  claim mirror.mirrors_all_but(result, db, today, lot_number)
  claim every run in result.runs {
    db.lots.row(lot_number)?.run == run.number
      or run.capacity - run.lots.sum(lot => lot.bundles) == forecast.room(db, run.number)
  }

  var queue = timetable.queue(db, today)
  for edit run in queue.runs {
    run.lots.retain(lot => lot.number != lot_number)
    prove mirror.has_saved_lots_but(db, run, lot_number)
  }

  queue
}

// Says why the lot can't join the run at this place in the queue, or gives none if it can.
fn refusal(queue: Queue, place: Size, lot: schedule.Lot) -> Text? {
  require place < queue.runs.size
  claim (result is none) == (queue.verdict(place, lot) is :fits)

  room = queue.runs[place].room()
  match queue.verdict(place, lot) {
    :fits => none
    :no_room if room == 0 => "It's full."
    :no_room => "It only has room for {wording.bundles(room)}."
    :too_late(late) => why_too_late(late, lot.number)
  }
}

// The buyer's own date comes first, since it's the one that they can do something about.
fn why_too_late(late: [schedule.LateLot], own_number: Int) -> Text {
  if late.first_where(it => it.lot.number == own_number) is some(own) {
    return "Your lot wouldn't be ready until {wording.day_number(own.ready)}."
  }

  first = late[0]
  "Lot {first.lot.number} in run {first.run} is needed by {wording.day_number(first.lot.needed_by)}, "
    + "and wouldn't be ready until {wording.day_number(first.ready)}."
}

// Returns when the lot would be ready in this queued run, and refuses if it can't join.
pub fn check_join(db: State, today: Date, run: Int, lot_number: Int, boards: Boards) -> Date {
  spec is_newcomer = db.lots.row(lot_number)?.run != run
  claim if is_newcomer and lot_edits.may_join(db, today, run, lot_number, boards) { succeeds }
  claim if is_newcomer and succeeds { boards.bundles <= forecast.room(db, run) }
  claim if succeeds { db.kinds.row(boards.kind) is not none }
  claim every after: State {
    if succeeds and lot_edits.has_joined(db, after, run, lot_number, boards) {
      forecast.keeps_dates_from(after, today, run)
    }
  }

  lot = as_lot(db, lot_number, boards)
  queue = queue_without(db, today, lot_number)
  place = queue.runs.find_where(it => it.number == run) else panic("a queued run is in the queue")
  joined = queue.with_lot(place, lot)
  prove every after: State {
    if lot_edits.has_joined(db, after, run, lot_number, boards) {
      forecast.keeps_dates_from(after, today, run)
        == every later in place..joined.runs.size { joined.is_on_time(later) }
    }
  } by {
    lot_edits.trial_comes_true(queue, place, lot, joined, db, after, today)
  }

  if refusal(queue, place, lot) is some(reason) {
    fail calls.invalid("Your lot can't join run {run}. {reason}")
  }

  Span.of(joined.slots()[place]).ready
}

// For a lot that's already saved in this queued run. Gives none if every lot in that run and later
// ones meets its date.
pub fn why_dates_are_missed(db: State, today: Date, run: Int, lot_number: Int) -> Text? {
  claim (result is none) == forecast.keeps_dates_from(db, today, run)

  queue = timetable.queue(db, today)
  place = queue.runs.find_where(it => it.number == run) else panic("a queued run is in the queue")
  prove every i in 0..queue.runs.size {
    queue.is_on_time(i) == forecast.is_on_time(db, today, i)
  } by {
    mirror.lateness_agrees(queue, db, today, i)
  }

  late = queue.late_lots(place)
  if late.is_empty() { none } else { why_too_late(late, lot_number) }
}

// ## What the page shows

// A queued run as it would be with the lot in the queue. `deadline` is its lots' soonest date.
pub data Outlook { run: Int, span: Span, deadline: Date? }

// What would happen if the lot joined this run, whether or not it may. `waits_for` names
// the shutdown that it would put the run back until after.
pub data Offer {
  key run: Int,
  refusal: Text?,
  ready_on: Date,
  added_days: Int,
  delayed_lots: Int,
  waits_for: Text?,
  queue: List<Outlook>,
}

export query for_new_lot(_: User, db: State, now: Now, boards: Boards) -> List<Offer> {
  today = db.today(now)
  found = offers(db, today, as_lot(db, db.last_lot + 1, boards))
  reason = why_no_run_takes(db, boards, today) else return found
  found.map(it => Offer { ..it, refusal: reason })
}

// Gives none if the user can't move this lot.
export query for_moving(user: User, db: State, now: Now, number: Int) -> List<Offer>? {
  lot = access.own_waiting_lot(db, user.id, number) catch _ { return none }
  offers(db, db.today(now), as_lot(db, number, Boards(lot))).filter(it => it.run != lot.run)
}

fn offers(db: State, today: Date, lot: schedule.Lot) -> List<Offer> {
  current_slots = timetable.queue(db, today).slots()
  queue = queue_without(db, today, lot.number)
  List.filled_by(queue.runs.size, place => offer(queue, current_slots, place, lot))
}

fn offer(queue: Queue, current_slots: [Slot], place: Size, lot: schedule.Lot) -> Offer {
  joined = queue.with_lot(place, lot)
  slots = joined.slots()
  var delayed_lots = 0
  for i, run in queue.runs {
    if slots[i].ready > current_slots[i].ready { delayed_lots += run.lots.size }
  }

  Offer {
    run: queue.runs[place].number,
    refusal: refusal(queue, place, lot),
    ready_on: Span.of(slots[place]).ready,
    added_days: joined.runs[place].days() - queue.runs[place].days(),
    delayed_lots,
    waits_for: shutdown_waited_for(queue, current_slots[place], slots[place]),
    queue: List.filled_by(slots.size, i => outlook(joined.runs[i], slots[i])),
  }
}

// A lot doesn't slow the runs before its own, so only a shutdown can make that start later.
fn shutdown_waited_for(queue: Queue, current: Slot, joined: Slot) -> Text? {
  if joined.start <= current.start { return none }
  queue.calendar.shutdown_between(current.start, joined.start)?.name
}

fn outlook(run: schedule.Run, slot: Slot) -> Outlook {
  deadline = run.lots.map(lot => Date.from_day_number(lot.needed_by)).min()
  Outlook { run: run.number, span: Span.of(slot), deadline }
}
