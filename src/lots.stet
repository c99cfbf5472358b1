// Buyers add, change, move and withdraw their lots, and the kiln master takes them out of runs.
import calls { Edit }
import time { Date }
import server/backend { Staff, Tx, User }
import server/private_rows { Private }
import ./access
import ./forecast
import ./lot_edits
import ./lot_mail
import ./offers { Boards }
import ./records { Bundles, Departure, JobName, Lot, LotNotes, Reason, Run }
import ./state { State }
import ./timetable
import ./wording

pub data LotDetails { kind: Int, bundles: Bundles, needed_by: Date, job: JobName }

// Returns the new lot's number.
export mutation add(
  edit db: State,
  edit tx: Tx,
  run: Int,
  boards: Boards,
  job: JobName = "",
) -> Int {
  claim if succeeds { lot_edits.has_joined(old db, db, run, result, boards) }
  claim if (old db).last_lot.checked_add(1) is some(next) and (old db).lots.row(next) is none {
    succeeds == may_add(old db, (old db).today(tx.now), run, next, boards)
  }

  _ = access.queued_run(db, run)
  today = db.today(tx.now)
  if offers.why_no_run_takes(db, boards, today) is some(reason) { fail calls.invalid(reason) }

  number = db.last_lot + 1
  first_ready_on = offers.check_join(db, today, run, number, boards)
  Boards { kind, bundles, needed_by } = boards
  db.last_lot = number
  db.lots.insert(number, Lot {
    buyer_id: tx.user_id,
    run,
    kind,
    bundles,
    needed_by,
    first_ready_on,
    joined_on: today,
  })

  db.notes.insert(number, Private(tx.user_id, LotNotes { job }))
  add_to_load(edit db, run, bundles)
  number
}

spec fn may_add(db: State, today: Date, run: Int, number: Int, boards: Boards) -> Bool {
  db.kinds.row(boards.kind)?.is_offered == true
    and boards.needed_by >= today
    and lot_edits.may_join(db, today, run, number, boards)
}

// The dates are checked after the lot is saved, so that a new date is judged by the new kind. A
// refusal undoes that save.
export mutation change(
  user: User,
  edit db: State,
  edit tx: Tx,
  number: Int,
  details: Edit<LotDetails>,
) -> LotDetails {
  // All four are saved as they were typed. The lot keeps all else but its day of changing,
  // which `State.rules` sets out, and no other lot changes.
  claim every seen: LotDetails {
    every typed: LotDetails {
      if succeeds and identical(details, Edit.of(seen, typed)) { result == typed }
    }
  }

  claim if succeeds and (old db).lots.row(number) is some(was) {
    db.lots.differs_only_at((old db).lots, number)
      and db.lots.row(number) == (Lot {
        ..was,
        kind: result.kind,
        bundles: result.bundles,
        needed_by: result.needed_by,
        changed_on: db.lots.row(number)?.changed_on,
      })
  }

  claim if succeeds and access.owner_details(old db, user, number) is some(owner) {
    db.notes.row(number) is some(stored)
      and identical(stored, Private(tx.user_id, LotNotes { ..owner.notes, job: result.job }))
  }

  // No lot ends up late, or later than it was, whoever's it is.
  claim every any_lot: Int {
    if succeeds {
      forecast.days_late(db, db.today(tx.now), any_lot)
        <= forecast.days_late(old db, db.today(tx.now), any_lot)
    }
  }

  claim if succeeds and (old db).lots.row(number)?.kind != result.kind {
    db.kinds.row(result.kind)?.is_offered == true
  }

  // Neither a late lot nor a closed kind stops a buyer from cutting a lot down.
  claim if is_own_and_waiting(old db, tx.user_id, number)
      and is_a_cut(old db, user, number, details) {
    succeeds
  }

  lot = access.own_waiting_lot(db, tx.user_id, number)
  notes = notes_of(db, user, number)
  edited = details.over(LotDetails(lot, notes.job))
  today = db.today(tx.now)
  changed = with_details(lot, edited, today)
  check_new_boards(db, lot, changed)
  save_change(edit db, number, lot, changed, LotNotes { ..notes, job: edited.job })
  check_new_dates(db, today, number, lot, changed)

  prove every any_lot: Int {
    forecast.days_late(db, today, any_lot) <= forecast.days_late(old db, today, any_lot)
  } by {
    lot_edits.correcting_harms_nobody(old db, db, today, number, lot, changed, any_lot)
  }

  edited
}

// Whether this edit starts from the lot as it stands, and only takes bundles off it.
spec fn is_a_cut(db: State, user: User, number: Int, details: Edit<LotDetails>) -> Bool {
  lot = db.lots.row(number) else return false
  job = access.owner_details(db, user, number)?.notes.job else return false
  seen = LotDetails { kind: lot.kind, bundles: lot.bundles, needed_by: lot.needed_by, job }
  any bundles: Bundles {
    bundles < lot.bundles and identical(details, Edit.of(seen, LotDetails { ..seen, bundles }))
  }
}

fn LotDetails.new(lot: Lot, job: JobName) -> LotDetails {
  LotDetails { kind: lot.kind, bundles: lot.bundles, needed_by: lot.needed_by, job }
}

fn with_details(lot: Lot, details: LotDetails, today: Date) -> Lot {
  LotDetails { kind, bundles, needed_by, .. } = details
  has_same_boards = kind == lot.kind and bundles == lot.bundles
  changed_on = if has_same_boards { lot.changed_on } else { latest(lot.changed_on, today) }
  Lot { ..lot, kind, bundles, needed_by, changed_on }
}

fn check_new_boards(db: State, was: Lot, lot: Lot) {
  if lot.kind != was.kind { check_is_offered(db, lot.kind) }
  if lot.bundles > was.bundles { check_has_room(db, was, lot.bundles) }
}

fn check_is_offered(db: State, id: Int) {
  kind = db.kinds.get(id) else fail calls.invalid("Choose a kind of board.", field: "kind")
  if not kind.is_offered {
    fail calls.invalid("The kiln master no longer takes {kind.name}.", field: "kind")
  }
}

fn check_has_room(db: State, lot: Lot, bundles: Bundles) {
  number = lot.run else return
  run = db.run(number)
  most = run.capacity - run.load + lot.bundles
  if bundles > most {
    fail calls.invalid(
      "Run {number} only has room for {wording.bundles(most)} of this lot.",
      field: "bundles",
    )
  }
}

fn save_change(edit db: State, number: Int, was: Lot, lot: Lot, notes: LotNotes) {
  db.lots.put(number, lot)
  db.notes.put(number, Private(lot.buyer_id, notes))
  if lot.run is some(run) { add_to_load(edit db, run, lot.bundles - was.bundles) }
}

// For a lot whose change is already in `db`.
fn check_new_dates(db: State, today: Date, number: Int, was: Lot, lot: Lot) {
  if lot.needed_by < was.needed_by { check_sooner_date(db, lot, today) }

  // These count as joining, so the dates have to be met even if the run gets no longer.
  is_slower = db.kind(lot.kind).days > db.kind(was.kind).days
  if lot.run is some(run) and (is_slower or lot.bundles > was.bundles) {
    if offers.why_dates_are_missed(db, today, run, number) is some(reason) {
      wanted = if is_slower { "a slower kind" } else { "more bundles" }
      fail calls.invalid("Run {run} can't take {wanted}. {reason}")
    }
  }
}

// A late lot closes runs to everyone, so a buyer mustn't make their own lot late.
fn check_sooner_date(db: State, lot: Lot, today: Date) {
  claim if succeeds and lot.run is some(number) {
    forecast.is_ready_by(db, today, number, lot.needed_by)
  }

  if lot.needed_by < today {
    fail calls.invalid("That day has already passed.", field: "needed_by")
  }

  run = lot.run else return
  if timetable.spans(db, today).get(run) is some(span) and lot.needed_by < span.ready {
    fail calls.invalid(
      "Run {run} won't be ready until {wording.date(span.ready)}.",
      field: "needed_by",
    )
  }
}

// This is one change, so a lot that's refused keeps the place that it had.
export mutation move_to(edit db: State, edit tx: Tx, number: Int, run: Int) {
  claim if succeeds and (old db).lots.row(number) is some(was) {
    lot_edits.has_joined(old db, db, run, number, Boards(was))
  }

  claim if (old db).lots.row(number)?.run != run {
    succeeds == may_move(old db, (old db).today(tx.now), tx.user_id, run, number)
  }

  lot = access.own_waiting_lot(db, tx.user_id, number)
  if lot.run == run { return }
  _ = access.queued_run(db, run)
  today = db.today(tx.now)
  first_ready_on = offers.check_join(db, today, run, number, Boards(lot))
  db.lots.put(number, Lot { ..lot, run, first_ready_on, joined_on: today })
  leave_run(edit db, number, lot, today)
  add_to_load(edit db, run, lot.bundles)
}

spec fn may_move(db: State, today: Date, user_id: Str, run: Int, number: Int) -> Bool {
  lot = db.lots.row(number) else return false
  is_own_and_waiting(db, user_id, number)
    and lot_edits.may_join(db, today, run, number, Boards(lot))
}

// The lot stays its buyer's, and they can pick another run for it.
export mutation take_out(
  staff: Staff,
  edit db: State,
  edit tx: Tx,
  number: Int,
  run: Int,
  reason: Reason,
) {
  _ = access.queued_run(db, run)
  lot = access.lot(db, number)
  if lot.run != run {
    fail calls.invalid("Lot {number} has already left run {run}.")
  }

  notes = LotNotes { ..notes_of(db, User.of_staff(staff), number), why_taken_out: reason }
  db.lots.put(number, Lot { ..lot, run: none })
  db.notes.put(number, Private(lot.buyer_id, notes))
  add_to_load(edit db, run, -lot.bundles)
  lot_mail.tell_buyer(db, edit tx, number, :taken_out)
}

export mutation withdraw(edit db: State, edit tx: Tx, number: Int) {
  claim succeeds == is_own_and_waiting(old db, tx.user_id, number)
  claim if succeeds {
    db.lots.row(number) is none and db.lots.differs_only_at((old db).lots, number)
  }

  lot = access.own_waiting_lot(db, tx.user_id, number)
  db.lots.remove(number)
  db.notes.remove(number)
  leave_run(edit db, number, lot, db.today(tx.now))
}

spec fn is_own_and_waiting(db: State, user_id: Str, number: Int) -> Bool {
  lot = db.lots.row(number) else return false
  lot.buyer_id == user_id and if lot.run is some(run) { forecast.is_queued(db, run) } else { true }
}

// The run's doors may be shut already, so it keeps a record for the question at its start.
fn leave_run(edit db: State, number: Int, lot: Lot, today: Date) {
  run = lot.run else return
  Lot { kind, bundles, changed_on, .. } = lot
  left_on = latest(db.departures.get((run, number))?.left_on, today)
  db.departures.put((run, number), Departure { left_on, kind, bundles, changed_on })
  add_to_load(edit db, run, -bundles)
}

// A new time zone can put today back before a day that was saved.
fn latest(saved: Date?, today: Date) -> Date { max(saved else today, today) }

fn add_to_load(edit db: State, number: Int, bundles: Int) {
  run = db.run(number)
  db.runs.put(number, Run { ..run, load: run.load + bundles })
}

fn notes_of(db: State, user: User, number: Int) -> LotNotes {
  access.owner_details(db, user, number)?.notes else panic("the caller has checked who is asking")
}
