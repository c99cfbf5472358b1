// Who may see and do what. An export that takes `Staff` is for the kiln master alone. The others
// get their rows from these functions, and don't test the user themselves.
import calls
import server/backend { User }
import server/private_rows
import ./records { Lot, LotNotes, Run }
import ./roles { Role }
import ./state { State }

pub fn is_master(user: User) -> Bool { user.role >= Role.master.rank() }

// Returns a run that can still be changed. The caller's screen may be from before it started.
pub fn queued_run(db: State, number: Int) -> Run {
  run = db.runs.get(number) else fail calls.not_found("Run {number} isn't in the queue any more.")
  if run.stage is not :queued {
    fail calls.invalid(
      "Run {number} has already started, so nothing can go in, come out or change."
    )
  }

  run
}

// Everyone may see a lot's boards and its date, which explain the schedule.
pub fn lot(db: State, number: Int) -> Lot {
  db.lots.get(number)
    else fail calls.not_found("There's no lot {number}. It may have been withdrawn.")
}

// Returns a lot that's this buyer's, and hasn't gone into the kiln.
pub fn own_waiting_lot(db: State, buyer_id: Str, number: Int) -> Lot {
  saved = lot(db, number)
  if saved.buyer_id != buyer_id { fail calls.forbidden("Lot {number} isn't yours.") }
  if saved.run is some(run) { _ = queued_run(db, run) }
  saved
}

pub fn listed_lots(db: State, user: User) -> List<(Int, Lot)> {
  if is_master(user) { return db.lots.all().to_list() }
  db.lots.all_with_key(it => it.buyer, user.id).to_list()
}

pub data OwnerDetails { name: Text, notes: LotNotes }

// Says whose a lot is and what it's for, or gives none to another buyer.
pub fn owner_details(db: State, user: User, lot_number: Int) -> OwnerDetails? {
  claim if result is not none {
    user.role >= Role.master.rank() or db.notes.row(lot_number)?.owner == user.id
  }

  claim if db.buyers_own_notes() and db.lots.row(lot_number) is some(saved) {
    (result is not none) == (user.role >= Role.master.rank() or saved.buyer_id == user.id)
  }

  stored = try db.notes.get(lot_number)
  if stored.owner != user.id and not is_master(user) { return none }
  notes = try stored.read(private_rows.read_as(stored.owner))
  OwnerDetails { name: db.names.get(stored.owner) else "", notes }
}
