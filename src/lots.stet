// Buyers put their lots into runs, and withdraw them.
import server/backend { Tx }
import server/private_rows { Private }
import ./access
import ./offers { Boards }
import ./records { JobName, Lot, LotNotes, Run }
import ./state { State }

// Returns the new lot's number.
export mutation add(
  edit db: State,
  edit tx: Tx,
  run: Int,
  boards: Boards,
  job: JobName = "",
) -> Int {
  _ = access.queued_run(db, run)
  number = db.last_lot + 1
  first_ready_on = offers.check_join(db, db.today(tx.now), run, number, boards)
  Boards { kind, bundles, needed_by } = boards
  db.last_lot = number
  db.lots.insert(number, Lot {
    buyer_id: tx.user_id,
    run,
    kind,
    bundles,
    needed_by,
    first_ready_on,
  })

  db.notes.insert(number, Private(tx.user_id, LotNotes { job }))
  add_to_load(edit db, run, bundles)
  number
}

export mutation withdraw(edit db: State, edit tx: Tx, number: Int) {
  lot = access.own_waiting_lot(db, tx.user_id, number)
  db.lots.remove(number)
  db.notes.remove(number)
  if lot.run is some(run) { add_to_load(edit db, run, -lot.bundles) }
}

fn add_to_load(edit db: State, number: Int, bundles: Int) {
  run = db.run(number)
  db.runs.put(number, Run { ..run, load: run.load + bundles })
}
