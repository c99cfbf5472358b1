// The rules about a lot's private notes: its job, and why it was taken out.
import server/private_rows { Private }
import server/saved_state { Checks, Tx }
import ../records { LotNotes }
import ../state { State }
import ./lot_rules { is_queued }

pub fn check(before: State, after: State, edit tx: Tx, is_master: Bool) {
  kept_shut_notes =
    tx.keeps_rule("a started run's notes never change", started_runs_keep_notes(before, after))
  proved require kept_shut_notes

  // A mutation asks whose the lot is, so the proof has to be given that its notes are its buyer's.
  // `State.invariants` proves that.
  only_own_notes = only_own_notes_change(before, after, tx.user_id, is_master)
  tx.guard_rule("buyers change only their own notes", only_own_notes)
  if not tx.skips_proof {
    proved require if before.buyers_own_notes() { only_own_notes }
  }
}

pub fn check_invariants(before: State, after: State, edit checks: Checks) {
  checks.guard_rule("a lot's notes are its buyer's", notes_follow_lots(before, after))
}

fn started_runs_keep_notes(before: State, after: State) -> Bool {
  after.notes.all_changes(
    before.notes,
    (number, _, _) => is_queued(before, before.lots.get(number)?.run),
  )
}

// The kiln master can say why someone else's lot was taken out, but can't touch its job.
fn only_own_notes_change(before: State, after: State, user_id: Str, is_master: Bool) -> Bool {
  after.notes.all_changes(before.notes, (_, old_notes, new_notes) => {
    if is_master
        and old_notes is some(was)
        and new_notes is some(notes)
        and is_same_job(was, notes) {
      return true
    }

    (old_notes is none or old_notes?.owner == user_id)
      and (new_notes is none or new_notes?.owner == user_id)
  })
}

fn is_same_job(was: Private<LotNotes>, notes: Private<LotNotes>) -> Bool {
  reader = private_rows.read_as(was.owner)
  was.read(reader)?.job == notes.read(reader)?.job
}

fn notes_follow_lots(before: State, after: State) -> Bool {
  spec is_one_change =
    after.lots.has_same_origin(before.lots) and after.notes.has_same_origin(before.notes)
  claim if result and is_one_change and before.buyers_own_notes() { after.buyers_own_notes() }

  after.lots.all_changes(before.lots, (number, _, lot) => {
    after.notes.get(number)?.owner == lot?.buyer_id
  })
    and after.notes.all_changes(before.notes, (number, _, notes) => {
      notes?.owner == after.lots.get(number)?.buyer_id
    })
}
