// The tests behind `State.rules`. Each compares the State before a change with the State after it.
import server/members { Members }
import server/private_rows { Private }
import server/saved_state { Tx }
import ./records { Lot, LotNotes, the_kiln }
import ./state { State }

pub fn invitations_keep_senders(before: State, after: State, tx: Tx) -> Bool {
  after.invitations.all_changes(before.invitations, (id, _, new_invitation) => {
    invitation = new_invitation else return tx.members.get(id)?.invited != true
    invitation.sender_id == tx.user_id and invitation.sender_rank == tx.role
  })
}

// This reads every open invitation, since a change to an account isn't a change to the State.
pub fn senders_still_stand(db: State, accounts: Members) -> Bool {
  db.invitations.all().values().all(invitation => {
    sender = accounts.get(invitation.sender_id) else return false
    not sender.disabled and sender.role >= invitation.sender_rank
  })
}

pub fn runs_only_go_forward(before: State, after: State) -> Bool {
  after.runs.all_changes(
    before.runs,
    (_, old_run, new_run) => match (old_run?.stage, new_run?.stage) {
      (none, some(:queued)) | (some(:queued), none | some(:queued)) => true
      (some(:queued | :drying(_, _, _)), some(:drying(_, _, _))) => true
      (some(:drying(_, _, _)), some(:finished(_, _))) => true
      (some(:finished(was, _)), some(:finished(started_on, _))) => started_on == was
      (old_stage, new_stage) => old_stage == new_stage
    },
  )
}

pub fn runs_dry_alone(before: State, after: State) -> Bool {
  after.runs.all_new_values(
    before.runs,
    run => run.stage is :drying(_, _, _),
    is_drying => not is_drying or after.runs.count_by(it => it.drying, the_kiln) <= 1,
  )
}

fn is_queued(db: State, number: Int?) -> Bool {
  db.runs.get(number else return true) is some(run) and run.stage is :queued
}

// A lot that's added, changed or removed is in no started run, either before or afterward.
pub fn started_runs_are_shut(before: State, after: State) -> Bool {
  after.lots.all_changes(before.lots, (_, old_lot, new_lot) => {
    is_queued(before, old_lot?.run)
      and is_queued(before, new_lot?.run)
      and is_queued(after, new_lot?.run)
  })
}

// All that the kiln master can do to someone else's lot is take it out of its run.
pub fn only_own_lots_change(before: State, after: State, user_id: Str, is_master: Bool) -> Bool {
  after.lots.all_changes(before.lots, (_, old_lot, new_lot) => {
    if is_master and old_lot is some(lot) and new_lot == (Lot { ..lot, run: none }) { return true }
    (old_lot is none or old_lot?.buyer_id == user_id)
      and (new_lot is none or new_lot?.buyer_id == user_id)
  })
}

pub fn started_runs_keep_notes(before: State, after: State) -> Bool {
  after.notes.all_changes(
    before.notes,
    (number, _, _) => is_queued(before, before.lots.get(number)?.run),
  )
}

// The kiln master can say why someone else's lot was taken out, but can't touch its job.
pub fn only_own_notes_change(before: State, after: State, user_id: Str, is_master: Bool) -> Bool {
  after.notes.all_changes(before.notes, (_, old_notes, new_notes) => {
    if is_master
        and old_notes is some(was)
        and new_notes is some(notes)
        and is_same_job(was, notes) {
      return true
    }

    (old_notes is none or old_notes?.owner == user_id)
      and (new_notes is none or new_notes?.owner == user_id)
  })
}

fn is_same_job(was: Private<LotNotes>, notes: Private<LotNotes>) -> Bool {
  reader = private_rows.read_as(was.owner)
  was.read(reader)?.job == notes.read(reader)?.job
}

pub fn notes_follow_lots(before: State, after: State) -> Bool {
  spec is_one_change =
    after.lots.has_same_origin(before.lots) and after.notes.has_same_origin(before.notes)
  claim if result and is_one_change and before.buyers_own_notes() { after.buyers_own_notes() }

  after.lots.all_changes(before.lots, (number, _, lot) => {
    after.notes.get(number)?.owner == lot?.buyer_id
  })
    and after.notes.all_changes(before.notes, (number, _, notes) => {
      notes?.owner == after.lots.get(number)?.buyer_id
    })
}
