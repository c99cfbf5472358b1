// The rules about people's names and invitations.
import server/members { Members }
import server/saved_state { Tx }
import ../state { State }

pub fn check(before: State, after: State, edit tx: Tx, is_master: Bool) {
  only_own_name = after.names.all_changes(before.names, (id, _, _) => id == tx.user_id)
  kept_names =
    tx.keeps_rule("only the kiln master can set someone else's name", only_own_name or is_master)
  proved require kept_names

  // These two are only guarded, since they compare rows with accounts. A proof would have to be
  // given that those already agree, and `State.invariants` can't see the accounts to show that.
  has_senders = invitations_keep_senders(before, after, tx)
  tx.guard_rule("an open invitation keeps its last sender", has_senders)

  senders_stand = senders_still_stand(after, tx.members)
  tx.guard_rule("no invitation stays open once its sender is disabled or demoted", senders_stand)
}

fn invitations_keep_senders(before: State, after: State, tx: Tx) -> Bool {
  after.invitations.all_changes(before.invitations, (id, _, new_invitation) => {
    invitation = new_invitation else return tx.members.get(id)?.invited != true
    invitation.sender_id == tx.user_id and invitation.sender_rank == tx.role
  })
}

// This reads every open invitation, since a change to an account isn't a change to the State.
fn senders_still_stand(db: State, accounts: Members) -> Bool {
  db.invitations.all().values().all(invitation => {
    sender = accounts.get(invitation.sender_id) else return false
    not sender.disabled and sender.role >= invitation.sender_rank
  })
}
