// What the server saves, and the rules that it follows. Rows are held in memory, and each change is
// synced to a log on disk before the reply is sent.
import time { Date }
import server/members
import server/saved_state
import server/store
import ./records { Kind, Run, RunIndexes, Stage, UserName }
import ./roles { Role }

pub type State {
  // By user id. Show these to others, and not email addresses.
  pub names: store.Table<Text, UserName> = store.Table(),
  pub kinds: store.Table<Int, Kind> = store.Table(),                            // by id
  pub runs: store.Table<Int, Run, store.InMemory, RunIndexes> = store.Table(),  // by number
  pub last_run: Int = 0,
}

pub State is store.Tables

pub fn State.today(self, now: Moment) -> Date { time.date(now) }

pub const database = saved_state.Database<State>.new()

// Users sign in with an email address that they've shown is theirs. Their session is in a cookie.
pub const store_options: saved_state.Options = saved_state.Options {
  members: members.Options {
    token_transport: :cookie,
    names: :confirmed_emails,
    // So that an admin who leaves can be removed by another. Any admin can then demote or disable
    // the rest, so say that in your README.
    top_role: Role.admin.rank(),
  },
}

pub State is saved_state.Stored {
  keeps_members = true
  keeps_jobs = true
  staff_role = Role.master.rank()  // The lowest rank for an export that takes `Staff`.

  // This runs after every change, whichever mutation, job or sign-up made it. If a rule is broken,
  // nothing is saved. `stet prove` also shows that no mutation breaks one that has a
  // `proved require`.
  fn rules(before: State, after: State, edit tx: saved_state.Tx) {
    // A new table won't compile until it's listed here. Give it a rule, or write `name: _`.
    State { names, kinds, runs, last_run: _ } = after

    is_master = tx.role >= Role.master.rank()

    only_own_name = names.all_changes(before.names, (member_id, _, _) => member_id == tx.user_id)
    tx.guard_rule("only the kiln master can set someone else's name", only_own_name or is_master)

    same_kinds = kinds.all_changes(before.kinds, (_, _, _) => false)
    kept_kinds = tx.keeps_rule("only the kiln master sets drying days", same_kinds or is_master)
    proved require kept_kinds

    // Buyers change a run's load by adding lots, and nothing else about it.
    only_loads_change = runs.all_changes(before.runs, (_, old_run, new_run) => {
      old_run is some(was) and new_run is some(run) and run.is_planned_like(was)
    })

    kept_runs =
      tx.keeps_rule("only the kiln master plans and records runs", only_loads_change or is_master)
    proved require kept_runs
  }
}
