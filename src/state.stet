// What the server saves, and the rules that it follows. Rows are held in memory, and each change is
// synced to a log on disk before the reply is sent.
import time { Date }
import tzdata
import server/members
import server/private_rows { Private }
import server/saved_state
import server/store
import ./forecast
import ./records {
  Closure, Departure, Kind, Lot, LotIndexes, LotNotes, OpenInvitation, Routine, Run, RunIndexes,
  Stage, UserName,
}
import ./roles { Role }
import ./rules/account_rules
import ./rules/lot_rules
import ./rules/note_rules
import ./rules/question_rules
import ./rules/run_rules
import ./rules/setting_rules
import ./workdays { Calendar, Gap }

pub type State {
  // By user id. Show these to others, and not email addresses.
  pub names: store.Table<Text, UserName> = store.Table(),

  // By the invited person's id. Those that were sent before senders were kept aren't here.
  pub invitations: store.Table<Text, OpenInvitation> = store.Table(),
  pub kinds: store.Table<Int, Kind> = store.Table(),  // by id
  pub runs: store.Table<Int, Run, store.InMemory, RunIndexes> = store.Table(),  // by number
  pub lots: store.Table<Int, Lot, store.InMemory, LotIndexes> = store.Table(),  // by number
  pub notes: store.Table<Int, Private<LotNotes>> = store.Table(),  // by the lot's number
  pub departures: store.Table<(Int, Int), Departure> = store.Table(),  // by run, and then by lot
  pub time_zone: Text = "UTC",
  pub routine: Routine = Routine {},
  pub closures: store.Table<Int, Closure> = store.Table(),  // by id
  pub last_closure: Int = 0,  // No id is used again, so an old screen can't remove the wrong one.

  // Dates can't tell which of two runs came out last, if both went in and came out on one day.
  // This is none until a finish is recorded by a release that keeps it.
  pub last_finished_run: Int? = none,

  // People chalk these numbers on bundles, so none is ever used again.
  pub last_run: Int = 0,
  pub last_lot: Int = 0,
}

pub State is store.Tables

pub fn State.today(self, now: Moment) -> Date {
  tzdata.load(@time_zone)?.to_local(now).date else panic("only a known zone is saved")
}

pub fn State.calendar(self) -> Calendar {
  claim identical(result, forecast.calendar(self))

  Calendar { routine: @routine, gaps: @closures.all().to_list().map(row => Gap.of(row.1)) }
}

pub data Finish { run: Int, day: Date }

// The latest finish that's recorded, going by the dates.
pub fn State.last_finish(self) -> Finish? {
  claim every number: Int {
    if @runs.row(number)?.stage is some(:finished(_, day)) {
      result is some(last) and day <= last.day
    }
  }

  claim if result is some(last) {
    @runs.row(last.run)?.stage is some(:finished(_, day)) and day == last.day
  }

  (number, run) = try @runs.all_by(it => it.finished).reversed().limit(1).to_list().first()
  :finished(_, day) = run.stage else return none
  Finish { run: number, day }
}

// The numbers of the lots that have been withdrawn or moved from this run.
pub fn State.departed_from(self, run: Int) -> List<Int> {
  claim every number: Int {
    result.has(number) == (@departures.row((run, number)) is not none)
  }

  keys = @departures.keys_in(:under(run))
  prove every key in keys { key.0 == run }
  prove every number: Int {
    if @departures.row((run, number)) is not none { keys.has((run, number)) }
  }

  keys.map(key => key.1)
}

// These are for a number that came from another saved row.
pub fn State.run(self, number: Int) -> Run {
  @runs.get(number) else panic("a run that's in use is never removed")
}

pub fn State.kind(self, id: Int) -> Kind { @kinds.get(id) else panic("a kind is never removed") }

// Each lot has notes, which are its buyer's, and there are no other notes.
pub spec fn State.buyers_own_notes(self) -> Bool {
  every number: Int { @notes.row(number)?.owner == @lots.row(number)?.buyer_id }
}

pub proof fn buyers_own_notes_at_first() { claim State {}.buyers_own_notes() }

// Of any two runs that have started, one had finished by the day that the other started.
pub spec fn State.runs_are_apart(self) -> Bool {
  every run: Int {
    every other: Int {
      if run != other and @runs.row(run) is some(a) and @runs.row(other) is some(b) {
        may_follow(a.stage, b.stage) or may_follow(b.stage, a.stage)
      }
    }
  }
}

spec fn may_follow(earlier: Stage, later: Stage) -> Bool {
  match later {
    :queued => true
    :drying(started_on, _, _) | :finished(started_on, _) =>
      earlier is :finished(_, finished_on) and finished_on <= started_on
  }
}

pub const database = saved_state.Database<State>.new()

// Users sign in with an email address that they've shown is theirs. Their session is in a cookie.
pub const store_options: saved_state.Options = saved_state.Options {
  members: members.Options {
    token_transport: :cookie,
    names: :confirmed_emails,
    // So that an admin who leaves can be removed by another. Any admin can then demote or disable
    // the rest.
    top_role: Role.admin.rank(),
  },
}

pub State is saved_state.Stored {
  keeps_members = true
  keeps_jobs = true
  staff_role = Role.master.rank()  // The lowest rank for an export that takes `Staff`.

  // This runs after every change, whichever mutation, job or sign-up made it. If a rule is broken,
  // nothing is saved. Each subject's rules are in a file of rules/, in these forms:
  // - `guard_rule` tests a rule as the server runs.
  // - `keeps_rule` does too, and its `proved require` has it proved for every mutation.
  // - Any other `proved require` is inside `if not tx.skips_proof`. That lets off the tests that
  //   break rules on purpose, as `keeps_rule` does by itself. package.stet stops any mutation from
  //   being let off.
  fn rules(before: State, after: State, edit tx: saved_state.Tx) {
    // A new table won't compile until it's listed here. Give it a rule first.
    State {
      names: _,
      invitations: _,
      kinds: _,
      runs: _,
      lots: _,
      notes: _,
      departures: _,
      time_zone: _,
      routine: _,
      closures: _,
      last_closure: _,
      last_finished_run: _,
      last_run: _,
      last_lot: _,
    } = after

    is_master = tx.role >= Role.master.rank()
    account_rules.check(before, after, edit tx, is_master)
    setting_rules.check(before, after, edit tx, is_master)
    run_rules.check(before, after, edit tx, is_master)
    lot_rules.check(before, after, edit tx, is_master)
    note_rules.check(before, after, edit tx, is_master)
    question_rules.check(before, after, edit tx, is_master)

    // This has no guard, since it compares every pair of runs. It stays here because those files'
    // proofs only pass on to the mutations through a function that has a `proved require` too.
    if not tx.skips_proof {
      proved require if before.runs_are_apart() { after.runs_are_apart() }
    }
  }

  // These are true of all the rows. A new release tests them as it starts, too.
  fn invariants(before: State, after: State, edit checks: saved_state.Checks) {
    lot_rules.check_invariants(before, after, edit checks)
    run_rules.check_invariants(before, after, edit checks)
    note_rules.check_invariants(before, after, edit checks)
    proved require if before.buyers_own_notes() and checks.have_passed() {
      after.buyers_own_notes()
    }
  }
}
