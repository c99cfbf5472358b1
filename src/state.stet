// What the server saves, and the rules that it follows. Rows are held in memory, and each change is
// synced to a log on disk before the reply is sent.
import time { Date }
import tzdata
import server/members
import server/private_rows { Private }
import server/saved_state
import server/store
import ./date_rules
import ./forecast
import ./records {
  Closure, Departure, Kind, Lot, LotIndexes, LotNotes, OpenInvitation, Routine, Run, RunIndexes,
  Stage, UserName,
}
import ./roles { Role }
import ./rules
import ./workdays { Calendar, Gap }

pub type State {
  // By user id. Show these to others, and not email addresses.
  pub names: store.Table<Text, UserName> = store.Table(),

  // By the invited person's id. Those that were sent before senders were kept aren't here.
  pub invitations: store.Table<Text, OpenInvitation> = store.Table(),
  pub kinds: store.Table<Int, Kind> = store.Table(),  // by id
  pub runs: store.Table<Int, Run, store.InMemory, RunIndexes> = store.Table(),  // by number
  pub lots: store.Table<Int, Lot, store.InMemory, LotIndexes> = store.Table(),  // by number
  pub notes: store.Table<Int, Private<LotNotes>> = store.Table(),  // by the lot's number
  pub departures: store.Table<(Int, Int), Departure> = store.Table(),  // by run, and then by lot
  pub time_zone: Text = "UTC",
  pub routine: Routine = Routine {},
  pub closures: store.Table<Int, Closure> = store.Table(),  // by id
  pub last_closure: Int = 0,  // No id is used again, so an old screen can't remove the wrong one.

  // Dates can't tell which of two runs came out last, if both went in and came out on one day.
  // This is none until a finish is recorded by a release that keeps it.
  pub last_finished_run: Int? = none,

  // People chalk these numbers on bundles, so none is ever used again.
  pub last_run: Int = 0,
  pub last_lot: Int = 0,
}

pub State is store.Tables

pub fn State.today(self, now: Moment) -> Date {
  tzdata.load(@time_zone)?.to_local(now).date else panic("only a known zone is saved")
}

pub fn State.calendar(self) -> Calendar {
  claim identical(result, forecast.calendar(self))

  Calendar { routine: @routine, gaps: @closures.all().to_list().map(row => Gap.of(row.1)) }
}

pub data Finish { run: Int, day: Date }

// The latest finish that's recorded, going by the dates.
pub fn State.last_finish(self) -> Finish? {
  claim every number: Int {
    if @runs.row(number)?.stage is some(:finished(_, day)) {
      result is some(last) and day <= last.day
    }
  }

  claim if result is some(last) {
    @runs.row(last.run)?.stage is some(:finished(_, day)) and day == last.day
  }

  (number, run) = try @runs.all_by(it => it.finished).reversed().limit(1).to_list().first()
  :finished(_, day) = run.stage else return none
  Finish { run: number, day }
}

// The numbers of the lots that have been withdrawn or moved from this run.
pub fn State.departed_from(self, run: Int) -> List<Int> {
  claim every number: Int {
    result.has(number) == (@departures.row((run, number)) is not none)
  }

  keys = @departures.keys_in(:under(run))
  prove every key in keys { key.0 == run }
  prove every number: Int {
    if @departures.row((run, number)) is not none { keys.has((run, number)) }
  }

  keys.map(key => key.1)
}

// These are for a number that came from another saved row.
pub fn State.run(self, number: Int) -> Run {
  @runs.get(number) else panic("a run that's in use is never removed")
}

pub fn State.kind(self, id: Int) -> Kind { @kinds.get(id) else panic("a kind is never removed") }

// Each lot has notes, which are its buyer's, and there are no other notes.
pub spec fn State.buyers_own_notes(self) -> Bool {
  every number: Int { @notes.row(number)?.owner == @lots.row(number)?.buyer_id }
}

pub proof fn buyers_own_notes_at_first() { claim State {}.buyers_own_notes() }

// Of any two runs that have started, one had finished by the day that the other started.
pub spec fn State.runs_are_apart(self) -> Bool {
  every run: Int {
    every other: Int {
      if run != other and @runs.row(run) is some(a) and @runs.row(other) is some(b) {
        may_follow(a.stage, b.stage) or may_follow(b.stage, a.stage)
      }
    }
  }
}

spec fn may_follow(earlier: Stage, later: Stage) -> Bool {
  match later {
    :queued => true
    :drying(started_on, _, _) | :finished(started_on, _) =>
      earlier is :finished(_, finished_on) and finished_on <= started_on
  }
}

pub const database = saved_state.Database<State>.new()

// Users sign in with an email address that they've shown is theirs. Their session is in a cookie.
pub const store_options: saved_state.Options = saved_state.Options {
  members: members.Options {
    token_transport: :cookie,
    names: :confirmed_emails,
    // So that an admin who leaves can be removed by another. Any admin can then demote or disable
    // the rest.
    top_role: Role.admin.rank(),
  },
}

pub State is saved_state.Stored {
  keeps_members = true
  keeps_jobs = true
  staff_role = Role.master.rank()  // The lowest rank for an export that takes `Staff`.

  // This runs after every change, whichever mutation, job or sign-up made it. If a rule is broken,
  // nothing is saved. `stet prove` also shows that no mutation breaks one that has a
  // `proved require`.
  fn rules(before: State, after: State, edit tx: saved_state.Tx) {
    // A new table won't compile until it's listed here. Give it a rule, or write `name: _`.
    State {
      names,
      invitations: _,
      kinds,
      runs,
      lots: _,
      notes: _,
      departures: _,
      time_zone,
      routine,
      closures,
      last_closure: _,
      last_finished_run: _,
      last_run: _,
      last_lot: _,
    } = after

    is_master = tx.role >= Role.master.rank()

    only_own_name = names.all_changes(before.names, (member_id, _, _) => member_id == tx.user_id)
    tx.guard_rule("only the kiln master can set someone else's name", only_own_name or is_master)

    has_senders = rules.invitations_keep_senders(before, after, tx)
    tx.guard_rule("an open invitation keeps its last sender", has_senders)

    senders_stand = rules.senders_still_stand(after, tx.members)
    tx.guard_rule("no invitation stays open once its sender is disabled or demoted", senders_stand)

    tx.guard_rule(
      "only the kiln master sets the time zone",
      time_zone == before.time_zone or is_master,
    )

    same_calendar =
      routine == before.routine and closures.all_changes(before.closures, (_, _, _) => false)
    kept_calendar =
      tx.keeps_rule("only the kiln master changes the calendar", same_calendar or is_master)
    proved require kept_calendar

    same_kinds = kinds.all_changes(before.kinds, (_, _, _) => false)
    kept_kinds = tx.keeps_rule("only the kiln master sets drying days", same_kinds or is_master)
    proved require kept_kinds

    // Every screen that shows a lot looks up its kind.
    kinds_stay = kinds.all_changes(before.kinds, (_, _, new_kind) => new_kind is not none)
    kept_every_kind = tx.keeps_rule("a kind is never deleted", kinds_stay)
    proved require kept_every_kind

    // Buyers change a run's load by adding lots, and nothing else about it.
    only_loads_change = runs.all_changes(before.runs, (_, old_run, new_run) => {
      old_run is some(was) and new_run is some(run) and run.is_planned_like(was)
    })

    kept_runs =
      tx.keeps_rule("only the kiln master plans and records runs", only_loads_change or is_master)
    proved require kept_runs

    kept_order = tx.keeps_rule(
      "a run goes from queued to drying to finished, and never back",
      rules.runs_only_go_forward(before, after),
    )
    proved require kept_order

    kept_finishes = tx.keeps_rule(
      "a finish is only corrected until the next start, and never to before its own",
      date_rules.only_the_last_finish_changes(before, after),
    )
    proved require kept_finishes

    if not tx.skips_proof {
      proved require if before.runs_are_apart() { after.runs_are_apart() }
    }

    kept_shut =
      tx.keeps_rule("a started run's lots never change", rules.started_runs_are_shut(before, after))
    proved require kept_shut

    only_own_lots = rules.only_own_lots_change(before, after, tx.user_id, is_master)
    kept_own_lots =
      tx.keeps_rule("buyers add, change and withdraw only their own lots", only_own_lots)
    proved require kept_own_lots

    kept_shut_notes = tx.keeps_rule(
      "a started run's notes never change",
      rules.started_runs_keep_notes(before, after),
    )
    proved require kept_shut_notes

    only_own_notes = rules.only_own_notes_change(before, after, tx.user_id, is_master)
    tx.guard_rule("buyers change only their own notes", only_own_notes)
    if not tx.skips_proof {
      proved require if before.buyers_own_notes() { only_own_notes }
    }

    kept_dates = tx.keeps_rule(
      "a lot joins a run only if every lot in that run and later ones meets its date",
      date_rules.joins_keep_dates(before, after, tx.now),
    )
    proved require kept_dates

    kept_sooner_dates = tx.keeps_rule(
      "a lot is never given a sooner date that its run would miss",
      date_rules.sooner_dates_are_met(before, after, tx.now),
    )
    proved require kept_sooner_dates

    kept_lengths = tx.keeps_rule(
      "a drying run is never planned shorter than its slowest lot needed at its start",
      date_rules.runs_are_long_enough(before, after),
    )
    proved require kept_lengths

    kept_in_the_past = tx.keeps_rule(
      "no run's start or finish is after today",
      date_rules.nothing_is_recorded_ahead(before, after, tx.now),
    )
    proved require kept_in_the_past

    kept_joining_days = tx.keeps_rule(
      "a lot keeps the day on which it joined its run",
      date_rules.joins_are_dated(before, after, tx.now),
    )
    proved require kept_joining_days

    kept_changing_days = tx.keeps_rule(
      "a lot keeps the latest day on which its kind or bundles changed",
      date_rules.changes_are_dated(before, after, tx.now),
    )
    proved require kept_changing_days

    kept_departures = tx.keeps_rule(
      "a run keeps a record of each lot that's withdrawn or moved from it",
      date_rules.departures_are_kept(before, after, tx.now, is_master),
    )
    proved require kept_departures

    kept_doors = tx.keeps_rule(
      "no run starts until each lot that joined, changed or left from its start date is confirmed",
      date_rules.doubtful_lots_are_confirmed(before, after),
    )
    proved require kept_doors
  }

  // These are true of all the rows. A new release tests them as it starts, too.
  fn invariants(before: State, after: State, edit checks: saved_state.Checks) {
    // A Run's `where` keeps its load within its capacity, and this keeps that load true.
    loads_add_up = after.lots.totals_match(
      before.lots,
      key: lot => lot.run else 0,
      amount: lot => if lot.run is none { 0 } else { lot.bundles },
      totals: after.runs,
      totals_before: before.runs,
      total: run => run.load,
    )
    kept_loads = checks.keeps_rule("a run's load is the sum of its lots' bundles", loads_add_up)
    proved require kept_loads

    kept_one_drying = checks.keeps_rule(
      "only one run is in the kiln at a time",
      rules.runs_dry_alone(before, after),
    )
    proved require kept_one_drying

    checks.guard_rule("a lot's notes are its buyer's", rules.notes_follow_lots(before, after))
    proved require if before.buyers_own_notes() and checks.have_passed() {
      after.buyers_own_notes()
    }
  }
}
