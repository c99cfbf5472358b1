// These tests break each rule in `State.rules` and `State.invariants` on purpose. The mutations
// never do, so nothing else would notice if a rule were weakened or removed. Each test names the
// rule that it expects, so that another can't stand in for it. Each section is for a file in
// rules/.
import sim
import tasks
import ./records { JobName }

data Person { id: Text, role: Role = :buyer }

const ann = Person { id: "ann" }
const bo = Person { id: "bo" }
const master = Person { id: "max", role: :master }

fn empty_run(turn: Int = 1) -> Run { Run { turn, not_before: none, capacity: 10 } }

// Today is day 0.
fn day(number: Int) -> Date { Date.from_day_number(number) }

fn oak_lot(buyer: Person, run: Int?, needed_by: Int = 999) -> Lot {
  Lot {
    buyer_id: buyer.id,
    run,
    kind: 1,
    bundles: 1,
    needed_by: day(needed_by),
    first_ready_on: day(0),
  }
}

fn notes_by(owner: Person, job: JobName = "Table", why_taken_out: Str = "") -> Private<LotNotes> {
  Private(owner.id, LotNotes { job, why_taken_out })
}

// Saves or removes a lot, with none of the mutations' checks. Its notes, its days of joining and
// changing, its departure and the loads follow it.
fn force_lot(edit db: State, number: Int, lot: Lot?) {
  old_lot = db.lots.get(number)
  if old_lot is some(was) and was.run is some(left) {
    _ = db.runs.update(left, run => { run.load -= was.bundles })
    if lot?.run != left {
      Lot { kind, bundles, changed_on, .. } = was
      db.departures.put((left, number), Departure { left_on: day(0), kind, bundles, changed_on })
    }
  }

  db.lots.remove(number)
  db.notes.remove(number)
  saved = lot else return
  is_joining = saved.run is not none and saved.run != old_lot?.run
  is_changed = old_lot is some(was) and (was.kind, was.bundles) != (saved.kind, saved.bundles)
  db.lots.insert(number, Lot {
    ..saved,
    changed_on: if is_changed { day(0) } else { old_lot?.changed_on },
    joined_on: if is_joining { day(0) } else { old_lot?.joined_on },
  })

  db.notes.insert(number, notes_by(Person { id: saved.buyer_id }))
  if saved.run is some(entered) {
    _ = db.runs.update(entered, run => { run.load += saved.bundles })
  }
}

fn force_joining_day(edit db: State, number: Int, joined_on: Date?) {
  _ = db.lots.update(number, lot => { lot.joined_on = joined_on })
}

fn force_changing_day(edit db: State, number: Int, changed_on: Date?) {
  _ = db.lots.update(number, lot => { lot.changed_on = changed_on })
}

fn force_stage(edit db: State, number: Int, stage: Stage) {
  db.runs.put(number, Run { ..db.run(number), stage })
}

// Run 3 is drying until day 10, with Ann's lot 1. Then come run 1, which is empty, and run 2, with
// her lot 2. That will be ready on day 38, and is needed by day 65. Both joined on day -20.
fn sample_state() -> State {
  var db = State {}
  db.kinds.insert(1, Kind { name: "Oak", days: 28 })
  for number in [1, 2] { db.runs.insert(number, empty_run(number)) }
  db.runs.insert(3, Run { ..empty_run(), stage: :drying(day(-18), day(10), 28) })
  force_lot(edit db, 1, oak_lot(ann, 3))
  force_lot(edit db, 2, oak_lot(ann, 2, needed_by: 65))
  for number in [1, 2] { force_joining_day(edit db, number, day(-20)) }
  db
}

// Gives the name of the rule that this edit breaks, or none if it would be saved.
fn broken_by(person: Person, make_edit: fn(edit State), before: State = sample_state()) -> Text? {
  var after = copy before, tx = saved_state.fake_tx(person.id, Moment.epoch(), person.role.rank())
  make_edit(edit after)
  saved_state.run_rules(before, after, edit tx)
  tx.broken_rule.map(rule => Text(rule.text()))
}

fn broken_by_lot(person: Person, number: Int, lot: Lot?, before: State = sample_state()) -> Text? {
  broken_by(person, db => force_lot(edit db, number, lot), before)
}

// ## Accounts

test "only the kiln master can set someone else's name" {
  expect broken_by(each(ann, master), db => db.names.put("ann", "Ann")) is none
  expect broken_by(bo, db => db.names.put("ann", "Ann"))
    == "only the kiln master can set someone else's name"
}

// The same as `broken_by`, for an edit that needs accounts. It's made by the first admin, and is
// given the ids of a second admin and of someone whom the second has invited.
fn broken_with_accounts(make_edit: fn(edit State, edit saved_state.Tx, Str, Str)) -> Text? {
  var tx = saved_state.fake_tx(master.id, Moment.epoch(), Role.admin.rank()), before = State {}
  [sender, invitee] = ["second", "cy"].map(name => {
    members.add_account(edit tx, "{name}@example.com", members.no_password(), database).id
  }) else panic("two were added")

  members.set_role(edit tx, sender, Role.admin.rank(), members.allowed_by_app(), database)
  before.invitations.insert(invitee, OpenInvitation {
    sender_id: sender,
    sender_rank: Role.admin.rank(),
  })

  var after = copy before
  make_edit(edit after, edit tx, sender, invitee)
  saved_state.run_rules(before, after, edit tx)
  tx.broken_rule.map(rule => Text(rule.text()))
}

test "an open invitation keeps its last sender" {
  rule = "an open invitation keeps its last sender"
  expect broken_with_accounts((db, _, _, invitee) => db.invitations.remove(invitee)) == rule
  (sender_id, sender_rank) = each(("someone", Role.admin.rank()), ("max", 0))
  expect broken_with_accounts((db, _, _, invitee) => {
    db.invitations.put(invitee, OpenInvitation { sender_id, sender_rank })
  }) == rule
}

test "no invitation stays open once its sender is disabled or demoted" {
  (is_demoted, is_ended) = (each(false, true), each(false, true))
  expect broken_with_accounts((_, _, _, _) => {}) is none
  broken = broken_with_accounts((db, tx, sender, invitee) => {
    if is_demoted {
      members.set_role(edit tx, sender, Role.master.rank(), members.allowed_by_app(), database)
    } else {
      members.disable(edit tx, sender, members.allowed_by_app(), database)
    }

    if is_ended {
      members.withdraw_invitation(edit tx, invitee, members.allowed_by_app(), database)
      db.invitations.remove(invitee)
    }
  })

  rule: Text = "no invitation stays open once its sender is disabled or demoted"
  expect broken == if is_ended { none } else { some(rule) }
}

// ## Settings

test "only the kiln master sets the time zone" {
  expect broken_by(master, db => { db.time_zone = "Europe/Oslo" }) is none
  expect broken_by(ann, db => { db.time_zone = "Europe/Oslo" })
    == "only the kiln master sets the time zone"
}

fn closure(kind: records.ClosureKind, first: Int, last: Int) -> Closure {
  Closure { name: "Closed", kind, first_day: day(first), last_day: day(last) }
}

fn force_calendar(edit db: State, change: Str) {
  match change {
    "weekdays" => db.routine.weekdays = [1]
    "changeover" => db.routine.changeover = 1
    "add" => db.closures.put(2, closure(:holiday, 100, 101))
    "edit" => db.closures.put(1, closure(:shutdown, 100, 101))
    else => db.closures.remove(1)
  }
}

test "only the kiln master changes the calendar" {
  var before = sample_state()
  before.closures.insert(1, closure(:holiday, 100, 101))
  change = each("weekdays", "changeover", "add", "edit", "remove")
  expect broken_by(master, db => force_calendar(edit db, change), before) is none
  expect broken_by(ann, db => force_calendar(edit db, change), before)
    == "only the kiln master changes the calendar"
}

test "only the kiln master sets drying days" {
  (id, quick_oak) = (each(1, 2), Kind { name: "Oak", days: 1 })
  expect broken_by(master, db => db.kinds.put(id, quick_oak)) is none
  expect broken_by(ann, db => db.kinds.put(id, quick_oak))
    == "only the kiln master sets drying days"
}

test "a kind is never deleted" {
  expect broken_by(master, db => db.kinds.remove(1)) == "a kind is never deleted"
}

// ## Runs

test "only the kiln master plans and records runs" {
  rule = "only the kiln master plans and records runs"
  (number, larger) = (each(1, 9), Run { ..empty_run(), capacity: 20 })
  expect broken_by(master, db => db.runs.put(number, larger)) is none
  expect broken_by(ann, db => db.runs.put(number, larger)) == rule
  expect broken_by(ann, db => db.runs.remove(1)) == rule
  expect broken_by(ann, db => force_stage(edit db, 3, finished_today)) == rule
}

const started_today = Stage.drying(day(0), day(28), 28)
const finished_today = Stage.finished(day(-18), day(0))

// The sample, once run 3 has finished.
fn idle_kiln() -> State {
  var db = sample_state()
  force_stage(edit db, 3, finished_today)
  db
}

test "a run goes from queued to drying to finished, and never back" {
  rule = "a run goes from queued to drying to finished, and never back"
  expect broken_by(master, db => force_stage(edit db, 3, finished_today)) is none
  expect broken_by(master, db => force_stage(edit db, 3, :queued)) == rule
  expect broken_by(master, db => force_stage(edit db, 2, finished_today)) == rule

  stage = each(Stage.queued, started_today)
  expect broken_by(master, db => force_stage(edit db, 3, stage), idle_kiln()) == rule
  expect broken_by(master, db => db.runs.remove(3), idle_kiln()) == rule
}

test "the last finish can become any day from its run's start to today" {
  finished_on = each(-20..=2)
  corrected = Stage.finished(day(-18), day(finished_on))
  expect (broken_by(master, db => force_stage(edit db, 3, corrected), idle_kiln()) is none)
    == (-18 <= finished_on <= 0)
}

test "a finished run keeps its start, and its finish is only corrected until the next start" {
  rule = "a finished run keeps its start, and its finish is only corrected until the next start"
  restarted = Stage.finished(day(-17), day(0))
  expect broken_by(master, db => force_stage(edit db, 3, restarted), idle_kiln()) == rule

  var before = sample_state()
  force_stage(edit before, 3, :finished(day(-18), day(-5)))
  too_soon = Stage.finished(day(-18), day(-19))
  expect broken_by(master, db => force_stage(edit db, 3, too_soon), before) == rule

  force_stage(edit before, 2, each(started_today, :finished(day(-5), day(-5))))
  corrected = Stage.finished(day(-18), day(each(-6, -4)))
  expect broken_by(master, db => force_stage(edit db, 3, corrected), before) == rule
}

test "only one run is in the kiln at a time" {
  expect broken_by(master, db => force_stage(edit db, 2, started_today), idle_kiln()) is none
  expect broken_by(master, db => force_stage(edit db, 2, started_today))
    == "only one run is in the kiln at a time"
}

const long_enough = "a drying run is never planned shorter than its slowest lot needed at its start"

test "a run starts with its slowest lot's days as its least" {
  expect broken_by(master, db => force_stage(edit db, 2, started_today), idle_kiln()) is none
  (days, least_days) = each((27, 28), (27, 27), (28, 27), (29, 29))
  wrong = Stage.drying(day(0), day(days), least_days)
  expect broken_by(master, db => force_stage(edit db, 2, wrong), idle_kiln()) == long_enough
}

test "a drying run is never planned shorter than its slowest lot needed at its start" {
  // Run 3 needed 28 days, whatever oak takes now, and however long the run has been made.
  var before = sample_state()
  before.kinds.put(1, Kind { name: "Oak", days: each(10, 28, 35) })
  force_stage(edit before, 3, :drying(day(-18), day(each(10, 30)), 28))
  expect broken_by(master, db => force_stage(edit db, 3, :drying(day(-17), day(11), 28)), before)
    is none

  for wrong in [
    Stage.drying(day(-17), day(10), 28),
    :drying(day(-18), day(9), 28),
    :drying(day(-18), day(30), 27),
    :drying(day(-18), day(30), 29),
  ] {
    expect broken_by(master, db => force_stage(edit db, 3, wrong), before) == long_enough
  }
}

test "no run's start or finish is after today" {
  rule = "no run's start or finish is after today"
  ahead = each(Stage.drying(day(1), day(29), 28), :finished(day(-18), day(1)))
  expect broken_by(master, db => force_stage(edit db, 3, ahead)) == rule

  // It's still day -1 in Hawaii.
  expect broken_by(master, db => { db.time_zone = "Pacific/Honolulu" }) is none
  var before = sample_state()
  force_stage(edit before, 3, each(started_today, finished_today))
  expect broken_by(master, db => { db.time_zone = "Pacific/Honolulu" }, before) == rule
}

// ## Lots

test "a started run's lots never change, even for the kiln master" {
  rule = "a started run's lots never change"
  person = each(ann, Person { ..ann, role: :master })
  before = if each(false, true) { idle_kiln() } else { sample_state() }
  expect broken_by_lot(person, 9, oak_lot(ann, 3), before) == rule
  expect broken_by_lot(person, 2, oak_lot(ann, 3), before) == rule
  expect broken_by_lot(person, 1, oak_lot(ann, 2), before) == rule
  expect broken_by_lot(person, 1, oak_lot(ann, none), before) == rule
  expect broken_by_lot(person, 1, oak_lot(ann, 3, needed_by: 1000), before) == rule
  expect broken_by_lot(person, 1, none, before) == rule
}

// The rule about dates only looks at queued runs, so this would get a late lot past it.
test "a lot can't join a run in the change that starts it" {
  expect broken_by(master, db => {
    force_lot(edit db, 9, oak_lot(master, 2, needed_by: 1))
    force_stage(edit db, 2, started_today)
  }, idle_kiln()) == "a started run's lots never change"
}

const only_own_lots = "buyers add, change and withdraw only their own lots"

test "buyers add, change and withdraw only their own lots" {
  expect broken_by_lot(ann, 2, none) is none
  expect broken_by_lot(bo, 2, none) == only_own_lots
  expect broken_by_lot(bo, 2, oak_lot(bo, 2)) == only_own_lots
  expect broken_by_lot(ann, 2, oak_lot(bo, 2)) == only_own_lots
  expect broken_by_lot(bo, 9, oak_lot(ann, 2)) == only_own_lots
}

test "the kiln master can take a lot out of a queued run, and do nothing else to it" {
  taken_out = oak_lot(ann, none, needed_by: 65)
  expect broken_by_lot(master, 2, taken_out) is none
  expect broken_by_lot(bo, 2, taken_out) == only_own_lots
  expect broken_by_lot(master, 2, none) == only_own_lots
  expect broken_by_lot(master, 2, oak_lot(ann, 2)) == only_own_lots
  expect broken_by_lot(master, 2, oak_lot(ann, 1, needed_by: 65)) == only_own_lots
}

test "only a lot's own buyer changes its kind or bundles" {
  var before = sample_state()
  before.kinds.put(2, Kind { name: "Pine", days: 7 })
  (kind, bundles) = each((2, 1), (1, 2))
  corrected = Lot { ..oak_lot(ann, each(some(2), none), needed_by: 65), kind, bundles }
  expect broken_by_lot(ann, 2, corrected, before) is none
  expect broken_by_lot(each(bo, master), 2, corrected, before) == only_own_lots
}

const true_loads = "a run's load is the sum of its lots' bundles"

test "a run's load is the sum of its lots' bundles" {
  expect broken_by(bo, db => db.lots.insert(9, Lot { ..oak_lot(bo, 2), joined_on: day(0) }))
    == true_loads
  expect broken_by(master, db => db.runs.remove(2)) == true_loads
}

test "a run can be filled, but not overfilled, whether or not its load admits it" {
  (filling, overfilling) =
    (Lot { ..oak_lot(bo, 2), bundles: 9 }, Lot { ..oak_lot(bo, 2), bundles: 10 })
  expect broken_by_lot(bo, 9, filling) is none
  expect broken_by(bo, db => {
    force_lot(edit db, 9, filling)
    db.lots.put(9, Lot { ..overfilling, joined_on: day(0) })
  }) == true_loads

  // The `where` on Run panics, which ends a request before anything is saved.
  sim.allow_panics(1)
  expect tasks.isolated(() => broken_by_lot(bo, 9, overfilling)) fails stop
    and stop.reason is :panic
}

test "a lot joins a run only if every lot in that run and later ones meets its date" {
  rule = "a lot joins a run only if every lot in that run and later ones meets its date"
  expect broken_by_lot(bo, 9, oak_lot(bo, 2, needed_by: 38)) is none
  expect broken_by_lot(bo, 9, oak_lot(bo, 2, needed_by: 37)) == rule
  expect broken_by_lot(bo, 9, oak_lot(bo, 1)) == rule

  // Moving counts as joining, from another run or from none.
  var before = sample_state()
  force_lot(edit before, 9, oak_lot(bo, each(some(2), none)))
  expect broken_by_lot(bo, 9, oak_lot(bo, 1), before) == rule
}

test "more bundles or a slower kind count as joining, and fewer or a kind that's no slower don't" {
  rule = "a lot joins a run only if every lot in that run and later ones meets its date"
  var before = sample_state()
  for (id, days) in [(2, 27), (3, 28), (4, 29)] { before.kinds.put(id, Kind { name: "Elm", days }) }
  lot = Lot { ..oak_lot(bo, each(1, 2)), bundles: 5 }
  force_lot(edit before, 9, lot)
  force_lot(edit before, 2, oak_lot(ann, 2))
  expect broken_by_lot(bo, 9, Lot { ..lot, kind: 4, bundles: 6 }, before) is none

  force_lot(edit before, 2, oak_lot(ann, 2, needed_by: 1))
  for (kind, bundles) in [(1, 4), (2, 5), (3, 5), (2, 4)] {
    expect broken_by_lot(bo, 9, Lot { ..lot, kind, bundles }, before) is none
  }

  for (kind, bundles) in [(1, 6), (4, 5), (2, 6), (4, 4)] {
    expect broken_by_lot(bo, 9, Lot { ..lot, kind, bundles }, before) == rule
  }

  // A lot that shrinks as it moves is still joining.
  other_run = if lot.run == 1 { 2 } else { 1 }
  expect broken_by_lot(bo, 9, Lot { ..lot, run: other_run, bundles: 4 }, before) == rule
}

// Day 0 is a Thursday. With the calendar untouched, run 2 is ready on day 38, or on day 28 once run
// 3 has finished.
test "the dates that a lot has to meet go by the calendar" {
  (change, ready) =
    each(("weekends", 39), ("changeover", 40), ("finished", 30), ("holiday", 41), ("shutdown", 49))
  var before = if change == "finished" { idle_kiln() } else { sample_state() }
  match change {
    "weekends" => before.routine.weekdays = [1, 2, 3, 4, 5]
    "holiday" => before.closures.insert(1, closure(:holiday, 20, 40))
    "shutdown" => before.closures.insert(1, closure(:shutdown, 20, 20))
    else => before.routine.changeover = 2
  }

  expect broken_by_lot(bo, 9, oak_lot(bo, 2, needed_by: ready), before) is none
  expect broken_by_lot(bo, 9, oak_lot(bo, 2, needed_by: ready - 1), before)
    == "a lot joins a run only if every lot in that run and later ones meets its date"
  expect broken_by_lot(ann, 2, oak_lot(ann, 2, needed_by: ready), before) is none
  expect broken_by_lot(ann, 2, oak_lot(ann, 2, needed_by: ready - 1), before)
    == "a lot is never given a sooner date that its run would miss"
}

test "a lot is never given a sooner date that its run would miss" {
  rule = "a lot is never given a sooner date that its run would miss"
  expect broken_by_lot(ann, 2, oak_lot(ann, 2, needed_by: 38)) is none
  expect broken_by_lot(ann, 2, oak_lot(ann, 2, needed_by: 37)) == rule

  // The kiln master has put run 2 off until day 50, so lot 2 is late already.
  var before = sample_state()
  before.runs.put(2, Run { ..before.run(2), not_before: day(50) })
  expect broken_by_lot(ann, 2, oak_lot(ann, 2, needed_by: 66), before) is none
  expect broken_by_lot(ann, 2, oak_lot(ann, 2, needed_by: 64), before) == rule
}

// ## Notes

const only_own_notes = "buyers change only their own notes"

test "buyers change only their own notes" {
  expect broken_by(ann, db => db.notes.put(2, notes_by(ann, "Chairs"))) is none
  expect broken_by(bo, db => db.notes.put(2, notes_by(ann, "Chairs"))) == only_own_notes
  expect broken_by(bo, db => db.notes.put(2, notes_by(ann, why_taken_out: "Wet"))) == only_own_notes
  expect broken_by(each(ann, bo), db => db.notes.put(2, notes_by(bo))) == only_own_notes
  expect broken_by(bo, db => db.notes.put(9, notes_by(ann))) == only_own_notes
  expect broken_by(bo, db => db.notes.remove(2)) == only_own_notes
}

test "the kiln master can give a reason in a buyer's notes, and do nothing else to them" {
  expect broken_by(master, db => db.notes.put(2, notes_by(ann, why_taken_out: "Wet"))) is none
  expect broken_by(master, db => db.notes.put(2, notes_by(ann, "Chairs"))) == only_own_notes
  expect broken_by(master, db => db.notes.put(2, notes_by(master))) == only_own_notes
  expect broken_by(master, db => db.notes.remove(2)) == only_own_notes
}

test "a started run's notes never change" {
  rule = "a started run's notes never change"
  before = if each(false, true) { idle_kiln() } else { sample_state() }
  expect broken_by(ann, db => db.notes.put(1, notes_by(ann, "Chairs")), before) == rule
  expect broken_by(master, db => db.notes.put(1, notes_by(ann, why_taken_out: "Wet")), before)
    == rule
}

test "a lot's notes are its buyer's" {
  rule = "a lot's notes are its buyer's"
  expect broken_by(ann, db => db.notes.remove(2)) == rule
  expect broken_by(ann, db => db.notes.insert(9, notes_by(ann))) == rule
  expect broken_by(ann, db => db.lots.insert(9, oak_lot(ann, none))) == rule

  // Notes that were left behind would let Bo read about Ann's lot.
  var before = sample_state()
  before.notes.insert(9, notes_by(bo))
  expect broken_by(ann, db => db.lots.insert(9, oak_lot(ann, none)), before) == rule
}

// ## The question at a start

test "a lot keeps the day on which it joined its run" {
  rule = "a lot keeps the day on which it joined its run"
  wrong_day = each(none, some(day(-1)), some(day(1)))
  expect broken_by(ann, db => force_joining_day(edit db, 2, wrong_day)) == rule
  expect broken_by(ann, db => force_joining_day(edit db, 2, day(0))) == rule

  // Lot 9 is new, and lot 2 moves.
  (number, lot) = each((9, oak_lot(ann, 2)), (2, oak_lot(ann, 1)))
  expect broken_by_lot(ann, number, lot) is none
  for joined_on in [wrong_day, some(day(-20))] {
    expect broken_by(ann, db => {
      force_lot(edit db, number, lot)
      force_joining_day(edit db, number, joined_on)
    }) == rule
  }
}

test "a lot keeps the latest day on which its kind or bundles changed" {
  rule = "a lot keeps the latest day on which its kind or bundles changed"
  var before = sample_state()
  before.kinds.put(2, Kind { name: "Pine", days: 7 })

  // It's day 1 if the time zone has since been put back.
  (last_day, right_day) =
    each<(Date?, Date)>((none, day(0)), (some(day(-1)), day(0)), (some(day(1)), day(1)))
  force_changing_day(edit before, 2, last_day)
  (kind, bundles) = each((2, 1), (1, 2))
  for changed_on in [none, some(day(-1)), some(day(0)), some(day(1))] {
    expect broken_by(ann, db => force_changing_day(edit db, 2, changed_on), before)
      == if changed_on == last_day { none } else { some(Text(rule)) }
    expect broken_by(ann, db => {
      force_lot(edit db, 2, Lot { ..oak_lot(ann, 2), kind, bundles })
      force_changing_day(edit db, 2, changed_on)
    }, before) == if changed_on == right_day { none } else { some(Text(rule)) }
  }
}

const keeps_departures = "a run keeps a record of each lot that's withdrawn or moved from it"
const oak_left_today = Departure { left_on: day(0), kind: 1, bundles: 1, changed_on: none }

fn force_leaving(edit db: State, lot: Lot?, departure: Departure?) {
  force_lot(edit db, 2, lot)
  if departure is some(it) { db.departures.put((2, 2), it) } else { db.departures.remove((2, 2)) }
}

test "a run keeps a record of each lot that's withdrawn or moved from it" {
  (person, lot) = (each(ann, Person { ..ann, role: :master }), each(none, some(oak_lot(ann, 1))))
  expect broken_by(person, db => force_leaving(edit db, lot, oak_left_today)) is none
  for wrong in [
    none,
    some(Departure { ..oak_left_today, left_on: day(-1) }),
    some(Departure { ..oak_left_today, kind: 2 }),
    some(Departure { ..oak_left_today, bundles: 2 }),
    some(Departure { ..oak_left_today, changed_on: day(0) }),
  ] {
    expect broken_by(person, db => force_leaving(edit db, lot, wrong)) == keeps_departures
  }
}

test "only the kiln master takes a lot out and leaves no record" {
  taken_out = oak_lot(ann, none, needed_by: 65)
  expect broken_by(master, db => force_leaving(edit db, taken_out, none)) is none
  expect broken_by(ann, db => force_leaving(edit db, taken_out, none)) == keeps_departures
}

test "a departure isn't made up, altered or lost while its run is there" {
  var before = sample_state()
  before.departures.insert((1, 9), oak_left_today)
  (person, earlier) = (each(ann, master), Departure { ..oak_left_today, left_on: day(-1) })
  for key in [(1, 9), (2, 2)] {
    expect broken_by(person, db => db.departures.put(key, earlier), before) == keeps_departures
  }

  expect broken_by(person, db => db.departures.remove((1, 9)), before) == keeps_departures
  expect broken_by(master, db => {
    db.runs.remove(1)
    db.departures.remove((1, 9))
  }, before) is none
}

// The idle kiln, in which this is all that's known of lot 9's dealings with run 2.
fn kiln_where_lot_9(event: Str, event_day: Date?) -> State {
  var db = idle_kiln()
  if event != "left" {
    force_lot(edit db, 9, oak_lot(bo, 2))
    force_joining_day(edit db, 9, if event == "joined" { event_day } else { none })
    force_changing_day(edit db, 9, if event == "changed" { event_day } else { none })
  } else if event_day is some(left_on) {
    db.departures.insert((2, 9), Departure { ..oak_left_today, left_on })
  }

  db
}

test "no run starts until each lot that joined, changed or left from its start date is confirmed" {
  rule =
    "no run starts until each lot that joined, changed or left from its start date is confirmed"
  event = each("joined", "changed", "left")
  before = kiln_where_lot_9(event, each(day(-1), day(0)))
  started = Run { ..before.run(2), stage: :drying(day(-1), day(27), 28) }
  expect broken_by(master, db => db.runs.put(2, started), before) == rule
  expect broken_by(master, db => db.runs.put(2, Run { ..started, confirmed_lots: [2] }), before)
    == rule
  expect broken_by(master, db => db.runs.put(2, Run { ..started, confirmed_lots: [9] }), before)
    is none

  quiet = kiln_where_lot_9(event, each(some(day(-2)), none))
  expect broken_by(master, db => db.runs.put(2, started), quiet) is none
}
