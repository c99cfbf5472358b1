// These tests break each rule in `State.rules` on purpose. The mutations never do, so nothing else
// would notice if a rule were weakened or removed.

fn empty_run(turn: Int = 1) -> Run { Run { turn, not_before: none, capacity: 10 } }

// Today is day 0.
fn day(number: Int) -> Date { Date.from_day_number(number) }

fn oak_lot(buyer_id: Str, run: Int, needed_by: Int = 999) -> Lot {
  Lot { buyer_id, run, kind: 1, bundles: 1, needed_by: day(needed_by), first_ready_on: day(0) }
}

// Saves or removes a lot, with none of the mutations' checks, and keeps the runs' loads right.
fn force_lot(edit current: State, number: Int, lot: Lot?) {
  if current.lots.get(number)?.run is some(left) {
    _ = current.runs.update(left, run => { run.load -= 1 })
  }

  current.lots.remove(number)
  if lot is some(saved) { current.lots.insert(number, saved) }
  if lot?.run is some(entered) {
    _ = current.runs.update(entered, run => { run.load += 1 })
  }
}

// Run 3 is drying until day 10, with Ann's lot 1. Then come run 1, which is empty, and run 2, with
// her lot 2. That will be ready on day 38, and is needed by day 65.
fn sample_state() -> State {
  var sample = State {}
  sample.kinds.insert(1, Kind { name: "Oak", days: 28 })
  for number in [1, 2] { sample.runs.insert(number, empty_run(number)) }
  sample.runs.insert(3, Run { ..empty_run(), stage: :drying(day(-18), day(10)) })
  force_lot(edit sample, 1, oak_lot("ann", 3))
  force_lot(edit sample, 2, oak_lot("ann", 2, needed_by: 65))
  sample
}

fn is_allowed(user_id: Str, role: Int = 0, make_edit: fn(edit State)) -> Bool {
  before = sample_state()
  var after = copy before, tx = saved_state.fake_tx(user_id, Moment.epoch(), role)
  make_edit(edit after)
  saved_state.run_rules(before, after, edit tx)
  tx.broken_rule is none
}

test "only the kiln master can set someone else's name" {
  expect is_allowed("ann", current => current.names.put("ann", "Ann"))
  expect not is_allowed("bo", current => current.names.put("ann", "Ann"))
  expect is_allowed("bo", Role.master.rank(), current => current.names.put("ann", "Ann"))
}

test "only the kiln master sets drying days" {
  quick_oak = Kind { name: "Oak", days: 1 }
  id = each(1, 9)
  expect is_allowed("max", Role.master.rank(), current => current.kinds.put(id, quick_oak))
  expect not is_allowed("ann", current => current.kinds.put(id, quick_oak))
}

test "only the kiln master plans and records runs" {
  (number, larger) = (each(1, 9), Run { ..empty_run(), capacity: 20 })
  expect is_allowed("max", Role.master.rank(), current => current.runs.put(number, larger))
  expect not is_allowed("ann", current => current.runs.put(number, larger))
  expect not is_allowed("ann", current => current.runs.remove(1))
}

test "a started run's lots never change, even for the kiln master" {
  role = each(0, Role.master.rank())
  expect not is_allowed("ann", role, current => force_lot(edit current, 9, oak_lot("ann", 3)))
  expect not is_allowed("ann", role, current => force_lot(edit current, 2, oak_lot("ann", 3)))
  expect not is_allowed("ann", role, current => force_lot(edit current, 1, oak_lot("ann", 2)))
  expect not is_allowed("ann", role, current => force_lot(edit current, 1, none))
}

test "buyers add, change and withdraw only their own lots" {
  expect is_allowed("ann", current => force_lot(edit current, 2, none))
  expect not is_allowed("bo", current => force_lot(edit current, 2, none))
  expect not is_allowed("bo", current => force_lot(edit current, 2, oak_lot("bo", 2)))
  expect not is_allowed("bo", current => force_lot(edit current, 9, oak_lot("ann", 2)))
}

test "a lot joins a run only if every lot in that run and later ones meets its date" {
  expect is_allowed("bo", current => force_lot(edit current, 9, oak_lot("bo", 2, needed_by: 38)))
  expect not is_allowed(
    "bo",
    current => force_lot(edit current, 9, oak_lot("bo", 2, needed_by: 37)),
  )
  expect not is_allowed("bo", current => force_lot(edit current, 9, oak_lot("bo", 1)))
}

test "a run's load is the sum of its lots' bundles" {
  expect not is_allowed("bo", current => current.lots.insert(9, oak_lot("bo", 2)))
  expect not is_allowed("max", Role.master.rank(), current => current.runs.remove(2))
}

fn may_set_stage(number: Int, stage: Stage) -> Bool {
  is_allowed("max", Role.master.rank(), current => current.runs.put(number, Run {
    ..current.run(number),
    stage,
  }))
}

test "a run goes from queued to drying to finished, and never back" {
  expect may_set_stage(3, :finished(day(-18), day(0)))
  expect not may_set_stage(3, :queued)
  expect not may_set_stage(2, :finished(day(0), day(0)))
}

test "the kiln master can take a lot out of a queued run, and do nothing else to it" {
  (master, taken_out) = (Role.master.rank(), Lot { ..oak_lot("ann", 2, needed_by: 65), run: none })
  expect is_allowed("max", master, current => force_lot(edit current, 2, taken_out))
  expect not is_allowed("bo", current => force_lot(edit current, 2, taken_out))
  expect not is_allowed("max", master, current => force_lot(edit current, 2, none))
  expect not is_allowed("max", master, current => force_lot(edit current, 2, oak_lot("ann", 2)))
}

test "only the kiln master sets the time zone" {
  expect is_allowed("max", Role.master.rank(), current => { current.time_zone = "Europe/Oslo" })
  expect not is_allowed("ann", current => { current.time_zone = "Europe/Oslo" })
}
