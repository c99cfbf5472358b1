// These tests break each rule in `State.rules` on purpose. The mutations never do, so nothing else
// would notice if a rule were weakened or removed. The same works for a rule that you add.

fn empty_run() -> Run { Run { turn: 1, not_before: none, capacity: 10 } }

// Returns whether the rules let `user_id` make this edit.
fn is_allowed(user_id: Str, role: Int = 0, make_edit: fn(edit State)) -> Bool {
  var before = State {}
  before.kinds.insert(1, Kind { name: "Oak", days: 28 })
  before.runs.insert(1, empty_run())
  var after = copy before, tx = saved_state.fake_tx(user_id, Moment.epoch(), role)
  make_edit(edit after)
  saved_state.run_rules(before, after, edit tx)
  tx.broken_rule is none  // It's an Error, whose text() is the rule's message, or else its name.
}

test "only the kiln master can set someone else's name" {
  expect is_allowed("ann", current => current.names.put("ann", "Ann"))
  expect not is_allowed("bo", current => current.names.put("ann", "Ann"))
  expect is_allowed("bo", Role.master.rank(), current => current.names.put("ann", "Ann"))
}

test "only the kiln master sets drying days" {
  quick_oak = Kind { name: "Oak", days: 1 }
  id = each(1, 9)
  expect is_allowed("max", Role.master.rank(), current => current.kinds.put(id, quick_oak))
  expect not is_allowed("ann", current => current.kinds.put(id, quick_oak))
}

test "only the kiln master plans and records runs" {
  (number, larger) = (each(1, 9), Run { ..empty_run(), capacity: 20 })
  expect is_allowed("max", Role.master.rank(), current => current.runs.put(number, larger))
  expect not is_allowed("ann", current => current.runs.put(number, larger))
  expect not is_allowed("ann", current => current.runs.remove(1))
}
