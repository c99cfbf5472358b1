import server/scenarios
import ./helpers { adding, joined, on, pine, runs_seen_by, set_up_kiln, signed_in }
import ./main { play }

with scenarios

test "the kiln master queues, changes and removes runs, and no number is used twice" {
  play(() => {
    (master, plan) = (signed_in("admin"), RunPlan { capacity: 10 })
    for _ in 0..3 { _ = master.send(Server.planning.add_run(plan)) }
    later = RunPlan { capacity: 8, not_before: on("03-10") }
    _ = master.send(Server.planning.change_run(2, "", Edit.of(plan, later)))
    master.send(Server.planning.remove_run(3))
    expect master.send(Server.planning.add_run(plan)) == 4
    expect runs_seen_by(master)
      == ["1: 0/10 03-01 03-01", "2: 0/8 03-10 03-10", "4: 0/10 03-10 03-10"]

    from_old_screen = Server.planning.change_run(2, "", Edit.of(plan, RunPlan { capacity: 9 }))
    expect master.send(from_old_screen) fails e and e.code == "changed_elsewhere"
  })
}

test "a run can't be planned for the past, or for a mistyped year" {
  play(() => {
    master = signed_in("admin")
    expect master.send(Server.planning.add_run(RunPlan {
      capacity: 1,
      not_before: on("02-28"),
    })) fails e and e.message == "That day has already passed."

    expect master.send(Server.planning.add_run(RunPlan {
      capacity: 1,
      not_before: Date.of(9999, 12, 31),
    })) fails e and e.message == "Choose a day in the next five years."
  })
}

test "a run keeps an earliest start that has passed, but can't be given one" {
  play(() => {
    (master, plan) = (signed_in("admin"), RunPlan { capacity: 10, not_before: on("03-01") })
    run = master.send(Server.planning.add_run(plan))
    scenarios.wait(48h)
    backdating = Edit.of(plan, RunPlan { ..plan, not_before: on("03-02") })
    expect master.send(Server.planning.change_run(run, "", backdating)) fails e
      and e.message == "That day has already passed."
    enlarging = Edit.of(plan, RunPlan { ..plan, capacity: 12 })
    expect master.send(Server.planning.change_run(run, "", enlarging)).capacity == 12
  })
}

test "a buyer can't plan runs" {
  play(() => {
    (ann, plan) = (joined("ann"), RunPlan { capacity: 10 })
    _ = signed_in("admin").send(Server.planning.add_run(plan))
    expect ann.send(Server.planning.add_run(plan)) fails e and e.kind is :forbidden
    expect ann.send(Server.planning.change_run(1, "", Edit.of(plan, plan))) fails e
      and e.kind is :forbidden
    expect ann.send(Server.planning.remove_run(1)) fails e and e.kind is :forbidden
  })
}

test "a run can't shrink below its load, or be removed with lots in it" {
  play(() => {
    master = set_up_kiln(runs: 1)
    _ = joined("ann").send(adding(1, pine, 6, "12-01"))
    shrinking = Edit.of(RunPlan { capacity: 10 }, RunPlan { capacity: 5 })
    expect master.send(Server.planning.change_run(1, "", shrinking)) fails e
      and e.message == "Run 1 already holds 6 bundles."
    expect master.send(Server.planning.remove_run(1)) fails e
      and e.message.starts_with("Run 1 has lots in it.")
  })
}
