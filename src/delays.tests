import calls { Edit }
import server/scenarios
import ./helpers {
  adding, changing_kind, joined, oak, on, pine, revising, runs_seen_by, set_up_kiln, starting,
}
import ./main { play }
import ./planning { RunPlan }

with scenarios

test "more drying days lengthen queued runs, but not the one that's in the kiln" {
  play(() => {
    master = set_up_kiln(runs: 2)
    for run in [1, 2] { _ = master.send(adding(run, pine, 1, "03-18")) }
    master.send(starting(master, 1))
    expect joined("ann").send(changing_kind(pine, days: 10)) fails e and e.kind is :forbidden
    _ = master.send(changing_kind(pine, days: 10))
    expect runs_seen_by(master) == ["1: 1/10 03-01 03-08", "2: 1/10 03-08 03-18"]
  })
}

test "accepting a warning doesn't cover a lot that has joined since" {
  play(() => {
    (master, ann) = (set_up_kiln(runs: 1), joined("ann"))
    _ = ann.send(adding(1, pine, 1, "03-10"))
    first = "Lot 1 would be 1 day late."
    expect master.send(changing_kind(pine, days: 10)) fails e and e.message == first
    expect runs_seen_by(ann) == ["1: 1/10 03-01 03-08"]

    _ = ann.send(adding(1, pine, 1, "03-08"))
    second = "{first} Lot 2 would be 3 days late."
    expect master.send(changing_kind(pine, days: 10, accepted_warning: first)) fails e
      and e.message == second
    _ = master.send(changing_kind(pine, days: 10, accepted_warning: second))
    expect runs_seen_by(ann) == ["1: 2/10 03-01 03-11"]
  })
}

test "putting a run off, or keeping one in the kiln, warns of the lots that it makes late" {
  play(() => {
    master = set_up_kiln(runs: 2)
    _ = master.send(adding(1, pine, 1, "03-09"))
    _ = master.send(adding(2, pine, 1, "03-15"))
    master.send(starting(master, 1))

    putting_off =
      Edit.of(RunPlan { capacity: 10 }, RunPlan { capacity: 10, not_before: on("03-12") })
    expect master.send(Server.planning.change_run(2, "", putting_off)) fails e
      and e.message == "Lot 2 would be 4 days late."

    expect master.send(revising(1, ("03-01", "03-08"), due_on: "03-10")) fails e
      and e.message == "Lot 1 would be 1 day late. Lot 2 would be 2 days late."
  })
}

test "the kiln master reorders the queue, but can't lose or repeat a run" {
  play(() => {
    master = set_up_kiln(runs: 2)
    _ = master.send(adding(1, pine, 1, "04-01"))
    _ = master.send(adding(2, oak, 2, "12-01"))
    warning = "Lot 1 would be 4 days late."
    swapping = Server.planning.reorder([1, 2], [2, 1], warning)
    expect joined("ann").send(swapping) fails e and e.kind is :forbidden
    expect master.send(Server.planning.reorder([1, 2], [2, 2], "")) fails e
      and e.message == "List each queued run once."
    expect master.send(Server.planning.reorder([1, 2], [2, 1], "")) fails e and e.message == warning
    master.send(swapping)
    _ = master.send(Server.planning.add_run(RunPlan { capacity: 5 }))
    expect runs_seen_by(master)
      == ["2: 2/10 03-01 03-29", "1: 1/10 03-29 04-05", "3: 0/5 04-05 04-05"]
    expect master.send(swapping) fails e and e.message.starts_with("The queue has changed")
  })
}
