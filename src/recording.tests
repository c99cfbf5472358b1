import tasks
import test_tabs
import server/scenarios { kill, wait }
import ./board
import ./helpers {
  adding, changing_kind, joined, oak, on, pine, revising, runs_seen_by, set_up_kiln, starting,
}
import ./lots
import ./main { play }

with scenarios

test "a started run takes nothing more, and gives nothing back" {
  play(() => {
    (master, ann) = (set_up_kiln(runs: 1), joined("ann"))
    lot = ann.send(adding(1, pine, 2, "12-01"))
    master.send(starting(master, 1))
    if each(false, true) { master.send(Server.recording.finish(1, on("03-01"))) }
    expect ann.send(adding(1, pine, 1, "12-01")) fails e
      and e.message.starts_with("Run 1 has already started")
    expect ann.send(Server.lots.withdraw(lot)) fails e
      and e.message.starts_with("Run 1 has already started")
  })
}

test "a lot that races the start is either refused, or makes the kiln master look again" {
  play(() => {
    (master, ann) = (set_up_kiln(runs: 1), joined("ann"))
    _ = ann.send(adding(1, pine, 2, "12-01"))
    shutting = starting(master, 1)
    simulate(only: [], () => {
      replies = tasks.map_index(2, i => {
        if i == 0 { master.post_call(shutting) } else { ann.post_call(adding(1, oak, 1, "12-01")) }
      })

      expect replies.count(reply => reply.status() == 200) == 1
    })
  })
}

test "runs start in order, one at a time, and never empty" {
  play(() => {
    master = set_up_kiln(runs: 2)
    _ = master.send(adding(2, pine, 1, "12-01"))
    expect master.send(starting(master, 1)) fails e and e.message == "Run 1 has no lots to dry."
    expect master.send(starting(master, 2)) fails e and e.message.starts_with("Run 1 is ahead")
    _ = master.send(adding(1, pine, 1, "12-01"))
    master.send(starting(master, 1))
    expect master.send(starting(master, 1)) fails e
      and e.message.starts_with("Run 1 has already started")
    expect master.send(starting(master, 2)) fails e
      and e.message.starts_with("Run 1 is still in the kiln")
    expect master.send(Server.recording.finish(2, on("03-01"))) fails e
      and e.message == "Run 2 hasn't started."
  })
}

test "an overdue run pushes the queue back each day, and a late lot closes its run" {
  play(() => {
    master = set_up_kiln(runs: 3)
    for run in [1, 2] { _ = master.send(adding(run, pine, 1, "03-15")) }
    master.send(starting(master, 1, "02-20"))
    expect runs_seen_by(master)[..2] == ["1: 1/10 02-20 03-01", "2: 1/10 03-01 03-08"]
    wait(24h)
    expect runs_seen_by(master)[..2] == ["1: 1/10 02-20 03-02", "2: 1/10 03-02 03-09"]

    _ = master.send(revising(1, ("02-20", "02-27"), due_on: "03-08"))
    expect runs_seen_by(master)[1] == "2: 1/10 03-08 03-15"
    wait(168h)
    expect master.send(Server.board.lot_list(false)).map(lot => lot.days_late) == [0, 1]
    expect master.send(adding(2, pine, 1, "12-01")) fails e and e.message.contains("Lot 2 in run 2")
    _ = master.send(adding(3, pine, 1, "12-01"))
  })
}

test "a start can't overlap the latest of several finished runs" {
  play(() => {
    master = set_up_kiln(runs: 3)
    for run in 1..=3 { _ = master.send(adding(run, pine, 1, "12-01")) }
    for (run, started_on, finished_on) in [(1, "02-01", "02-08"), (2, "02-10", "02-17")] {
      master.send(starting(master, run, started_on))
      master.send(Server.recording.finish(run, on(finished_on)))
    }

    expect master.send(starting(master, 3, "02-16")) fails e
      and e.message == "Run 2 was in the kiln until Feb 17, 2027."
  })
}

test "impossible dates are refused" {
  play(() => {
    master = set_up_kiln(runs: 1)
    _ = master.send(adding(1, pine, 1, "12-01"))
    expect master.send(starting(master, 1, "03-02")) fails e
      and e.message == "That day hasn't come yet."
    master.send(starting(master, 1))
    expect master.send(Server.recording.finish(1, on("03-02"))) fails e
      and e.message == "That day hasn't come yet."
    expect master.send(Server.recording.finish(1, on("02-28"))) fails e
      and e.message.starts_with("Run 1 only started")

    dates = DryingDates { started_on: on("03-01"), due_on: on("03-08") }
    for (wrong, reason) in [
      (DryingDates { ..dates, due_on: on("03-01") }, "Choose a day after it started."),
      (
        DryingDates { ..dates, due_on: Date { year: 9999, month: 12, day: 31 } },
        "That's over a year from now.",
      ),
      (
        DryingDates { ..dates, started_on: Date { year: 27, month: 3, day: 1 } },
        "That's over a year ago.",
      ),
    ] {
      expect master.send(Server.recording.revise(1, "", Edit.of(dates, wrong))) fails e
        and e.message == reason
    }
  })
}

test "correcting a start doesn't leave the run due before its slowest lot is dry" {
  play(() => {
    master = set_up_kiln(runs: 1)
    for kind in [pine, oak] { _ = master.send(adding(1, kind, 1, "12-01")) }
    master.send(starting(master, 1, "02-10"))
    expect master.send(revising(1, ("02-10", "03-10"), started_on: "03-01")) fails e
      and e.message == "Run 1 needs 28 days, so it can't be due before Mar 29, 2027."
      and e.field == "due_on"

    _ = master.send(revising(1, ("02-10", "03-10"), started_on: "03-01", due_on: "03-29"))
    expect runs_seen_by(master) == ["1: 2/10 03-01 03-29"]
  })
}

const needs_28_days = "Run 1 needs 28 days, so it can't be due before Mar 29, 2027."

test "more drying days don't keep a lengthened run from coming back down" {
  play(() => {
    master = set_up_kiln(runs: 1)
    _ = master.send(adding(1, oak, 2, "06-01"))
    master.send(starting(master, 1))
    _ = master.send(changing_kind(oak, days: 40))
    for (was, day) in [("03-29", "04-08"), ("04-08", "03-31"), ("03-31", "03-29")] {
      expect master.send(revising(1, ("03-01", was), due_on: day)).due_on == on(day)
    }

    expect master.send(revising(1, ("03-01", "03-29"), due_on: "03-28")) fails e
      and e.message == needs_28_days
  })
}

test "fewer drying days don't let a run be cut short, though it can finish early" with test_tabs {
  play(() => {
    master = set_up_kiln(runs: 1)
    _ = master.send(adding(1, oak, 2, "06-01"))
    master.send(starting(master, 1))
    _ = master.send(changing_kind(oak, days: 10))
    kill()
    scenarios.start([])
    expect master.send(revising(1, ("03-01", "03-29"), due_on: "03-11")) fails e
      and e.message == needs_28_days

    wait(24h * 10)
    tab = master.open_tab("/")
    tab.click("Finish run 1")
    expect tab.is_visible("It isn't due until Mar 29. Are the boards dry?")
    tab.click("Record the finish")
    expect master.send(Server.board.history()).map(run => run.span.ready) == [on("03-11")]
  })
}

test "a buyer can't record anything" {
  play(() => {
    (master, ann) = (set_up_kiln(runs: 1), joined("ann"))
    _ = ann.send(adding(1, pine, 1, "12-01"))
    expect ann.send(starting(ann, 1)) fails e and e.kind is :forbidden
    master.send(starting(master, 1))
    expect ann.send(revising(1, ("03-01", "03-08"))) fails e and e.kind is :forbidden
    expect ann.send(Server.recording.finish(1, on("03-01"))) fails e and e.kind is :forbidden
  })
}
