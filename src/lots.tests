// Adding, moving and withdrawing lots. lot_changes.tests has the changes to a lot's own details.
import tasks
import server/scenarios { anonymous, kill, start, wait }
import ./board
import ./helpers { adding, changing, joined, oak, pine, runs_seen_by, set_up_kiln, starting }
import ./main { play }

with scenarios

test "a slower lot lengthens its run and pushes back the next, until it's withdrawn" {
  play(() => {
    (master, ann, bo) = (set_up_kiln(runs: 2), joined("ann"), joined("bo"))
    for run in [1, 2] { _ = ann.send(adding(run, pine, 2, "12-01")) }
    expect runs_seen_by(ann) == ["1: 2/10 03-01 03-08", "2: 2/10 03-08 03-15"]
    slow = bo.send(adding(1, oak, 3, "12-01"))
    expect runs_seen_by(ann) == ["1: 5/10 03-01 03-29", "2: 2/10 03-29 04-05"]

    expect ann.send(Server.lots.withdraw(slow)) fails e and e.message == "Lot 3 isn't yours."
    expect master.send(Server.lots.withdraw(slow)) fails e and e.kind is :forbidden
    expect anonymous().send(Server.lots.withdraw(slow)) fails e and e.kind is :signed_out
    bo.send(Server.lots.withdraw(slow))
    expect runs_seen_by(ann) == ["1: 2/10 03-01 03-08", "2: 2/10 03-08 03-15"]
  })
}

test "a lot that can't join is told why" {
  play(() => {
    (_, ann) = (set_up_kiln(runs: 2), joined("ann"))
    _ = ann.send(adding(2, pine, 9, "04-04"))
    for (call, reason) in [
      (adding(2, pine, 2, "12-01"), "It only has room for 1 bundle."),
      (adding(2, oak, 1, "03-28"), "Your lot wouldn't be ready until Mar 29, 2027."),
      (
        adding(1, oak, 1, "12-01"),
        "Lot 1 in run 2 is needed by Apr 4, 2027, and wouldn't be ready until Apr 5, 2027.",
      ),
      (adding(1, pine, 1, "02-28"), "The day that it's needed by has already passed."),
      (adding(1, 99, 1, "12-01"), "Choose a kind of board."),
      (adding(3, pine, 1, "12-01"), "Run 3 isn't in the queue any more."),
    ] {
      expect ann.send(call) fails e and e.message.ends_with(reason)
    }

    expect runs_seen_by(ann) == ["1: 0/10 03-01 03-01", "2: 9/10 03-01 03-08"]
  })
}

test "a run that nobody has started slips with each day that passes" {
  play(() => {
    (_, ann) = (set_up_kiln(runs: 1), joined("ann"))
    wait(24h)
    expect ann.send(adding(1, pine, 1, "03-08")) fails e
      and e.message.ends_with("until Mar 9, 2027.")
  })
}

test "five buyers race for room that holds three of them" {
  play(() => {
    master = set_up_kiln(runs: 1)
    buyers = ["ann", "bo", "cy", "di", "ed"].map(name => joined(name))
    simulate(only: [], () => {
      replies = tasks.map_index(buyers.size, i => buyers[i].post_call(adding(1, pine, 3, "12-01")))
      expect replies.count(reply => reply.status() == 200) == 3
      expect runs_seen_by(master) == ["1: 9/10 03-01 03-08"]
    })
  })
}

test "two slow lots race for different runs, and a later lot can only wait for one" {
  play(() => {
    master = set_up_kiln(runs: 3)
    _ = master.send(adding(3, pine, 1, "04-05"))
    buyers = ["ann", "bo"].map(name => joined(name))
    simulate(only: [], () => {
      replies = tasks.map_index(2, i => buyers[i].post_call(adding(i + 1, oak, 1, "12-01")))
      expect replies.count(reply => reply.status() == 200) == 1
      expect runs_seen_by(master)[2] == "3: 1/10 03-29 04-05"
    })
  })
}

test "a lot is saved once, even if the server crashes or its disk fails" {
  play(() => {
    (_, ann) = (set_up_kiln(runs: 1), joined("ann"))
    same_call = ann.with_header("idempotency-key", "first-lot")
    _ = simulate(() => same_call.post_call(adding(1, oak, 4, "12-01")))
    expect same_call.send(adding(1, oak, 4, "12-01")) == 1
    kill()
    start([])
    expect runs_seen_by(ann) == ["1: 4/10 03-01 03-29"]
  })
}

// ## Moving and taking out

test "a lot that moves is counted once, and keeps its place if it's refused" {
  play(() => {
    (_, ann) = (set_up_kiln(runs: 3), joined("ann"))
    slow = ann.send(adding(1, oak, 6, "04-05"))
    quick = ann.send(adding(2, pine, 5, "12-01"))
    expect ann.send(Server.lots.move_to(slow, 2)) fails e
      and e.message.ends_with("room for 5 bundles.")
    ann.send(Server.lots.move_to(slow, 3))
    expect ann.send(Server.board.one_lot(slow)).days_pushed_back == 0
    _ = ann.send(changing(ann, quick, needed_by: "03-08"))
    expect ann.send(Server.lots.move_to(slow, 1)) fails e and e.message.contains("Lot 2 in run 2")
    expect runs_seen_by(ann)
      == ["1: 0/10 03-01 03-01", "2: 5/10 03-01 03-08", "3: 6/10 03-08 04-05"]
  })
}

test "a lot that's taken out tells its buyer why, and can join another run" {
  play(() => {
    (master, ann) = (set_up_kiln(runs: 2), joined("ann"))
    lot = ann.send(adding(1, oak, 4, "12-01"))
    taking_out = Server.lots.take_out(lot, 1, "It never arrived.")
    master.send(taking_out)
    shown = ann.send(Server.board.one_lot(lot))
    expect shown.status is :without_run and shown.why_taken_out == "It never arrived."
    expect joined("bo").send(Server.board.one_lot(lot)).why_taken_out == ""

    ann.send(Server.lots.move_to(lot, 2))
    expect master.send(taking_out) fails e and e.message == "Lot 1 has already left run 1."
    expect runs_seen_by(ann) == ["1: 0/10 03-01 03-01", "2: 4/10 03-01 03-29"]
  })
}

test "a lot can't be touched by another buyer, or by anyone once its run has started" {
  play(() => {
    (master, ann, bo) = (set_up_kiln(runs: 2), joined("ann"), joined("bo"))
    for run in [1, 2] { _ = ann.send(adding(run, pine, 1, "12-01")) }
    expect bo.send(changing(bo, 1, needed_by: "12-02")) fails e and e.kind is :forbidden
    expect bo.send(Server.lots.move_to(1, 2)) fails e and e.kind is :forbidden
    expect bo.send(Server.lots.take_out(1, 1, "Mine")) fails e and e.kind is :forbidden

    master.send(starting(master, 1))
    shut = "Run 1 has already started"
    expect ann.send(changing(ann, 1, needed_by: "12-02")) fails e and e.message.starts_with(shut)
    expect ann.send(Server.lots.move_to(1, 2)) fails e and e.message.starts_with(shut)
    expect ann.send(Server.lots.move_to(2, 1)) fails e and e.message.starts_with(shut)
    expect master.send(Server.lots.take_out(1, 1, "Oops")) fails e and e.message.starts_with(shut)
  })
}
