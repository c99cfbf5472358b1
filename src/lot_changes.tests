// A buyer changes a lot's kind, bundles, date or job.
import calls { Edit }
import tasks
import server/scenarios { checkpoint, kill, start, wait }
import ./board
import ./helpers {
  adding, changing, changing_kind, details_of, joined, larch, mail_to, oak, on, pine, runs_seen_by,
  set_up_kiln, starting, weekday_kiln,
}
import ./lots { LotDetails }
import ./main { play }

with scenarios

test "a lot with fewer or more bundles keeps its number, its run and its job" {
  play(() => {
    (_, ann) = (weekday_kiln([]), joined("ann"))
    _ = ann.send(adding(1, pine, 6, "12-01", job: "Table"))
    _ = joined("bo").send(adding(1, pine, 2, "12-01"))
    _ = ann.send(changing(ann, 1, bundles: 4))
    lot = ann.send(Server.board.one_lot(1))
    expect lot.bundles == 4 and lot.run == 1 and lot.job == "Table"
    expect runs_seen_by(ann)[0] == "1: 6/10 03-01 03-08"

    _ = ann.send(changing(ann, 1, bundles: 7))
    expect runs_seen_by(ann)[0] == "1: 9/10 03-01 03-08"
    kill()
    start([])
    expect runs_seen_by(ann)[0] == "1: 9/10 03-01 03-08"
  })
}

test "a quicker kind brings its run and the next forward, and nobody is mailed" {
  play(() => {
    (_, ann, bo) = (weekday_kiln([]), joined("ann"), joined("bo"))
    _ = ann.send(adding(1, oak, 1, "12-01"))
    _ = bo.send(adding(2, pine, 1, "12-01"))
    expect runs_seen_by(bo)[..2] == ["1: 1/10 03-01 03-29", "2: 1/10 03-31 04-07"]
    since = checkpoint()
    _ = ann.send(changing(ann, 1, kind: pine))
    expect runs_seen_by(bo)[..2] == ["1: 1/10 03-01 03-08", "2: 1/10 03-10 03-17"]
    expect ["ann", "bo", "admin"].all(name => mail_to(name, since).is_empty())
  })
}

test "the slowest lot still sets the run's length" {
  play(() => {
    owner = weekday_kiln([(1, pine), (1, oak)])
    _ = owner.send(changing(owner, 1, kind: larch))
    expect runs_seen_by(owner)[0] == "1: 2/10 03-01 03-29"
    _ = owner.send(changing(owner, 2, kind: pine))
    expect runs_seen_by(owner)[0] == "1: 2/10 03-01 03-15"
    expect owner.send(Server.board.one_run(1)).days == 12
  })
}

test "a lot that was taken out is corrected, and stays out with its reason" {
  play(() => {
    (master, ann) = (weekday_kiln([]), joined("ann"))
    _ = ann.send(adding(1, pine, 8, "12-01"))
    master.send(Server.lots.take_out(1, 1, "Too many"))
    _ = joined("bo").send(adding(1, pine, 5, "12-01"))
    for (kind, bundles) in [(oak, 500), (pine, 5)] {
      _ = ann.send(changing(ann, 1, kind, bundles))
      lot = ann.send(Server.board.one_lot(1))
      expect (lot.kind, lot.bundles) == (kind, bundles)
      expect lot.status is :without_run and lot.why_taken_out == "Too many"
      expect runs_seen_by(ann)[0] == "1: 5/10 03-01 03-08"
    }

    ann.send(Server.lots.move_to(1, 1))
    expect runs_seen_by(ann)[0] == "1: 10/10 03-01 03-08"
  })
}

test "a lot may keep a kind that's been closed, but can't become one" {
  play(() => {
    (master, ann) = (weekday_kiln([]), joined("ann"))
    _ = ann.send(adding(1, larch, 3, "12-01"))
    _ = ann.send(adding(1, pine, 1, "12-01"))
    _ = master.send(changing_kind(larch, is_offered: false))
    for bundles in [2, 4] {
      expect ann.send(changing(ann, 1, bundles: bundles)).kind == larch
    }

    expect ann.send(changing(ann, 2, kind: larch)) fails e
      and e.message == "The kiln master no longer takes Larch."
    expect details_of(ann, 2).kind == pine
  })
}

// ## Dates

test "a later date lets a slow lot in, and then can't be brought back" {
  play(() => {
    (_, ann, bo) = (set_up_kiln(runs: 1), joined("ann"), joined("bo"))
    lot = ann.send(adding(1, pine, 1, "03-10"))
    expect bo.send(adding(1, oak, 1, "12-01")) fails e and e.message.contains("Lot 1 in run 1")
    _ = ann.send(changing(ann, lot, needed_by: "04-01"))
    _ = bo.send(adding(1, oak, 1, "12-01"))
    expect ann.send(changing(ann, lot, needed_by: "03-28")) fails e
      and e.message == "Run 1 won't be ready until Mar 29, 2027."
    _ = ann.send(changing(ann, lot, needed_by: "03-29"))
  })
}

test "a late lot can be given a later date, even one that it will still miss" {
  play(() => {
    (_, ann) = (set_up_kiln(runs: 1), joined("ann"))
    lot = ann.send(adding(1, pine, 1, "03-08"))
    wait(72h)
    _ = ann.send(changing(ann, lot, needed_by: "03-09"))
    expect ann.send(Server.board.one_lot(lot)).days_late == 2
  })
}

test "a lot without a run can be needed today, but not yesterday" {
  play(() => {
    (master, ann) = (set_up_kiln(runs: 1), joined("ann"))
    lot = ann.send(adding(1, pine, 1, "03-08"))
    master.send(Server.lots.take_out(lot, 1, "It never arrived."))
    expect ann.send(changing(ann, lot, needed_by: "02-28")) fails e
      and e.message == "That day has already passed."
    _ = ann.send(changing(ann, lot, needed_by: "03-01"))
  })
}

// ## Refusals

test "a change that's refused leaves the lot as it was" {
  play(() => {
    (master, ann, bo) = (weekday_kiln([]), joined("ann"), joined("bo"))
    _ = ann.send(adding(1, pine, 2, "12-01", job: "Table"))
    before = ann.send(Server.board.current())
    for job in ["Table", "Gates"] {
      expect ann.send(changing(ann, 1, kind: 99, job: job)) fails e
        and e.message == "Choose a kind of board."
    }

    for other in [copy bo, copy master] {
      for call in [changing(other, 1, kind: oak), changing(other, 1, bundles: 1)] {
        expect other.send(call) fails e and e.message == "Lot 1 isn't yours."
      }
    }

    expect ann.send(Server.board.current()) == before
  })
}

// The lot is out of its run, so that it isn't the lack of room that refuses 501.
test "a lot has from 1 to 500 bundles, even by a direct call" {
  play(() => {
    (master, ann) = (weekday_kiln([]), joined("ann"))
    _ = ann.send(adding(1, pine, 2, "12-01"))
    master.send(Server.lots.take_out(1, 1, "Too wet"))
    for (bundles, status, saved) in [(0, 400, 2), (501, 400, 2), (1, 200, 1), (500, 200, 500)] {
      var call = changing(ann, 1, bundles: 333)
      call.body = call.body.replace("333", "{bundles}")
      expect ann.post_call(call).status() == status
      expect details_of(ann, 1).bundles == saved
    }
  })
}

test "a lot can grow until its run is full, and no further" {
  play(() => {
    (_, ann) = (weekday_kiln([(1, pine), (1, pine)]), joined("ann"))
    _ = ann.send(adding(1, pine, 6, "12-01"))
    expect ann.send(changing(ann, 3, bundles: 9)) fails e
      and e.message == "Run 1 only has room for 8 bundles of this lot."
    _ = ann.send(changing(ann, 3, bundles: 8))
    _ = ann.send(changing(ann, 3, kind: larch))
    expect runs_seen_by(ann)[0] == "1: 10/10 03-01 03-15"
  })
}

test "a slower kind can't make a lot late, in its run or a later one, and then nothing is saved" {
  play(() => {
    (_, ann, bo) = (weekday_kiln([]), joined("ann"), joined("bo"))
    _ = ann.send(adding(1, pine, 3, "12-01"))
    (run, ready, day_before) = each((1, "15", "14"), (2, "24", "23"))
    _ = bo.send(adding(run, pine, 1, "03-{day_before}"))
    before = ann.send(Server.board.current())
    slower = changing(ann, 1, kind: larch, bundles: 2, needed_by: "12-02", job: "Gates")
    expect ann.send(slower) fails e
      and e.message
        == "Run 1 can't take a slower kind. Lot 2 in run {run} is needed by "
          + "Mar {day_before}, 2027, and wouldn't be ready until Mar {ready}, 2027."
    expect ann.send(Server.board.current()) == before

    _ = bo.send(changing(bo, 2, needed_by: "03-{ready}"))
    _ = ann.send(slower)
  })
}

test "a new date is judged by the new kind" {
  play(() => {
    (_, ann) = (weekday_kiln([]), joined("ann"))
    _ = ann.send(adding(1, oak, 1, "12-01"))
    _ = ann.send(changing(ann, 1, kind: pine, needed_by: "03-08"))
    expect ann.send(changing(ann, 1, kind: larch)) fails e
      and e.message
        == "Run 1 can't take a slower kind. Your lot wouldn't be ready until Mar 15, 2027."
    _ = ann.send(changing(ann, 1, kind: larch, needed_by: "03-26"))
    expect ann.send(changing(ann, 1, kind: oak, needed_by: "03-25")) fails e
      and e.message == "Run 1 won't be ready until Mar 29, 2027."
  })
}

test "while a lot is late, a lot can be cut down or made quicker, but not larger or slower" {
  play(() => {
    (master, ann) = (weekday_kiln([]), joined("ann"))
    _ = ann.send(adding(1, larch, 5, "03-15"))
    _ = ann.send(adding(2, larch, 5, "12-01"))
    _ = master.send(changing_kind(larch, is_offered: false))
    wait(24h * 21)  // Lot 1's date has passed, and nobody has started its run.
    _ = ann.send(changing(ann, 1, bundles: 4))
    expect ann.send(changing(ann, 1, bundles: 5)) fails e
      and e.message
        == "Run 1 can't take more bundles. Your lot wouldn't be ready until Apr 5, 2027."
    expect ann.send(changing(ann, 1, kind: oak)) fails e and e.message.contains("a slower kind")
    _ = ann.send(changing(ann, 1, kind: pine))

    // A late lot doesn't close the runs after its own.
    _ = ann.send(changing(ann, 2, kind: oak, bundles: 6))
    expect runs_seen_by(ann)[..2] == ["1: 4/10 03-22 03-29", "2: 6/10 03-31 04-28"]
  })
}

test "a lot can't be corrected from a screen that's out of date" {
  play(() => {
    (master, ann) = (weekday_kiln([]), joined("ann"))
    _ = ann.send(adding(1, pine, 4, "12-01"))
    renaming = changing(ann, 1, job: "Gates")
    _ = ann.send(changing(ann, 1, bundles: 3))
    expect ann.send(renaming) fails e and e.code == "changed_elsewhere"

    old_calls = [changing(ann, 1, bundles: 2), changing(ann, 1, kind: oak)]
    wait(24h)
    master.send(starting(master, 1, "03-02"))
    for call in old_calls {
      expect ann.send(call) fails e and e.message.starts_with("Run 1 has already started")
    }

    expect runs_seen_by(ann)[0] == "1: 3/10 03-02 03-09"
  })
}

// ## Races and crashes

test "three buyers race to grow into room that holds two of them" {
  play(() => {
    master = weekday_kiln([])
    buyers = ["ann", "bo", "cy"].map(name => joined(name))
    for buyer in buyers { _ = buyer.send(adding(1, pine, 1, "12-01")) }
    growing = List.filled_by(3, i => changing(buyers[i], i + 1, bundles: 4))
    simulate(only: [], () => {
      replies = tasks.map_index(3, i => buyers[i].post_call(growing[i]))
      expect replies.count(reply => reply.status() == 200) == 2
      expect runs_seen_by(master)[0] == "1: 9/10 03-01 03-08"
    })
  })
}

test "a correction is saved whole or not at all, even if the server crashes or its disk fails" {
  play(() => {
    (_, ann) = (weekday_kiln([]), joined("ann"))
    _ = ann.send(adding(1, pine, 1, "12-01"))
    was = details_of(ann, 1)
    wanted = LotDetails { kind: larch, bundles: 3, needed_by: on("11-01"), job: "Gates" }
    _ = simulate(() => ann.post_call(Server.lots.change(1, Edit.of(was, wanted))))
    kill()
    start([])
    saved = (details_of(ann, 1), runs_seen_by(ann)[0])
    expect saved == (was, "1: 1/10 03-01 03-08") or saved == (wanted, "1: 3/10 03-01 03-15")
  })
}
