// Planning by the calendar, through the server's calls. The dates are worked out by hand.
import tasks
import server/scenarios { TestClient, anonymous, checkpoint, kill, start, wait }
import ../share/codes
import ./board
import ./helpers {
  adding, changing, closing, dates_seen_by, invited, joined, larch, mail_to, oak, on, pine,
  revising, set_up_kiln, setting_routine, starting, weekday_kiln,
}
import ./lots
import ./main { play }
import ./planning
import ./recording { DryingDates }

with scenarios

fn closure_names(person: TestClient) -> List<Text> {
  person.send(Server.calendar.current()).closures.map(it => it.closure.name)
}

// ## The plan

test "runs wait for working days and changeovers, and an empty run takes none" {
  play(() => {
    master = weekday_kiln([(1, larch), (3, pine)], is_untouched: true)
    expect dates_seen_by(master) == ["1: 03-01 03-13", "2: 03-13 03-13", "3: 03-13 03-20"]
    _ = master.send(setting_routine(master, [1, 2, 3, 4, 5], 2))
    expect dates_seen_by(master) == ["1: 03-01 03-15", "2: 03-17 03-17", "3: 03-17 03-24"]
    expect master.send(Server.board.current()).runs.map(run => run.days) == [12, 0, 7]
    _ = master.send(adding(2, pine, 1, "12-01"))
    expect dates_seen_by(master) == ["1: 03-01 03-15", "2: 03-17 03-24", "3: 03-26 04-02"]
  })
}

test "joining, moving and sooner dates go by the ready day, and a run is due when it's dry" {
  play(() => {
    (master, ann) = (weekday_kiln([]), joined("ann"))
    expect ann.send(adding(1, larch, 1, "03-14")) fails e
      and e.message == "Your lot can't join run 1. Your lot wouldn't be ready until Mar 15, 2027."
    lot = ann.send(adding(1, larch, 1, "03-15"))
    expect ann.send(changing(ann, lot, needed_by: "03-13")) fails e
      and e.message == "Run 1 won't be ready until Mar 15, 2027."
    other = ann.send(adding(1, pine, 1, "03-23"))
    expect ann.send(Server.lots.move_to(other, 2)) fails e
      and e.message.ends_with("Your lot wouldn't be ready until Mar 24, 2027.")

    master.send(starting(master, 1))
    run = ann.send(Server.board.one_run(1))
    expect (run.due_on, run.span.ready, run.days) == (some(on("03-13")), on("03-15"), 12)
  })
}

test "a run dries through a holiday, but waits for a shutdown" {
  play(() => {
    master = weekday_kiln([(1, pine), (2, pine)])
    holiday = master.send(closing(:holiday, "03-08", "03-12"))
    expect dates_seen_by(master)[..2] == ["1: 03-01 03-15", "2: 03-17 03-24"]
    master.send(Server.calendar.remove_closure(holiday))
    shutdown = master.send(closing(:shutdown, "03-08", "03-12"))
    expect dates_seen_by(master)[..2] == ["1: 03-15 03-22", "2: 03-24 03-31"]
    master.send(Server.calendar.remove_closure(shutdown))
    _ = master.send(closing(:shutdown, "03-09", "03-12"))
    expect dates_seen_by(master)[..2] == ["1: 03-01 03-08", "2: 03-15 03-22"]
  })
}

test "a lot that couldn't come out before a shutdown puts its whole run back" {
  play(() => {
    (master, ann, bo) = (weekday_kiln([]), joined("ann"), joined("bo"))
    _ = master.send(closing(:shutdown, "03-15", "03-19"))
    _ = ann.send(adding(1, pine, 1, "04-04"))
    expect bo.send(adding(1, larch, 1, "12-01")) fails e
      and e.message.ends_with(
        "Lot 1 in run 1 is needed by Apr 4, 2027, and wouldn't be ready until Apr 5, 2027."
      )
    _ = ann.send(changing(ann, 1, needed_by: "04-05"))
    lot = bo.send(adding(1, larch, 1, "12-01"))
    expect dates_seen_by(bo)[0] == "1: 03-22 04-05"
    bo.send(Server.lots.withdraw(lot))
    expect dates_seen_by(bo)[0] == "1: 03-01 03-08"
  })
}

test "a later run only takes the gap before a shutdown if the kiln master puts it first" {
  play(() => {
    master = weekday_kiln([(1, oak), (2, pine)])
    _ = master.send(closing(:shutdown, "03-22", "03-26"))
    expect dates_seen_by(master)[..2] == ["1: 03-29 04-26", "2: 04-28 05-05"]
    master.send(Server.planning.reorder([1, 2, 3], [2, 1, 3], ""))
    expect dates_seen_by(master)[..2] == ["2: 03-01 03-08", "1: 03-29 04-26"]
  })
}

// ## Warnings

test "a closure that makes a lot late needs a warning first, and its buyer is mailed once" {
  play(() => {
    (master, ann) = (weekday_kiln([]), joined("ann"))
    _ = ann.send(adding(1, pine, 1, "03-10"))
    (warning, since) = ("Lot 1 would be 5 days late.", checkpoint())
    expect master.send(closing(:holiday, "03-08", "03-12")) fails e
      and e.message == warning
      and e.code == codes.makes_lots_late
    expect closure_names(ann).is_empty() and dates_seen_by(ann)[0] == "1: 03-01 03-08"
    expect mail_to("ann", since).is_empty()

    holiday = master.send(closing(:holiday, "03-08", "03-12", accepted_warning: warning))
    expect ann.send(adding(1, pine, 1, "12-01")) fails e and e.message.contains("Lot 1 in run 1")
    master.send(Server.calendar.remove_closure(holiday))
    expect ann.send(Server.board.one_lot(1)).ready_on == on("03-08")
    expect mail_to("ann", since) == ["Lot 1 will miss its date"]
  })
}

test "new weekdays or a longer changeover warn of lots made late or later, even in the kiln" {
  play(() => {
    master = weekday_kiln([])
    _ = master.send(adding(1, pine, 1, "03-08"))
    _ = master.send(adding(2, pine, 1, "03-17"))
    master.send(starting(master, 1))
    first = "Lot 2 would be 1 day late."
    expect master.send(setting_routine(master, [1, 2, 3, 4, 5], 3)) fails e and e.message == first
    _ = master.send(setting_routine(master, [1, 2, 3, 4, 5], 3, accepted_warning: first))
    expect master.send(setting_routine(master, [2, 3, 4, 5], 3, accepted_warning: first)) fails e
      and e.message == "Lot 1 would be 1 day late. Lot 2 would be 2 days late."

    // Lot 2 stays late, but no later.
    _ = master.send(setting_routine(master, [1, 4], 3))
  })
}

test "a closure and a lot that it would make late race, and only one of them gets in" {
  play(() => {
    people = [weekday_kiln([]), joined("ann")]
    simulate(only: [], () => {
      replies = tasks.map_index(2, i => {
        people[i].post_call(
          if i == 0 { closing(:holiday, "03-08", "03-12") } else { adding(1, pine, 1, "03-10") }
        )
      })

      expect replies.count(reply => reply.status() == 200) == 1
      expect people[0].send(Server.board.lot_list(false)).all(lot => lot.days_late == 0)
    })
  })
}

// ## What really happened

test "the calendar doesn't alter a recorded start or finish, and the changeover follows them" {
  play(() => {
    master = weekday_kiln([(1, pine), (2, pine)])
    master.send(starting(master, 1, "02-27"))
    expect master.send(Server.board.one_run(1)).due_on == on("03-06")
    expect dates_seen_by(master)[..2] == ["1: 02-27 03-08", "2: 03-10 03-17"]
    _ = master.send(closing(:shutdown, "03-03", "03-04"))
    expect dates_seen_by(master)[..2] == ["1: 02-27 03-08", "2: 03-10 03-17"]

    wait(24h * 5)
    if each(true, false) {
      master.send(Server.recording.finish(1, on("03-06")))
      expect dates_seen_by(master)[0] == "2: 03-08 03-15"
    } else {
      wait(24h * 7)
      expect dates_seen_by(master)[..2] == ["1: 02-27 03-15", "2: 03-17 03-24"]
    }
  })
}

test "a run can be started, revised and finished in a shutdown, and within a changeover" {
  play(() => {
    master = weekday_kiln([(1, pine), (2, pine), (3, pine)])
    _ = master.send(closing(:shutdown, "02-20", "03-09"))
    master.send(starting(master, 1, "02-21"))
    master.send(Server.recording.finish(1, on("02-28")))
    master.send(starting(master, 2))
    expect dates_seen_by(master) == ["2: 03-01 03-10", "3: 03-12 03-19"]

    expect master.send(revising(2, ("03-01", "03-08"), started_on: "02-28", due_on: "03-07"))
      == DryingDates { started_on: on("02-28"), due_on: on("03-07") }
  })
}

test "the changeover counts from the last of several finishes, until it's over" {
  play(() => {
    master = weekday_kiln([(1, pine), (2, pine), (3, pine)])
    _ = master.send(setting_routine(master, [1, 2, 3, 4, 5], 14))
    for (run, started_on, finished_on) in [(1, "02-10", "02-17"), (2, "02-17", "02-24")] {
      master.send(starting(master, run, started_on))
      master.send(Server.recording.finish(run, on(finished_on)))
    }

    expect dates_seen_by(master) == ["3: 03-10 03-17"]
    wait(24h * 10)
    expect dates_seen_by(master) == ["3: 03-11 03-18"]
  })
}

// ## Keeping the calendar

test "a routine or a closure that doesn't fit its type is refused, even by a direct call" {
  play(() => {
    master = set_up_kiln(runs: 0)
    was = `"was":{"weekdays":[1,2,3,4,5,6,7],"changeover":0}`
    for (weekdays, changeover, status) in [
      ("", 0, 400), ("0", 0, 400), ("8", 0, 400), ("1", 15, 400), ("1", -1, 400), ("1", 14, 200),
    ] {
      now = "\"now\":\{\"weekdays\":[{weekdays}],\"changeover\":{changeover}\}"
      body = `{"accepted_warning":"","details":{` + "{was},{now}" + `}}`
      expect master.post("/_calls/calendar/change_routine", body).status() == status
    }

    rest = `"kind":"holiday","first_day":"2027-03-01","last_day":"2027-03-01"}}`
    for (length, letter, status) in [(0, "é", 400), (2, " ", 400), (61, "é", 400), (60, "é", 200)] {
      body = `{"accepted_warning":"","details":{"name":` + "\"{letter.repeat(length)}\",{rest}"
      expect master.post("/_calls/calendar/add_closure", body).status() == status
    }
  })
}

test "a new closure ends from today to five years on, and not before its first day" {
  play(() => {
    master = set_up_kiln(runs: 0)
    expect master.send(closing(:holiday, "03-10", "03-09")) fails e
      and e.message == "That's before its first day."
      and e.field == "last_day"
    expect master.send(closing(:holiday, "02-25", "02-28")) fails e
      and e.message == "That day has already passed."
    _ = master.send(closing(:holiday, "03-01", "03-01"))

    longest = ClosureDetails {
      name: "Rebuilding",
      kind: :shutdown,
      first_day: Date { year: 0, month: 1, day: 1 },
      last_day: Date { year: 2032, month: 3, day: 1 },
    }

    too_long = ClosureDetails { ..longest, last_day: longest.last_day.with_day(2) }
    expect master.send(Server.calendar.add_closure("", too_long)) fails e
      and e.message == "Choose a day in the next five years."
    _ = master.send(Server.calendar.add_closure("", longest))
    expect closure_names(master) == ["Rebuilding", "Closed"]
  })
}

test "a buyer can only read the calendar, and a visitor can't" {
  play(() => {
    (admin, (master, _), ann) = (set_up_kiln(runs: 0), invited("max", :master), joined("ann"))
    holiday = master.send(closing(:holiday, "03-08", "03-12"))
    expect ann.send(setting_routine(ann, [1], 0)) fails e and e.kind is :forbidden
    expect ann.send(closing(:holiday, "03-08", "03-12")) fails e and e.kind is :forbidden
    expect ann.send(Server.calendar.remove_closure(holiday)) fails e and e.kind is :forbidden
    expect anonymous().send(Server.calendar.current()) fails e and e.kind is :signed_out

    _ = admin.send(setting_routine(admin, [5, 1, 5], 14))
    expect ann.send(Server.calendar.current()).routine
      == RoutineDetails { weekdays: [1, 5], changeover: 14 }
    expect closure_names(ann) == ["Closed"]
  })
}

test "closures may overlap, last through a restart, and aren't listed once they've ended" {
  play(() => {
    master = weekday_kiln([(1, pine)])
    _ = master.send(closing(:holiday, "03-03", "03-05", name: "Fair"))
    _ = master.send(closing(:holiday, "02-25", "03-03", name: "Skiing"))
    expect dates_seen_by(master)[0] == "1: 03-08 03-15"
    kill()
    start([])
    expect dates_seen_by(master)[..2] == ["1: 03-08 03-15", "2: 03-17 03-17"]
    wait(24h * 2)
    expect closure_names(master) == ["Skiing", "Fair"]
    wait(24h)
    expect closure_names(master) == ["Fair"]
  })
}

test "an old screen can't remove a newer closure, or undo a newer routine" {
  play(() => {
    master = set_up_kiln(runs: 0)
    removing = Server.calendar.remove_closure(master.send(closing(:holiday, "03-08", "03-12")))
    master.send(removing)
    _ = master.send(closing(:shutdown, "03-08", "03-12"))
    expect master.send(removing) fails e and e.message == "That closure has already been removed."

    from_old_screen = setting_routine(master, [1, 2], 0)
    _ = master.send(setting_routine(master, [3], 1))
    expect master.send(from_old_screen) fails e and e.code == "changed_elsewhere"
  })
}
