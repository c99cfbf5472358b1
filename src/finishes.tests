// Finishing a run, and correcting the last finish until the next start is recorded.
import calls { Edit, ExportCall }
import tasks
import test_tabs { BrowserTab, css }
import time
import server/scenarios { checkpoint, kill, start, wait }
import ./board
import ./helpers {
  People, adding, dates_seen_by, joined, mail_to, oak, on, pine, revising, runs_seen_by,
  set_up_kiln, starting, weekday_kiln,
}
import ./main { play }
import ./planning
import ./recording { FinishDate }

with scenarios

test "a run that finishes early brings the queue forward, and goes into the history" {
  play(() => {
    master = set_up_kiln(runs: 2)
    for run in [1, 2] { _ = master.send(adding(run, oak, 1, "12-01")) }
    master.send(starting(master, 1, "02-10"))
    master.send(Server.recording.finish(1, on("02-28")))
    expect runs_seen_by(master) == ["2: 1/10 03-01 03-29"]
    expect master.send(Server.board.history()).map(run => (run.number, run.days)) == [(1, 18)]
    expect master.send(Server.board.lot_list(true))[0].ready_on == on("02-28")
    expect master.send(Server.recording.finish(1, on("03-01"))) fails e
      and e.message == "Run 1 has already finished."
    expect master.send(starting(master, 2, "02-27")) fails e
      and e.message == "Run 1 was in the kiln until Feb 28, 2027."
    master.send(starting(master, 2, "02-28"))
  })
}

// ## Corrections

// Run 1 went in on March 1 with Ann's pine. Run 2 has Bo's, which he needs by March 17.
fn finish_run_1(today: Str, finished_on: Str) -> People {
  (master, ann, bo) = (weekday_kiln([]), joined("ann"), joined("bo"))
  _ = ann.send(adding(1, pine, 1, "12-01"))
  _ = bo.send(adding(2, pine, 1, "03-17"))
  master.send(starting(master, 1))
  wait(24h * time.days_between(on("03-01"), on(today)))
  master.send(Server.recording.finish(1, on(finished_on)))
  wait(10s)  // for the mail about that
  People { master, ann, bo }
}

fn save_finish(tab: BrowserTab, day: Str) {
  tab.type("Finished on", "2027-{day}")
  tab.click("Save")
}

test "a finish is corrected to an earlier day, so that the next run's true start is accepted"
    with test_tabs {
  play(() => {
    master = finish_run_1(today: "03-12", finished_on: "03-12").master
    expect dates_seen_by(master)[0] == "2: 03-15 03-22"
    (tab, since) = (master.open_tab("/history"), checkpoint())
    tab.click("Correct run 1's finish")
    expect tab.value("Finished on") == "2027-03-12"
    save_finish(tab, "02-28")
    expect tab.is_visible("Run 1 only started on Mar 1, 2027.")
    save_finish(tab, "03-13")
    expect tab.is_visible("That day hasn't come yet.")
    save_finish(tab, "03-08")
    expect tab.texts(css("tbody td"))[..4] == ["Run 1", "Mar 1, 2027", "Mar 8, 2027", "7"]
    expect dates_seen_by(master)[0] == "2: 03-12 03-19"
    for name in ["ann", "bo"] { expect mail_to(name, since).is_empty() }

    master.send(starting(master, 2, "03-10"))
    expect dates_seen_by(master)[0] == "2: 03-10 03-17"
  })
}

test "a later finish warns of the lot that it makes late, and mails only its buyer" with test_tabs {
  play(() => {
    master = finish_run_1(today: "03-09", finished_on: "03-08").master
    (tab, since) = (master.open_tab("/history"), checkpoint())
    tab.click("Correct run 1's finish")
    save_finish(tab, "03-09")
    expect tab.is_visible("Lot 2 would be 1 day late.")
    expect dates_seen_by(master)[0] == "2: 03-10 03-17"
    tab.click("Save anyway")
    expect dates_seen_by(master)[0] == "2: 03-11 03-18"
    expect mail_to("bo", since) == ["Lot 2 will miss its date"] and mail_to("ann", since).is_empty()
  })
}

fn correcting(run: Int, was: Str, day: Str) -> ExportCall<FinishDate> {
  change = Edit.of(FinishDate { finished_on: on(was) }, FinishDate { finished_on: on(day) })
  Server.recording.correct_finish(run, "", change)
}

test "the next run can't start before a corrected finish, or be revised to" {
  play(() => {
    (master, ann, since) = (weekday_kiln([]), joined("ann"), checkpoint())
    for run in [1, 2] { _ = ann.send(adding(run, pine, 1, "12-01")) }
    master.send(starting(master, 1))
    wait(24h * 8)
    master.send(Server.recording.finish(1, on("03-03")))
    _ = master.send(correcting(1, "03-03", "03-08"))
    expect master.send(Server.board.history()).map(run => run.days) == [7]
    expect mail_to("ann", since) == ["Lot 1 came out early"] and mail_to("admin", since).is_empty()

    overlap = "Run 1 was in the kiln until Mar 8, 2027."
    expect master.send(starting(master, 2, "03-05")) fails e and e.message == overlap
    master.send(starting(master, 2, "03-08"))
    expect dates_seen_by(master)[0] == "2: 03-08 03-15"
    expect master.send(revising(2, ("03-08", "03-15"), started_on: "03-07")) fails e
      and e.message == overlap
  })
}

const too_late = "Another run has started since, so run 1's finish can't be corrected."

test "a finish can't be corrected after the next start, even from an old screen" with test_tabs {
  play(() => {
    master = finish_run_1(today: "03-12", finished_on: "03-08").master
    tab = master.open_tab("/history")
    tab.click("Correct run 1's finish")
    master.send(starting(master, 2, "03-10"))
    if each(false, true) { master.send(Server.recording.finish(2, on("03-12"))) }
    wait(3s)
    save_finish(tab, "03-09")
    expect tab.is_visible(too_late)
    tab.click("Cancel")
    expect not tab.is_visible("Correct run 1's finish")
  })
}

test "only the kiln master corrects a finish, and only one that's as they saw it" with test_tabs {
  play(() => {
    People { master, ann, .. } = finish_run_1(today: "03-12", finished_on: "03-12")
    expect ann.open_tab("/history").count(css("main > header button")) == 0
    expect ann.send(correcting(1, "03-12", "03-08")) fails e and e.kind is :forbidden
    expect master.send(correcting(2, "03-12", "03-08")) fails e
      and e.message == "Run 2 hasn't finished."
    expect master.send(correcting(9, "03-12", "03-08")) fails e and e.kind is :not_found
    _ = master.send(correcting(1, "03-12", "03-01"))
    expect master.send(correcting(1, "03-12", "03-08")) fails e and e.code == "changed_elsewhere"
    _ = master.send(correcting(1, "03-01", "03-08"))
  })
}

test "of two runs with the same dates, it's the one that came out last that can be corrected" {
  play(() => {
    master = weekday_kiln([(1, pine), (2, pine)])
    master.send(Server.planning.reorder([1, 2, 3], [2, 1, 3], ""))
    for run in [2, 1] {
      master.send(starting(master, run, "02-20"))
      master.send(Server.recording.finish(run, on("02-20")))
    }

    kill()
    start([])
    expect master.send(correcting(2, "02-20", "02-27")) fails e and e.message.starts_with("Another")
    _ = master.send(correcting(1, "02-20", "02-27"))
  })
}

test "a later finish that races the next start never overlaps it" {
  play(() => {
    master = weekday_kiln([(1, pine), (2, pine)])
    master.send(starting(master, 1, "02-10"))
    master.send(Server.recording.finish(1, on("02-17")))
    shutting = starting(master, 2, "02-19")
    simulate(only: [], () => {
      replies = tasks.map_index(2, i => {
        if i == 0 {
          master.post_call(shutting)
        } else {
          master.post_call(correcting(1, "02-17", "02-20"))
        }
      })

      expect replies.map(reply => reply.status()).sorted() == [200, 400]
    })
  })
}
