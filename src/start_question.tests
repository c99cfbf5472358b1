// The question at a start. A start may be recorded days after the doors were shut, and lots can
// join, change or leave in between.
import calls { ExportCall, Seen }
import test_tabs { BrowserTab, css }
import time { Date }
import server/scenarios { TestClient, checkpoint, kill, start, wait }
import ../share/codes
import ./board
import ./helpers {
  People, adding, advice, ash, changing, dates_seen_by, joined, loading_list, mail_to, oak, on,
  pine, revising, runs_seen_by, set_up_kiln, weekday_kiln,
}
import ./lots
import ./main { play }
import ./planning
import ./recording
import ./time_zone

with scenarios

// Unlike `starting`, this only gives the answer that it's passed.
fn starting_on(
  master: TestClient,
  day: Str,
  confirmed_question: Str = "",
  run: Int = 1,
) -> ExportCall<()> {
  Server.recording.start(Seen.of(loading_list(master, run)), confirmed_question, on(day))
}

// This starts run 1 if nothing is asked.
fn question_at(master: TestClient, day: Str) -> Text {
  master.send(starting_on(master, day)) catch refusal {
    expect refusal.code == codes.doubtful_lots
    return refusal.message
  }

  ""
}

// ## Lots that joined

// Ann's lot 1 joined run 1 on March 1, and Bo's lot 2 on March 4. It's now March 5.
fn two_lots_in_run_1() -> People {
  (master, ann, bo) = (set_up_kiln(runs: 2), joined("ann"), joined("bo"))
  _ = ann.send(adding(1, pine, 4, "06-01"))
  wait(24h * 3)
  _ = bo.send(adding(1, oak, 2, "06-01"))
  wait(24h)
  People { master, ann, bo }
}

const about_lot_2 = "Lot 2 joined on Mar 4, 2027. Is it really in the kiln?"

const about_lots_1_and_2 =
  "Lot 1 joined on Mar 1, 2027. Lot 2 joined on Mar 4, 2027. Are they really in the kiln?"

const about_lots_2_and_3 =
  "Lot 2 joined on Mar 4, 2027. Lot 3 joined on Mar 5, 2027. Are they really in the kiln?"

const about_lot_1_changing: Text = "Lot 1 had its kind or bundles changed on Mar 5, 2027. {advice}"

test "a lot that joined after the start date isn't taken to be in the kiln" {
  play(() => {
    master = two_lots_in_run_1().master
    expect master.send(starting_on(master, "03-03")) fails e
      and e.message == about_lot_2
      and e.code == "joined_late"
    expect master.send(Server.board.one_run(1)).status is :queued
  })
}

test "the question names just the lots that joined on or after the start date" {
  play(() => {
    master = two_lots_in_run_1().master
    expect master.send(starting_on(master, "03-01")) fails e and e.message == about_lots_1_and_2
    expect master.send(starting_on(master, "03-04")) fails e and e.message == about_lot_2
    expect master.send(starting_on(master, "03-06")) fails e
      and e.message == "That day hasn't come yet."
    master.send(starting_on(master, "03-05"))
    expect runs_seen_by(master)[0] == "1: 6/10 03-05 04-02"
  })
}

test "nothing is asked about a start that's refused for another reason" {
  play(() => {
    master = two_lots_in_run_1().master
    seen = Seen.of(loading_list(master, 1))
    long_ago = Date { year: 2026, month: 3, day: 1 }
    expect master.send(Server.recording.start(seen, "", long_ago)) fails e
      and e.message == "That's over a year ago."
    master.send(Server.lots.take_out(1, 1, "It never arrived."))
    expect master.send(Server.recording.start(seen, "", on("03-03"))) fails e
      and e.message.starts_with("This run's lots have changed")
  })
}

test "moving counts as joining, and a new kind, count, job or date doesn't" {
  play(() => {
    (master, ann, bo) = (set_up_kiln(runs: 2), joined("ann"), joined("bo"))
    _ = ann.send(adding(1, pine, 4, "06-01"))
    _ = ann.send(adding(2, pine, 1, "06-01"))
    wait(24h * 3)
    _ = bo.send(adding(1, oak, 2, "06-01"))
    _ = ann.send(changing(ann, 1, kind: oak, bundles: 5, needed_by: "06-02", job: "Bed"))
    wait(24h)
    ann.send(Server.lots.move_to(2, 1))
    joinings =
      "Lot 2 joined on Mar 5, 2027. Lot 3 joined on Mar 4, 2027. Are they really in the kiln?"
    change = "Lot 1 had its kind or bundles changed on Mar 4, 2027."
    expect master.send(starting_on(master, "03-03")) fails e
      and e.message == "{joinings} {change} {advice}"
  })
}

test "a confirmation covers only the lots that it named" {
  play(() => {
    People { master, ann, .. } = two_lots_in_run_1()
    expect master.send(starting_on(master, "03-01", about_lot_2)) fails e
      and e.message == about_lots_1_and_2

    confirming = starting_on(master, "03-03", about_lot_2)
    _ = ann.send(adding(1, pine, 1, "06-01"))
    expect master.send(confirming) fails e and e.message.starts_with("This run's lots have changed")
    expect master.send(starting_on(master, "03-03", about_lot_2)) fails e
      and e.message == about_lots_2_and_3
  })
}

test "a lot that leaves and comes back makes the kiln master look again" {
  play(() => {
    People { master, bo, .. } = two_lots_in_run_1()
    confirming = starting_on(master, "03-03", about_lot_2)
    if each(false, true) {
      master.send(Server.lots.take_out(2, 1, "It missed the doors."))
    } else {
      bo.send(Server.lots.move_to(2, 2))
    }

    bo.send(Server.lots.move_to(2, 1))
    expect master.send(confirming) fails e and e.message.starts_with("This run's lots have changed")
  })
}

// Lot 2 is oak, so neither correction changes the run's days.
test "a lot whose kind or bundles are corrected makes the kiln master look again" {
  play(() => {
    People { master, ann, .. } = two_lots_in_run_1()
    shutting = starting_on(master, "03-05")
    (kind, bundles) = each((oak, 4), (pine, 3), (pine, 5))
    _ = ann.send(changing(ann, 1, kind, bundles))
    expect master.send(shutting) fails e and e.message.starts_with("This run's lots have changed")

    // A date and a job aren't on the loading list.
    looked_again = starting_on(master, "03-05", about_lot_1_changing)
    _ = ann.send(changing(ann, 1, needed_by: "06-02", job: "Bed"))
    master.send(looked_again)
  })
}

test "revising a start asks nothing" {
  play(() => {
    master = two_lots_in_run_1().master
    master.send(starting_on(master, "03-05"))
    _ = master.send(revising(1, ("03-05", "04-02"), started_on: "03-01"))
    expect runs_seen_by(master)[0] == "1: 6/10 03-01 04-02"
  })
}

// ## Lots that changed or left

// Ann adds these kinds and bundles to run 1 on March 1.
fn run_1_holding(lots: [(Int, Int)]) -> People {
  (master, ann, bo) = (weekday_kiln([]), joined("ann"), joined("bo"))
  for (kind, bundles) in lots { _ = ann.send(adding(1, kind, bundles, "12-01")) }
  People { master, ann, bo }
}

test "a start asks about a lot whose boards changed, and not one with a new job or date"
    with test_tabs {
  play(() => {
    People { master, ann, .. } = run_1_holding([(oak, 2), (pine, 1)])
    wait(24h * 3)
    _ = ann.send(changing(ann, 1, kind: pine, bundles: 8))
    _ = ann.send(changing(ann, 2, needed_by: "11-01", job: "Bed"))
    wait(24h)
    kill()
    start([])
    question = "Lot 1 had its kind or bundles changed on Mar 4, 2027. {advice}"
    for day in ["03-02", "03-04"] { expect question_at(master, day) == question }
    if each(false, true) {
      expect question_at(master, "03-05") == ""
      return
    }

    master.send(starting_on(master, "03-02", question))
    expect dates_seen_by(master)[0] == "1: 03-02 03-09"
    _ = master.send(revising(1, ("03-02", "03-09"), due_on: "03-30"))
    expect dates_seen_by(master)[0] == "1: 03-02 03-30"
    expect ann.open_tab("/lots/1").is_visible("Joined Mar 1")
  })
}

test "a start asks about lots that were withdrawn or moved, and not one that was taken out" {
  play(() => {
    People { master, ann, .. } = run_1_holding([(oak, 2), (pine, 1), (pine, 1), (pine, 1)])
    wait(24h * 2)
    ann.send(Server.lots.withdraw(1))
    wait(24h)
    ann.send(Server.lots.move_to(2, 2))
    master.send(Server.lots.take_out(3, 1, "It never arrived."))
    lot_2_leaving = "Lot 2 left on Mar 4, 2027, as 1 bundle of Pine. {advice}"
    expect question_at(master, "03-02")
      == "Lot 1 left on Mar 3, 2027, as 2 bundles of Oak. {lot_2_leaving}"
    expect question_at(master, "03-04") == lot_2_leaving
  })
}

test "a lot that comes and goes while the question is open isn't confirmed by it" {
  play(() => {
    People { master, ann, bo } = run_1_holding([(pine, 2)])
    wait(24h * 4)
    _ = ann.send(changing(ann, 1, kind: oak, bundles: 9))
    change = "Lot 1 had its kind or bundles changed on Mar 5, 2027."
    expect question_at(master, "03-03") == "{change} {advice}"

    confirming = starting_on(master, "03-03", "{change} {advice}")
    bo.send(Server.lots.withdraw(bo.send(adding(1, pine, 1, "12-01"))))
    expect master.send(confirming) fails e and e.code == codes.doubtful_lots
    question = "{change} Lot 2 left on Mar 5, 2027, as 1 bundle of Pine. {advice}"
    expect question_at(master, "03-03") == question
    master.send(starting_on(master, "03-03", question))
    expect dates_seen_by(master)[0] == "1: 03-03 03-31"
  })
}

// Otherwise the kiln master would only hear of pine, with oak inside.
test "a lot that changed and then left is asked about for both" {
  play(() => {
    People { master, ann, .. } = run_1_holding([(oak, 2), (pine, 1)])
    wait(24h * 2)
    _ = ann.send(changing(ann, 1, kind: pine))
    wait(24h)
    ann.send(if each(false, true) { Server.lots.withdraw(1) } else { Server.lots.move_to(1, 2) })
    leaving = "Lot 1 left on Mar 4, 2027, as 2 bundles of Pine. {advice}"
    expect question_at(master, "03-03")
      == "Lot 1 had its kind or bundles changed on Mar 3, 2027. {leaving}"
    expect question_at(master, "03-04") == leaving
  })
}

test "a lot that left, changed and came back is asked about for all three" {
  play(() => {
    People { master, ann, .. } = run_1_holding([(oak, 2), (pine, 1)])
    wait(24h * 2)
    ann.send(Server.lots.move_to(1, 2))
    wait(24h)
    _ = ann.send(changing(ann, 1, kind: ash, bundles: 3))
    ann.send(Server.lots.move_to(1, 1))
    question = "Lot 1 joined on Mar 4, 2027. Is it really in the kiln? "
      + "Lot 1 had its kind or bundles changed on Mar 4, 2027. "
      + "Lot 1 left on Mar 3, 2027, as 2 bundles of Oak. {advice}"
    expect question_at(master, "03-02") == question
    master.send(starting_on(master, "03-02", question))
    expect dates_seen_by(master)[0] == "1: 03-02 03-16"
  })
}

test "a lot that was taken out isn't asked about, though it changed first and is then withdrawn" {
  play(() => {
    People { master, ann, .. } = run_1_holding([(oak, 1), (pine, 1)])
    wait(24h * 2)
    _ = ann.send(changing(ann, 1, bundles: 4))
    master.send(Server.lots.take_out(1, 1, "Too many."))
    ann.send(Server.lots.withdraw(1))
    wait(24h)
    expect question_at(master, "03-02") == ""
    expect dates_seen_by(master)[0] == "1: 03-02 03-09"
  })
}

test "a run that every lot has left is refused with no question, and leaves none for the next" {
  play(() => {
    People { master, ann, .. } = run_1_holding([(oak, 1)])
    wait(24h * 2)
    ann.send(Server.lots.withdraw(1))
    expect master.send(starting_on(master, "03-02")) fails e
      and e.message == "Run 1 has no lots to dry."
      and e.code != codes.doubtful_lots
    master.send(Server.planning.remove_run(1))
    _ = ann.send(adding(2, pine, 1, "12-01"))
    wait(24h)
    master.send(starting_on(master, "03-04", run: 2))
    expect dates_seen_by(master)[0] == "2: 03-04 03-11"
  })
}

// ## The page

fn record_march_3(tab: BrowserTab) {
  tab.click("Start run 1")
  tab.type("Started on", "2027-03-03")
  tab.click("Record the start")
}

fn is_asking(tab: BrowserTab, question: Str) -> Bool {
  tab.is_visible("{question} Go back and take out any lot that missed the doors.")
}

test "the kiln master confirms a lot, and the run starts with it" with test_tabs {
  play(() => {
    master = two_lots_in_run_1().master
    tab = master.open_tab("/")
    record_march_3(tab)
    expect is_asking(tab, about_lot_2) and tab.is_focused("Go back")
    expect master.send(Server.board.one_run(1)).status is :queued
    tab.click("Yes, start the run")
    expect tab.is_visible("Finish run 1") and not tab.is_visible("Record the start")
    expect runs_seen_by(master)[0] == "1: 6/10 03-03 03-31"
  })
}

test "the kiln master goes back and takes a lot out, and it's never called dry" with test_tabs {
  play(() => {
    master = two_lots_in_run_1().master
    (tab, since) = (master.open_tab("/"), checkpoint())
    record_march_3(tab)
    tab.click("Go back")
    expect tab.value("Started on") == "2027-03-03"
    tab.click("Cancel")
    tab.click(css("#run-1 li:last-child a"))
    tab.click("Take out of its run")
    tab.type("Reason", "It missed the doors.")
    tab.click("Take it out")
    tab.click("Schedule")
    record_march_3(tab)
    expect runs_seen_by(master)[0] == "1: 4/10 03-03 03-10"

    tab.close()  // or it would keep asking for changes through all those days
    wait(24h * 5)
    master.send(Server.recording.finish(1, on("03-10")))
    expect mail_to("ann", since) == ["Lot 1 is dry"]
    expect mail_to("bo", since) == ["Lot 2 was taken out of its run"]
  })
}

test "a lot that joins while the question is on the screen isn't confirmed by it" with test_tabs {
  play(() => {
    People { master, ann, .. } = two_lots_in_run_1()
    tab = master.open_tab("/")
    record_march_3(tab)
    _ = ann.send(adding(1, pine, 1, "06-01"))
    wait(3s)
    tab.click("Yes, start the run")
    expect tab.has_text(css("dialog"), "This run's lots have changed since you looked.")
    expect master.send(Server.board.one_run(1)).status is :queued
    tab.click("Record the start")
    expect is_asking(tab, about_lots_2_and_3)
  })
}

test "a start form shows a lot that's corrected while it's open, and stops once" with test_tabs {
  play(() => {
    People { master, ann, .. } = two_lots_in_run_1()
    tab = master.open_tab("/")
    tab.click("Start run 1")
    _ = ann.send(changing(ann, 1, bundles: 7))
    wait(3s)
    tab.click("Record the start")
    expect tab.has_text(css("dialog"), "changed") and tab.has_text(css("dialog"), "7 × Pine")
    expect master.send(Server.board.one_run(1)).status is :queued
    tab.click("Record the start")
    expect is_asking(tab, about_lot_1_changing)
    tab.click("Yes, start the run")
    expect tab.is_visible("Finish run 1")
  })
}

test "the page asks again if a lot comes and goes while its question is open" with test_tabs {
  play(() => {
    People { master, ann, bo } = run_1_holding([(pine, 2)])
    wait(24h * 4)
    _ = ann.send(changing(ann, 1, kind: oak, bundles: 9))
    tab = master.open_tab("/")
    tab.click("Start run 1")
    tab.type("Started on", "2027-03-03")
    tab.click("Record the start")
    change = "Lot 1 had its kind or bundles changed on Mar 5, 2027."
    ending = "{advice} Go back and take out any lot that missed the doors."
    expect tab.is_visible("{change} {ending}")

    bo.send(Server.lots.withdraw(bo.send(adding(1, pine, 1, "12-01"))))
    wait(each(0s, 3s))
    tab.click("Yes, start the run")
    expect tab.has_text(css("dialog"), "This run's lots have changed since you looked.")
    expect master.send(Server.board.one_run(1)).status is :queued
    tab.click("Record the start")
    expect tab.is_visible("{change} Lot 2 left on Mar 5, 2027, as 1 bundle of Pine. {ending}")
    tab.click("Yes, start the run")
    expect dates_seen_by(master)[0] == "1: 03-03 03-31"
  })
}

test "the loading list shows the day on which each lot joined, by the kiln's today" with test_tabs {
  play(() => {
    People { master, ann, bo } = two_lots_in_run_1()

    // It's still March 4 in Hawaii.
    master.send(Server.time_zone.set("", "Pacific/Honolulu"))
    _ = ann.send(adding(1, pine, 1, "06-01"))
    master.send(Server.time_zone.set("", "UTC"))
    _ = bo.send(adding(1, pine, 1, "06-01"))

    // Staying in its run isn't joining it.
    ann.send(Server.lots.move_to(1, 1))
    days: List<Text> = ["Joined Mar 1", "Joined Mar 4", "Joined Mar 4", "Joined Mar 5"]
    expect ann.open_tab("/runs/1").texts(css(".joined")) == days
    tab = master.open_tab("/")
    tab.click("Start run 1")
    expect tab.texts(css(".joined")) == days
  })
}
