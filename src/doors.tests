// A start may be recorded days after the doors were shut, and lots can join in between.
import calls { ExportCall, Seen }
import test_tabs { BrowserTab, css }
import time { Date }
import server/scenarios { TestClient, checkpoint, wait }
import ../share/codes
import ./board
import ./helpers {
  People, adding, advice, changing, joined, loading_list, mail_to, oak, on, pine, revising,
  runs_seen_by, set_up_kiln,
}
import ./lots
import ./main { play }
import ./recording
import ./time_zone

with scenarios

// Ann's lot 1 joined run 1 on March 1, and Bo's lot 2 on March 4. It's now March 5.
fn two_lots_in_run_1() -> People {
  (master, ann, bo) = (set_up_kiln(runs: 2), joined("ann"), joined("bo"))
  _ = ann.send(adding(1, pine, 4, "06-01"))
  wait(24h * 3)
  _ = bo.send(adding(1, oak, 2, "06-01"))
  wait(24h)
  People { master, ann, bo }
}

fn starting_on(master: TestClient, day: Str, confirmed_question: Str = "") -> ExportCall<()> {
  Server.recording.start(Seen.of(loading_list(master, 1)), confirmed_question, on(day))
}

const about_lot_2 = "Lot 2 joined on Mar 4, 2027. Is it really in the kiln?"

const about_lots_1_and_2 =
  "Lot 1 joined on Mar 1, 2027. Lot 2 joined on Mar 4, 2027. Are they really in the kiln?"

const about_lots_2_and_3 =
  "Lot 2 joined on Mar 4, 2027. Lot 3 joined on Mar 5, 2027. Are they really in the kiln?"

const about_lot_1_changing: Text = "Lot 1 had its kind or bundles changed on Mar 5, 2027. {advice}"

test "a lot that joined after the start date isn't taken to be in the kiln" {
  play(() => {
    master = two_lots_in_run_1().master
    expect master.send(starting_on(master, "03-03")) fails e
      and e.message == about_lot_2
      and e.code == codes.joined_late
    expect master.send(Server.board.one_run(1)).status is :queued
  })
}

test "the question names just the lots that joined on or after the start date" {
  play(() => {
    master = two_lots_in_run_1().master
    expect master.send(starting_on(master, "03-01")) fails e and e.message == about_lots_1_and_2
    expect master.send(starting_on(master, "03-04")) fails e and e.message == about_lot_2
    expect master.send(starting_on(master, "03-06")) fails e
      and e.message == "That day hasn't come yet."
    master.send(starting_on(master, "03-05"))
    expect runs_seen_by(master)[0] == "1: 6/10 03-05 04-02"
  })
}

test "nothing is asked about a start that's refused for another reason" {
  play(() => {
    master = two_lots_in_run_1().master
    seen = Seen.of(loading_list(master, 1))
    long_ago = Date { year: 2026, month: 3, day: 1 }
    expect master.send(Server.recording.start(seen, "", long_ago)) fails e
      and e.message == "That's over a year ago."
    master.send(Server.lots.take_out(1, 1, "It never arrived."))
    expect master.send(Server.recording.start(seen, "", on("03-03"))) fails e
      and e.message.starts_with("This run's lots have changed")
  })
}

test "moving counts as joining, and a new kind, count, job or date doesn't" {
  play(() => {
    (master, ann, bo) = (set_up_kiln(runs: 2), joined("ann"), joined("bo"))
    _ = ann.send(adding(1, pine, 4, "06-01"))
    _ = ann.send(adding(2, pine, 1, "06-01"))
    wait(24h * 3)
    _ = bo.send(adding(1, oak, 2, "06-01"))
    _ = ann.send(changing(ann, 1, kind: oak, bundles: 5, needed_by: "06-02", job: "Bed"))
    wait(24h)
    ann.send(Server.lots.move_to(2, 1))
    joinings =
      "Lot 2 joined on Mar 5, 2027. Lot 3 joined on Mar 4, 2027. Are they really in the kiln?"
    change = "Lot 1 had its kind or bundles changed on Mar 4, 2027."
    expect master.send(starting_on(master, "03-03")) fails e
      and e.message == "{joinings} {change} {advice}"
  })
}

test "a confirmation covers only the lots that it named" {
  play(() => {
    People { master, ann, .. } = two_lots_in_run_1()
    expect master.send(starting_on(master, "03-01", about_lot_2)) fails e
      and e.message == about_lots_1_and_2

    confirming = starting_on(master, "03-03", about_lot_2)
    _ = ann.send(adding(1, pine, 1, "06-01"))
    expect master.send(confirming) fails e and e.message.starts_with("This run's lots have changed")
    expect master.send(starting_on(master, "03-03", about_lot_2)) fails e
      and e.message == about_lots_2_and_3
  })
}

test "a lot that leaves and comes back makes the kiln master look again" {
  play(() => {
    People { master, bo, .. } = two_lots_in_run_1()
    confirming = starting_on(master, "03-03", about_lot_2)
    if each(false, true) {
      master.send(Server.lots.take_out(2, 1, "It missed the doors."))
    } else {
      bo.send(Server.lots.move_to(2, 2))
    }

    bo.send(Server.lots.move_to(2, 1))
    expect master.send(confirming) fails e and e.message.starts_with("This run's lots have changed")
  })
}

// Lot 2 is oak, so neither correction changes the run's days.
test "a lot whose kind or bundles are corrected makes the kiln master look again" {
  play(() => {
    People { master, ann, .. } = two_lots_in_run_1()
    shutting = starting_on(master, "03-05")
    (kind, bundles) = each((oak, 4), (pine, 3), (pine, 5))
    _ = ann.send(changing(ann, 1, kind, bundles))
    expect master.send(shutting) fails e and e.message.starts_with("This run's lots have changed")

    // A date and a job aren't on the loading list.
    looked_again = starting_on(master, "03-05", about_lot_1_changing)
    _ = ann.send(changing(ann, 1, needed_by: "06-02", job: "Bed"))
    master.send(looked_again)
  })
}

test "revising a start asks nothing" {
  play(() => {
    master = two_lots_in_run_1().master
    master.send(starting_on(master, "03-05"))
    _ = master.send(revising(1, ("03-05", "04-02"), started_on: "03-01"))
    expect runs_seen_by(master)[0] == "1: 6/10 03-01 04-02"
  })
}

// ## The page

fn record_march_3(tab: BrowserTab) {
  tab.click("Start run 1")
  tab.type("Started on", "2027-03-03")
  tab.click("Record the start")
}

fn is_asking(tab: BrowserTab, question: Str) -> Bool {
  tab.is_visible("{question} Go back and take out any lot that missed the doors.")
}

test "the kiln master confirms a lot, and the run starts with it" with test_tabs {
  play(() => {
    master = two_lots_in_run_1().master
    tab = master.open_tab("/")
    record_march_3(tab)
    expect is_asking(tab, about_lot_2) and tab.is_focused("Go back")
    expect master.send(Server.board.one_run(1)).status is :queued
    tab.click("Yes, start the run")
    expect tab.is_visible("Finish run 1") and not tab.is_visible("Record the start")
    expect runs_seen_by(master)[0] == "1: 6/10 03-03 03-31"
  })
}

test "the kiln master goes back and takes a lot out, and it's never called dry" with test_tabs {
  play(() => {
    master = two_lots_in_run_1().master
    (tab, since) = (master.open_tab("/"), checkpoint())
    record_march_3(tab)
    tab.click("Go back")
    expect tab.value("Started on") == "2027-03-03"
    tab.click("Cancel")
    tab.click(css("#run-1 li:last-child a"))
    tab.click("Take out of its run")
    tab.type("Reason", "It missed the doors.")
    tab.click("Take it out")
    tab.click("Schedule")
    record_march_3(tab)
    expect runs_seen_by(master)[0] == "1: 4/10 03-03 03-10"

    tab.close()  // or it would keep asking for changes through all those days
    wait(24h * 5)
    master.send(Server.recording.finish(1, on("03-10")))
    expect mail_to("ann", since) == ["Lot 1 is dry"]
    expect mail_to("bo", since) == ["Lot 2 was taken out of its run"]
  })
}

test "a lot that joins while the question is on the screen isn't confirmed by it" with test_tabs {
  play(() => {
    People { master, ann, .. } = two_lots_in_run_1()
    tab = master.open_tab("/")
    record_march_3(tab)
    _ = ann.send(adding(1, pine, 1, "06-01"))
    wait(3s)
    tab.click("Yes, start the run")
    expect tab.has_text(css("dialog"), "This run's lots have changed since you looked.")
    expect master.send(Server.board.one_run(1)).status is :queued
    tab.click("Record the start")
    expect is_asking(tab, about_lots_2_and_3)
  })
}

test "a start form shows a lot that's corrected while it's open, and stops once" with test_tabs {
  play(() => {
    People { master, ann, .. } = two_lots_in_run_1()
    tab = master.open_tab("/")
    tab.click("Start run 1")
    _ = ann.send(changing(ann, 1, bundles: 7))
    wait(3s)
    tab.click("Record the start")
    expect tab.has_text(css("dialog"), "changed") and tab.has_text(css("dialog"), "7 × Pine")
    expect master.send(Server.board.one_run(1)).status is :queued
    tab.click("Record the start")
    expect is_asking(tab, about_lot_1_changing)
    tab.click("Yes, start the run")
    expect tab.is_visible("Finish run 1")
  })
}

test "the loading list shows the day on which each lot joined, by the kiln's today" with test_tabs {
  play(() => {
    People { master, ann, bo } = two_lots_in_run_1()

    // It's still March 4 in Hawaii.
    master.send(Server.time_zone.set("", "Pacific/Honolulu"))
    _ = ann.send(adding(1, pine, 1, "06-01"))
    master.send(Server.time_zone.set("", "UTC"))
    _ = bo.send(adding(1, pine, 1, "06-01"))

    // Staying in its run isn't joining it.
    ann.send(Server.lots.move_to(1, 1))
    days: List<Text> = ["Joined Mar 1", "Joined Mar 4", "Joined Mar 4", "Joined Mar 5"]
    expect ann.open_tab("/runs/1").texts(css(".joined")) == days
    tab = master.open_tab("/")
    tab.click("Start run 1")
    expect tab.texts(css(".joined")) == days
  })
}
