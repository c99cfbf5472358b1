// The kiln master's work, through the page.
import test_tabs { css }
import server/scenarios { wait }
import ./board
import ./helpers { adding, busy_kiln, on, pine, runs_seen_by, set_up_kiln }
import ./main { play }
import ./recording

with scenarios, test_tabs

test "the kiln master queues two runs, and removes the first" {
  play(() => {
    master = set_up_kiln(runs: 0)
    tab = master.open_tab("/")
    tab.click("Queue a run")
    tab.type("Room for (bundles)", "12")
    tab.click("Add to the queue")
    tab.click("Queue a run")
    tab.type("Earliest start", "2027-03-20")
    tab.click("Add to the queue")
    expect runs_seen_by(master) == ["1: 0/12 03-01 03-01", "2: 0/12 03-20 03-20"]
    expect not tab.is_visible("Start run 1")

    tab.click("More for run 1")
    tab.click("Remove it")
    tab.click("Remove")
    expect tab.texts(css(".run h2")) == ["Run 2"]
  })
}

const early_finish = "It isn't due until Mar 10. Are the boards dry?"

test "the kiln master finishes one run and starts the next" {
  play(() => {
    tab = busy_kiln().master.open_tab("/")
    expect not tab.is_visible("Start run 2")
    tab.click("Finish run 1")
    expect tab.is_visible(early_finish)
    tab.type("Finished on", "2027-02-27")
    tab.click("Record the finish")
    tab.click("Start run 2")
    expect tab.texts(css("dialog li > *"))
      == ["4 × Pine Joined Mar 1", "Lot 3 · ann", "2 × Ash Joined Mar 1", "Lot 4 · bo"]
    tab.type("Started on", "2027-02-26")
    tab.click("Record the start")
    expect tab.is_visible("Run 1 was in the kiln until Feb 27, 2027.")
    tab.type("Started on", "2027-02-28")
    tab.click("Record the start")
    tab.click("Yes, start the run")
    expect tab.texts(css(".when"))[..2]
      == ["Started Feb 28, ready Mar 14 · 14 days", "Starts Mar 14, ready Mar 21 · 7 days"]
  })
}

test "an early finish is questioned even if it's recorded after the run was due" {
  play(() => {
    master = busy_kiln().master
    wait(24h * 10)
    tab = master.open_tab("/")
    tab.click("Finish run 1")
    tab.type("Finished on", "2027-02-11")
    expect tab.is_visible(early_finish)
  })
}

test "a finish is questioned just when the day in its form is before the due date" {
  set_time_limit(120s)
  play(() => {
    master = busy_kiln().master
    wait(24h * each(8, 9, 10))
    tab = master.open_tab("/")
    tab.click("Finish run 1")
    expect tab.is_visible(early_finish) == (tab.value("Finished on") < "2027-03-10")
    for day in ["2027-03-09", "2027-03-10", "2027-02-10", "2027-03-11"] {
      tab.type("Finished on", day)
      expect tab.is_visible(early_finish) == (day < "2027-03-10")
    }
  })
}

test "a lot that joins while the kiln master is checking the load makes them look again" {
  play(() => {
    people = busy_kiln()
    people.master.send(Server.recording.finish(1, on("03-01")))
    tab = people.master.open_tab("/")
    tab.click("Start run 2")
    _ = people.ann.send(adding(2, pine, 1, "12-01"))
    wait(3s)
    tab.click("Record the start")
    expect tab.has_text(css("dialog"), "changed") and tab.is_visible("Lot 6 · ann")
    expect people.ann.send(Server.board.one_run(2)).status is :queued
    tab.click("Record the start")
    tab.click("Yes, start the run")
    expect tab.is_visible("Finish run 2")
  })
}

test "the kiln master is warned before making a lot late, and can go ahead" {
  play(() => {
    tab = busy_kiln().master.open_tab("/")
    tab.click("More for run 1")
    tab.click("Revise its dates")
    tab.type("Due out on", "2027-03-13")
    tab.click("Save")
    expect tab.is_visible("Lot 1 would be 1 day late.")
    tab.click("Save anyway")
    expect tab.texts(css(".stats .danger")) == ["1 late"]

    tab.click("More for run 3")
    tab.click("Change its room or start")
    tab.type("Earliest start", "2027-04-10")
    tab.click("Save")
    expect tab.is_visible("Lot 5 would be 3 days late.")
    tab.type("Earliest start", "2027-04-07")
    tab.click("Save")
    expect tab.texts(css("#run-3 .when")) == ["Starts Apr 7, ready Apr 14 · 7 days"]
  })
}

test "the kiln master moves a run down the queue" {
  play(() => {
    tab = busy_kiln().master.open_tab("/")
    tab.click("Reorder")
    tab.press_in(css("dialog li:first-child button"), "enter")
    for key in ["down", "down", "enter"] { tab.press(key) }
    tab.click("Save")
    expect tab.is_visible("Lot 3 would be 9 days late.")
    tab.click("Save anyway")
    expect tab.texts(css(".run h2")) == ["Run 1", "Run 3", "Run 4", "Run 2"]
  })
}

test "the kiln master gives a kind more days" {
  play(() => {
    tab = busy_kiln().master.open_tab("/kinds")
    tab.click("Edit Ash")
    tab.type("Days in the kiln", "30")
    tab.click("Save")
    expect tab.is_visible("Lot 5 would be 2 days late.")
    tab.click("Save anyway")
    tab.click("Schedule")
    expect tab.texts(css("#run-2 .when")) == ["Starts Mar 10, ready Apr 9 · 30 days"]
  })
}

test "a buyer's schedule has none of those buttons" {
  play(() => {
    expect busy_kiln().ann.open_tab("/").count(css("main button")) == 0
  })
}
