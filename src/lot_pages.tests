// The list of lots, and each lot's own screen. The answers are worked out by hand from `busy_kiln`.
import test_tabs { css }
import server/scenarios { becomes_true, wait }
import ./helpers { adding, busy_kiln, oak, on }
import ./main { play }
import ./recording

with scenarios, test_tabs

test "a buyer lists their own lots, and the kiln master everyone's" {
  play(() => {
    people = busy_kiln()
    everyones = people.master.open_tab("/lots")
    expect everyones.texts(css(".row-link")) == ["Lot 1", "Lot 2", "Lot 3", "Lot 5", "Lot 4"]

    people.master.send(Server.recording.finish(1, on("02-28")))
    tab = people.ann.open_tab("/lots")
    expect tab.texts(css("tbody td")) == [
      "Lot 3 · Shelves", "Pine", "4", "Run 2 Queued", "Mar 15, 2027", "Apr 10, 2027",
      "26 days to spare",
    ]
    tab.click("Dried")
    expect tab.texts(css("tbody td")) == [
      "Lot 1 · Table", "Pine", "5", "Run 1 Finished", "Feb 28, 2027", "Mar 12, 2027",
      "12 days to spare",
    ]
  })
}

test "a buyer sees how far their lot has been pushed back, and changes its date" {
  play(() => {
    people = busy_kiln()
    _ = people.bo.send(adding(2, oak, 1, "12-01"))

    // Ann's pine was alone in run 2 when it joined, and was due on March 17.
    tab = people.ann.open_tab("/lots/3")
    expect tab.texts(css(".stats dd")) == [
      "4 bundles",
      "Pine",
      "Run 2",
      "Queued",
      "Apr 7",
      "21 days later than when it joined",
      "Apr 10",
      "3 days to spare",
    ]

    tab.click("Change date or job")
    tab.type("Needed by", "2027-04-06")
    tab.click("Save")
    expect tab.is_visible("Run 2 won't be ready until Apr 7, 2027.")
    tab.type("Needed by", "2027-04-07")
    tab.type("Job", "Bookcase")
    tab.click("Save")
    expect tab.is_visible("Just in time") and tab.is_visible("Yours · Bookcase")
  })
}

test "a buyer withdraws a lot" {
  play(() => {
    tab = busy_kiln().ann.open_tab("/lots/3")
    tab.click("Withdraw")
    tab.click("Withdraw it")
    expect tab.address() == "/lots" and tab.texts(css(".row-link")) == ["Lot 1"]
  })
}

test "the kiln master takes a lot out, and its buyer picks another run" {
  play(() => {
    people = busy_kiln()
    (office, tab) = (people.master.open_tab("/lots/4"), people.bo.open_tab("/lots/4"))
    expect tab.texts(css(".offer strong")) == ["Run 3 can't take it", "Run 4, ready Apr 19"]
    office.click("Take out of its run")
    office.type("Reason", "It never arrived.")
    office.click("Take it out")
    expect becomes_true(5s, () => tab.has_text(css("main"), "It never arrived."))
    wait(1s)
    tab.click("Move to run 4")
    expect tab.texts(css(".stats dd"))[2..5] == ["Run 4", "Queued", "Apr 19"]
  })
}

test "there are no buttons on a lot that's drying, or on another buyer's" {
  play(() => {
    tab = busy_kiln().ann.open_tab("/lots/1")
    expect tab.has_text(css(".alert"), "It's in the kiln") and tab.count(css("main button")) == 0
    tab.visit("/lots/4")
    expect tab.is_visible("Another buyer's") and tab.count(css("main button")) == 0
  })
}
