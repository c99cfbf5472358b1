// The list of lots, and each lot's own screen. The answers are worked out by hand from the kilns
// in helpers.tests.
import test_tabs { BrowserTab, css }
import server/scenarios { TestClient, becomes_true, wait }
import ./helpers {
  adding, busy_kiln, changing, changing_kind, details_of, joined, larch, oak, on, pine,
  runs_seen_by, starting, weekday_kiln,
}
import ./lots
import ./main { play }
import ./recording

with scenarios, test_tabs

test "a buyer lists their own lots, and the kiln master everyone's" {
  play(() => {
    people = busy_kiln()
    everyones = people.master.open_tab("/lots")
    expect everyones.texts(css(".row-link")) == ["Lot 1", "Lot 2", "Lot 3", "Lot 5", "Lot 4"]

    people.master.send(Server.recording.finish(1, on("02-28")))
    tab = people.ann.open_tab("/lots")
    expect tab.texts(css("tbody td")) == [
      "Lot 3 · Shelves", "Pine", "4", "Run 2 Queued", "Mar 15, 2027", "Apr 10, 2027",
      "26 days to spare",
    ]
    tab.click("Dried")
    expect tab.texts(css("tbody td")) == [
      "Lot 1 · Table", "Pine", "5", "Run 1 Finished", "Feb 28, 2027", "Mar 12, 2027",
      "12 days to spare",
    ]
  })
}

test "a buyer sees how far their lot has been pushed back, and changes its date" {
  play(() => {
    people = busy_kiln()
    _ = people.bo.send(adding(2, oak, 1, "12-01"))

    // Ann's pine was alone in run 2 when it joined, and was due on March 17.
    tab = people.ann.open_tab("/lots/3")
    expect tab.texts(css(".stats dd")) == [
      "4 bundles",
      "Pine",
      "Run 2",
      "Queued",
      "Joined Mar 1",
      "Apr 7",
      "21 days later than when it joined",
      "Apr 10",
      "3 days to spare",
    ]

    tab.click("Change this lot")
    tab.type("Needed by", "2027-04-06")
    tab.click("Save")
    expect tab.is_visible("Run 2 won't be ready until Apr 7, 2027.")
    tab.type("Needed by", "2027-04-07")
    tab.type("Job", "Bookcase")
    tab.click("Save")
    expect tab.is_visible("Just in time") and tab.is_visible("Yours · Bookcase")
  })
}

test "a buyer withdraws a lot" {
  play(() => {
    tab = busy_kiln().ann.open_tab("/lots/3")
    tab.click("Withdraw")
    tab.click("Withdraw it")
    expect tab.address() == "/lots" and tab.texts(css(".row-link")) == ["Lot 1"]
  })
}

test "the kiln master takes a lot out, and its buyer picks another run" {
  play(() => {
    people = busy_kiln()
    (office, tab) = (people.master.open_tab("/lots/4"), people.bo.open_tab("/lots/4"))
    expect tab.texts(css(".offer strong")) == ["Run 3 can't take it", "Run 4, ready Apr 19"]
    office.click("Take out of its run")
    office.type("Reason", "It never arrived.")
    office.click("Take it out")
    expect becomes_true(5s, () => tab.has_text(css("main"), "It never arrived."))
    wait(1s)
    tab.click("Move to run 4")
    expect tab.texts(css(".stats dd"))[2..6] == ["Run 4", "Queued", "Joined Mar 1", "Apr 19"]
  })
}

test "there are no buttons on a lot that's drying, or on another buyer's" {
  play(() => {
    tab = busy_kiln().ann.open_tab("/lots/1")
    expect tab.has_text(css(".alert"), "It's in the kiln") and tab.count(css("main button")) == 0
    tab.visit("/lots/4")
    expect tab.is_visible("Another buyer's") and tab.count(css("main button")) == 0
  })
}

// ## Correcting a lot

fn open_form(buyer: TestClient, number: Int) -> BrowserTab {
  tab = buyer.open_tab("/lots/{number}")
  tab.click("Change this lot")
  tab
}

const fields: List<Text> = ["Kind of board", "Bundles", "Needed by", "Job"]

fn typed(tab: BrowserTab) -> List<Text> { fields.map(field => tab.value(field)) }

fn save(tab: BrowserTab, values: [Text]) {
  for i, field in fields { tab.type(field, values[i]) }
  tab.click("Save")
}

test "a lot's form opens as the lot stands, and cuts it down" {
  play(() => {
    (_, ann, bo) = (weekday_kiln([]), joined("ann"), joined("bo"))
    _ = ann.send(adding(1, pine, 6, "12-01", job: "Table"))
    _ = bo.send(adding(1, pine, 2, "12-01"))
    (tab, others) = (open_form(ann, 1), bo.open_tab("/"))
    expect typed(tab) == ["{pine}", "6", "2027-12-01", "Table"]
    tab.type("Bundles", "4")
    tab.click("Save")
    expect tab.texts(css(".stats dd"))[..3] == ["4 bundles", "Pine", "Run 1"]
    expect tab.is_visible("Lot 1") and tab.is_visible("Yours · Table")
    expect becomes_true(5s, () => others.is_visible("6 of 10 bundles"))
    tab.click("Change this lot")
    expect tab.value("Bundles") == "4"
  })
}

test "all four change in one save" {
  play(() => {
    tab = open_form(weekday_kiln([(1, pine), (2, pine)]), 1)
    save(tab, ["{larch}", "3", "2027-11-01", "Gates"])
    expect tab.is_visible("Yours · Gates")
    expect tab.texts(css(".stats dd")) == [
      "3 bundles",
      "Larch",
      "Run 1",
      "Queued",
      "Joined Mar 1",
      "Mar 15",
      "7 days later than when it joined",
      "Nov 1",
      "231 days to spare",
    ]
    tab.click("Schedule")
    expect tab.texts(css("#run-1 figcaption")) == ["3 of 10 bundles"]
    expect tab.texts(css(".when"))[..2]
      == ["Starts Mar 1, ready Mar 15 · 12 days", "Starts Mar 17, ready Mar 24 · 7 days"]
  })
}

test "a closed kind is only on the form of a lot that has it" {
  play(() => {
    (master, ann) = (weekday_kiln([]), joined("ann"))
    _ = ann.send(adding(1, larch, 3, "12-01"))
    _ = ann.send(adding(1, pine, 1, "12-01"))
    _ = master.send(changing_kind(larch, is_offered: false))
    tab = open_form(ann, 1)
    expect tab.value("Kind of board") == "{larch}"
    tab.type("Kind of board", "{oak}")
    save(tab, ["{larch}", "2", "2027-12-01", ""])
    expect tab.texts(css(".stats dd"))[..2] == ["2 bundles", "Larch"]
    expect open_form(ann, 2).texts(css("option"))
      == ["Ash (14 days)", "Oak (28 days)", "Pine (7 days)"]
  })
}

test "a lot that was taken out is corrected on its page, and then fits" {
  play(() => {
    (master, ann) = (weekday_kiln([]), joined("ann"))
    _ = ann.send(adding(1, pine, 8, "12-01"))
    master.send(Server.lots.take_out(1, 1, "Too many"))
    _ = master.send(adding(1, pine, 5, "12-01"))
    tab = open_form(ann, 1)
    expect tab.texts(css(".offer strong"))[0] == "Run 1 can't take it"
    save(tab, ["{pine}", "5", "2027-12-01", ""])
    expect tab.is_visible("The kiln master took this lot out of its run. Too many")
    tab.click("Move to run 1")
    expect runs_seen_by(ann)[0] == "1: 10/10 03-01 03-08"
  })
}

test "a change that can't be made says why, and the form keeps what was typed" {
  play(() => {
    (master, ann) = (weekday_kiln([]), joined("ann"))
    _ = ann.send(adding(1, pine, 6, "12-01", job: "Table"))
    _ = master.send(adding(1, pine, 2, "03-15"))
    (tab, was) = (open_form(ann, 1), details_of(ann, 1))
    for (kind, bundles, reason) in [
      (pine, 0, "Enter from 1 to 500 bundles."),
      (pine, 501, "Enter from 1 to 500 bundles."),
      (pine, 9, "Run 1 only has room for 8 bundles of this lot."),
      (
        oak,
        5,
        "Run 1 can't take a slower kind. Lot 2 in run 1 is needed by Mar 15, 2027, and wouldn't be ready until Mar 29, 2027.",
      ),
    ] {
      values: List<Text> = ["{kind}", "{bundles}", "2027-11-01", "Gates"]
      save(tab, values)
      expect tab.is_visible(reason) and typed(tab) == values
    }

    // These two happen while the form is open.
    tab.type("Kind of board", "{larch}")
    _ = master.send(changing_kind(larch, is_offered: false))
    wait(3s)
    tab.click("Save")
    expect tab.is_visible("The kiln master no longer takes Larch.")
    master.send(starting(master, 1))
    wait(3s)
    save(tab, ["{pine}", "5", "2027-11-01", "Gates"])
    expect tab.has_text(css("dialog"), "Run 1 has already started")
    expect typed(tab) == ["{pine}", "5", "2027-11-01", "Gates"] and details_of(ann, 1) == was
  })
}

test "a form that was left open doesn't undo a correction from another screen" {
  play(() => {
    owner = weekday_kiln([(1, pine)])
    tab = open_form(owner, 1)
    tab.type("Job", "Gates")
    _ = owner.send(changing(owner, 1, kind: larch, bundles: 3))
    wait(3s)
    expect typed(tab) == ["{larch}", "3", "2027-12-01", "Gates"]

    // The first press only points out what has changed.
    for _ in 0..2 { tab.click("Save") }
    expect tab.texts(css(".stats dd"))[..2] == ["3 bundles", "Larch"]
    expect tab.is_visible("Yours · Gates")
  })
}
