// The calendar's screen, and what the other screens say about it.
import test_tabs { BrowserTab, css }
import server/scenarios { anonymous, checkpoint, wait }
import ./calendar
import ./helpers {
  adding, changing, closing, dates_seen_by, describe_lot, joined, larch, mail_to, oak, on, pine,
  starting, weekday_kiln,
}
import ./main { play }
import ./offers
import ./planning

with scenarios, test_tabs

fn cells(tab: BrowserTab) -> List<Text> { tab.texts(css("tbody td")).filter(it => it != "") }

fn type_closure(tab: BrowserTab, name: Str, kind: Str, first_day: Str, last_day: Str) {
  tab.type("Name", name)
  tab.type("Kind", kind)
  tab.type("First day", "2027-{first_day}")
  tab.type("Last day", "2027-{last_day}")
}

test "a buyer reads the calendar but can't change it, and a visitor has to sign in" {
  play(() => {
    master = weekday_kiln([])
    _ = master.send(closing(:shutdown, "08-02", "08-06", name: "Service"))
    _ = master.send(closing(:holiday, "03-26", "03-29", name: "Easter"))
    tab = joined("ann").open_tab("/")
    tab.click("Calendar")
    expect tab.texts(css(".stats dd"))[..3]
      == ["5 days a week", "Mon, Tue, Wed, Thu, Fri", "2 days"]
    expect cells(tab) == [
      "Easter", "Holiday", "Mar 26, 2027", "Mar 29, 2027", "Service", "Shutdown", "Aug 2, 2027",
      "Aug 6, 2027",
    ]
    expect not ["Add a closure", "Change weekdays or changeover", "Remove Easter"].any(
      it => tab.is_visible(it)
    )

    visitor = anonymous().open_tab("/calendar")
    expect visitor.is_visible("Password") and not visitor.screen().contains("Easter")
  })
}

test "the kiln master sets the weekdays and the changeover, after a warning" {
  play(() => {
    master = weekday_kiln([(3, pine)], is_untouched: true)
    _ = master.send(adding(1, larch, 1, "03-14"))
    tab = master.open_tab("/calendar")
    expect tab.texts(css(".stats dd"))[..3]
      == ["7 days a week", "Mon, Tue, Wed, Thu, Fri, Sat, Sun", "0 days"]
    expect tab.is_visible("No closures are coming up.")
    tab.click("Change weekdays or changeover")
    for day in ["Saturday", "Sunday"] { tab.click(day) }
    tab.type("Changeover (days)", "2")
    tab.click("Save")
    expect tab.is_visible("Lot 2 would be 1 day late.")
    tab.click("Save anyway")
    expect tab.texts(css(".stats dd"))[..3]
      == ["5 days a week", "Mon, Tue, Wed, Thu, Fri", "2 days"]
    expect dates_seen_by(master) == ["1: 03-01 03-15", "2: 03-17 03-17", "3: 03-17 03-24"]
  })
}

test "the forms say what's wrong with a routine or a closure" {
  play(() => {
    master = weekday_kiln([])
    saved = master.send(Server.calendar.current())
    tab = master.open_tab("/calendar")
    tab.click("Change weekdays or changeover")
    for changeover in ["15", "-1"] {
      tab.type("Changeover (days)", changeover)
      tab.click("Save")
      expect tab.is_visible("Enter from 0 to 14 days.")
    }

    tab.type("Changeover (days)", "2")
    for day in ["Monday", "Tuesday", "Wednesday", "Thursday", "Friday"] { tab.click(day) }
    tab.click("Save")
    expect tab.is_visible("Choose at least one working day.")
    tab.click("Cancel")

    tab.click("Add a closure")
    for (name, first_day, last_day, message) in [
      (" ", "03-08", "03-12", "Enter a name of up to 60 characters."),
      ("Fair", "03-10", "03-09", "That's before its first day."),
      ("Fair", "02-25", "02-28", "That day has already passed."),
    ] {
      type_closure(tab, name, "holiday", first_day, last_day)
      tab.click("Save")
      expect tab.is_visible(message)
    }

    expect master.send(Server.calendar.current()) == saved
  })
}

test "a closure that makes a lot late is saved once that's accepted, and removing it asks nothing" {
  play(() => {
    (master, ann) = (weekday_kiln([]), joined("ann"))
    _ = ann.send(adding(1, pine, 1, "03-10"))
    (tab, since) = (master.open_tab("/calendar"), checkpoint())
    tab.click("Add a closure")
    type_closure(tab, "Fair", "shutdown", "03-08", "03-12")
    tab.click("Save")
    expect tab.is_visible("Lot 1 would be 12 days late.")
    tab.type("Kind", "holiday")
    tab.click("Save")
    expect tab.is_visible("Lot 1 would be 5 days late.")
    expect ann.send(Server.calendar.current()).closures.is_empty()

    tab.click("Save anyway")
    expect cells(tab) == ["Fair", "Holiday", "Mar 8, 2027", "Mar 12, 2027"]
    tab.click("Remove Fair")
    expect tab.is_visible("No closures are coming up.")
    expect dates_seen_by(ann)[0] == "1: 03-01 03-08"
    expect mail_to("ann", since) == ["Lot 1 will miss its date"]
  })
}

// ## Cards and start forms

test "a card and a start form give a run's drying days, without its wait for a working day" {
  play(() => {
    tab = weekday_kiln([(1, larch), (3, pine)]).open_tab("/")
    expect tab.texts(css(".when")) == [
      "Starts Mar 1, ready Mar 15 · 12 days",
      "Can start Mar 17",
      "Starts Mar 17, ready Mar 24 · 7 days",
    ]
    expect tab.texts(css("#run-1 .margin")) == ["261 days to spare"]
    tab.click("Start run 1")
    expect tab.has_text(css("dialog"), "It will take 12 days.")
    tab.click("Record the start")
    tab.click("Yes, start the run")
    expect tab.texts(css("#run-1 .when")) == ["Started Mar 1, due Mar 13, ready Mar 15 · 12 days"]
    expect tab.texts(css(".bar.drying")) == ["12 days"]
  })
}

const would_meet = "It would meet the shutdown “Service”."

test "a start form says that the run would meet a shutdown, and the kiln master thinks again" {
  play(() => {
    master = weekday_kiln([(1, oak), (2, pine)])
    _ = master.send(closing(:shutdown, "03-22", "03-26", name: "Service"))
    tab = master.open_tab("/")
    expect tab.count(css(".run .shutdown")) == 0
    tab.click("Start run 1")
    expect tab.is_visible(would_meet)

    // From February 20 it would be dry on a Saturday, and still be waiting on the 22nd.
    for (day, meets) in [("02-19", false), ("02-20", true), ("03-01", true)] {
      tab.type("Started on", "2027-{day}")
      expect tab.is_visible(would_meet) == meets
    }

    tab.click("Cancel")
    master.send(Server.planning.reorder([1, 2, 3], [2, 1, 3], ""))
    wait(3s)
    tab.click("Start run 2")
    expect tab.is_visible("Record the start") and not tab.is_visible(would_meet)
  })
}

test "a start form counts a shutdown that has ended since the typed start, and no holiday" {
  play(() => {
    master = weekday_kiln([(1, pine)])
    _ = master.send(closing(:shutdown, "03-02", "03-03", name: "Service"))
    _ = master.send(closing(:holiday, "03-05", "03-12"))
    wait(24h * 3)
    tab = master.open_tab("/")
    tab.click("Start run 1")

    // From February 15 it would be overdue, and so still in the kiln today.
    for (day, meets) in [("03-04", false), ("02-15", true), ("03-03", true)] {
      tab.type("Started on", "2027-{day}")
      expect tab.is_visible(would_meet) == meets
    }

    tab.click("Record the start")
    expect tab.is_visible("Finish run 1") and tab.count(css(".run .shutdown")) == 0
  })
}

test "a drying run's card says that it meets a shutdown, until that's over" {
  play(() => {
    master = weekday_kiln([(1, pine), (2, pine)])
    master.send(starting(master, 1, "02-27"))
    _ = master.send(closing(:shutdown, "03-03", "03-04", name: "Service"))
    _ = master.send(closing(:holiday, "03-05", "03-05"))
    _ = master.send(closing(:shutdown, "03-25", "03-25", name: "Sweep"))
    wait(24h * 3)
    tab = master.open_tab("/")
    expect tab.texts(css(".run .shutdown")) == ["It meets the shutdown “Service”."]
    expect tab.texts(css("#run-1 .when")) == ["Started Feb 27, due Mar 6, ready Mar 8 · 7 days"]
    wait(24h)
    tab.reload()
    expect tab.count(css(".run .shutdown")) == 0
  })
}

test "a finish on a due date that isn't worked asks nothing, and an overdue run waits for Monday" {
  play(() => {
    master = weekday_kiln([(1, pine), (2, pine)])
    master.send(starting(master, 1, "02-27"))
    is_overdue = each(false, true)
    wait(24h * if is_overdue { 12 } else { 5 })
    tab = master.open_tab("/")
    if is_overdue {
      expect tab.texts(css(".when"))[..2] == [
        "Started Feb 27, was due out Mar 6, ready Mar 15",
        "Starts Mar 17, ready Mar 24 · 7 days",
      ]
    } else {
      tab.click("Finish run 1")
      expect not tab.has_text(css("dialog"), "Are the boards dry?")
      tab.click("Record the finish")
      expect tab.texts(css(".when"))[0] == "Starts Mar 8, ready Mar 15 · 7 days"
    }
  })
}

// ## Offers

const would_wait = "The run would wait until after the shutdown “Service”."

test "an offer says so if the lot would put that run back until after a shutdown" {
  play(() => {
    (master, ann, bo) = (weekday_kiln([]), joined("ann"), joined("bo"))
    _ = master.send(closing(:shutdown, "03-15", "03-19", name: "Service"))
    _ = ann.send(adding(1, pine, 1, "04-04"))
    tab = describe_lot(bo, larch, 1, "12-01")
    expect tab.texts(css(".offer:first-child div > *")) == [
      "Run 1 can't take it",
      "Lot 1 in run 1 is needed by Apr 4, 2027, and wouldn't be ready until Apr 5, 2027.",
      would_wait,
    ]

    _ = ann.send(changing(ann, 1, needed_by: "04-05"))
    wait(3s)
    expect tab.texts(css(".offer:first-child div > *")) == [
      "Run 1, ready Apr 5",
      "It adds 5 days to the run and pushes back 1 other lot. Every date is still met.",
      would_wait,
    ]
    expect tab.texts(css(".bar"))[0] == "12 days"
    tab.click("Add to run 1")
    expect tab.texts(css("#run-1 .when")) == ["Starts Mar 22, ready Apr 5 · 12 days"]
  })
}

test "an offer doesn't blame the lot for a wait that the run has already, or for a holiday" {
  play(() => {
    master = weekday_kiln([(1, pine), (2, pine)])
    _ = master.send(closing(:shutdown, "03-15", "03-19", name: "Service"))
    _ = master.send(closing(:holiday, "04-05", "04-09"))
    _ = master.send(closing(:shutdown, "04-13", "04-13", name: "Sweep"))

    // Run 2 is already waiting for the service, and run 3 can start on March 31.
    for (kind, waits) in [
      (pine, ["", "", ""]),
      (larch, ["Service", "", ""]),
      (oak, ["Sweep", "Sweep", "Sweep"]),
    ] {
      boards = offers.Boards { kind, bundles: 1, needed_by: on("12-01") }
      expect master.send(Server.offers.for_new_lot(boards)).map(it => it.waits_for else "") == waits
    }

    // Without lot 1, run 2 would go in today, and run 3 would be the one to wait. But that's sooner
    // than now.
    expect master.send(Server.offers.for_moving(1))?.map(it => it.waits_for is none) == [true, true]
  })
}

// ## The timeline

fn band(tab: BrowserTab, number: Int) -> Text {
  (tab.attribute(css(".band:nth-child({number})"), "style") else "").replace(" ", "")
}

// The run is ready on March 8, so the timeline covers the 21 days from March 1.
test "the timeline shades and names the closures that it reaches, and so does an offer's" {
  play(() => {
    master = weekday_kiln([])
    for run in [2, 3] { master.send(Server.planning.remove_run(run)) }
    _ = master.send(adding(1, pine, 1, "12-01"))
    _ = master.send(closing(:shutdown, "03-15", "04-30", name: "Service"))
    _ = master.send(closing(:holiday, "03-03", "03-03", name: "Fair"))
    _ = master.send(closing(:holiday, "03-22", "03-29", name: "Easter"))
    tab = if each(true, false) {
      master.open_tab("/")
    } else {
      describe_lot(master, pine, 1, "12-01")
    }

    expect tab.texts(css(".closure .words"))
      == ["Fair", "Holiday, Mar 3", "Service", "Shutdown, Mar 15 to Apr 30"]
    expect band(tab, 1) == "left:9.52%;width:4.76%;" and band(tab, 2) == "left:66.67%;width:33.33%;"
    expect tab.count(css(".band.holiday")) == 1 and tab.count(css(".band.shutdown")) == 1
  })
}

fn is_near(a: F64, b: F64) -> Bool { (a - b).abs() < 1.0 }

test "a line leads from each closure's shading to its name, and no other comes between" {
  play(() => {
    master = weekday_kiln([(1, larch), (2, pine), (3, oak)])
    _ = master.send(closing(:holiday, "03-15", "03-16", name: "Trade fair"))
    _ = master.send(closing(:holiday, "03-26", "03-29", name: "Easter"))
    _ = master.send(closing(:shutdown, "04-19", "04-23", name: "Yearly service"))
    (tab, width) = (master.open_tab("/"), each(1280, 390))
    tab.resize(width, 900)
    expect tab.is_visible("Ready May 24")
    bands = [1, 2, 3].map(n => tab.bounding_box(css(".band:nth-child({n})")))
    lines = [1, 3, 5].map(n => tab.bounding_box(css(".leader:nth-child({n}) > i")))
    for i, name in ["Trade fair", "Easter", "Yearly service"] {
      (shading, line, row) = (bands[i], lines[i], ".closure:nth-child({2 * i + 2})")
      mark = tab.bounding_box(css("{row} .extent"))
      title = tab.bounding_box(css("{row} strong", text: name))
      dates = tab.bounding_box(css("{row} span"))
      expect shading.x < line.x < shading.x + shading.width
      expect is_near(line.y, shading.y + shading.height) and is_near(line.y + line.height, mark.y)
      expect is_near(title.x, shading.x) and mark.y < title.y < mark.y + 10.0

      // The name and the dates take a line each.
      for words in [title, dates] {
        expect words.height < 20.0 and words.x + words.width <= F64(width)
        expect not bands.any(it => it.overlaps(words)) and not lines.any(it => it.overlaps(words))
      }
    }
  })
}

// The timeline covers the 23 days from March 1.
test "a closure that began before the timeline is shaded from its edge" {
  play(() => {
    master = weekday_kiln([])
    _ = master.send(closing(:holiday, "01-01", "03-09"))
    expect band(master.open_tab("/"), 1) == "left:0%;width:39.13%;"
  })
}

test "a late lot's diamond doesn't cover the days on its bar" {
  play(() => {
    master = weekday_kiln([])
    _ = master.send(adding(1, pine, 1, "03-09"))
    _ = master.send(
      closing(:shutdown, "03-01", "03-07", accepted_warning: "Lot 1 would be 6 days late.")
    )
    tab = master.open_tab("/")
    tab.resize(each(390, 600), 800)
    expect tab.is_visible("7 days")
    words = tab.bounding_box(css(".line:nth-child(2) .bar > span"))
    diamond = tab.bounding_box(css(".missed"))
    expect words.x < diamond.x < words.x + words.width and not diamond.overlaps(words)
  })
}
