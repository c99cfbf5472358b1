// The calendar's screen, and what the other screens say about it.
import test_tabs { BrowserTab, css }
import server/scenarios { anonymous, checkpoint }
import ./account { joined }
import ./calendar
import ./helpers { adding, closing, dates_seen_by, larch, pine, weekday_kiln }
import ./lot_mail { mail_to }
import ./main { play }

with scenarios, test_tabs

fn cells(tab: BrowserTab) -> List<Text> { tab.texts(css("tbody td")).filter(it => it != "") }

fn type_closure(tab: BrowserTab, name: Str, kind: Str, first_day: Str, last_day: Str) {
  tab.type("Name", name)
  tab.type("Kind", kind)
  tab.type("First day", "2027-{first_day}")
  tab.type("Last day", "2027-{last_day}")
}

test "a buyer reads the calendar but can't change it, and a visitor has to sign in" {
  play(() => {
    master = weekday_kiln([])
    _ = master.send(closing(:shutdown, "08-02", "08-06", name: "Service"))
    _ = master.send(closing(:holiday, "03-26", "03-29", name: "Easter"))
    tab = joined("ann").open_tab("/")
    tab.click("Calendar")
    expect tab.texts(css(".stats dd"))[..3]
      == ["5 days a week", "Mon, Tue, Wed, Thu, Fri", "2 days"]
    expect cells(tab) == [
      "Easter", "Holiday", "Mar 26, 2027", "Mar 29, 2027", "Service", "Shutdown", "Aug 2, 2027",
      "Aug 6, 2027",
    ]
    expect not ["Add a closure", "Change weekdays or changeover", "Remove Easter"].any(
      it => tab.is_visible(it)
    )

    visitor = anonymous().open_tab("/calendar")
    expect visitor.is_visible("Password") and not visitor.screen().contains("Easter")
  })
}

test "the kiln master sets the weekdays and the changeover, after a warning" {
  play(() => {
    master = weekday_kiln([(3, pine)], is_untouched: true)
    _ = master.send(adding(1, larch, 1, "03-14"))
    tab = master.open_tab("/calendar")
    expect tab.texts(css(".stats dd"))[..3]
      == ["7 days a week", "Mon, Tue, Wed, Thu, Fri, Sat, Sun", "0 days"]
    expect tab.is_visible("No closures are coming up.")
    tab.click("Change weekdays or changeover")
    for day in ["Saturday", "Sunday"] { tab.click(day) }
    tab.type("Changeover (days)", "2")
    tab.click("Save")
    expect tab.is_visible("Lot 2 would be 1 day late.")
    tab.click("Save anyway")
    expect tab.texts(css(".stats dd"))[..3]
      == ["5 days a week", "Mon, Tue, Wed, Thu, Fri", "2 days"]
    expect dates_seen_by(master) == ["1: 03-01 03-15", "2: 03-17 03-17", "3: 03-17 03-24"]
  })
}

test "the forms say what's wrong with a routine or a closure" {
  play(() => {
    master = weekday_kiln([])
    saved = master.send(Server.calendar.current())
    tab = master.open_tab("/calendar")
    tab.click("Change weekdays or changeover")
    for changeover in ["15", "-1"] {
      tab.type("Changeover (days)", changeover)
      tab.click("Save")
      expect tab.is_visible("Enter from 0 to 14 days.")
    }

    tab.type("Changeover (days)", "2")
    for day in ["Monday", "Tuesday", "Wednesday", "Thursday", "Friday"] { tab.click(day) }
    tab.click("Save")
    expect tab.is_visible("Choose at least one working day.")
    tab.click("Cancel")

    tab.click("Add a closure")
    for (name, first_day, last_day, message) in [
      (" ", "03-08", "03-12", "Enter a name of up to 60 characters."),
      ("Fair", "03-10", "03-09", "That's before its first day."),
      ("Fair", "02-25", "02-28", "That day has already passed."),
    ] {
      type_closure(tab, name, "holiday", first_day, last_day)
      tab.click("Save")
      expect tab.is_visible(message)
    }

    expect master.send(Server.calendar.current()) == saved
  })
}

test "a closure that makes a lot late is saved once that's accepted, and removing it asks nothing" {
  play(() => {
    (master, ann) = (weekday_kiln([]), joined("ann"))
    _ = ann.send(adding(1, pine, 1, "03-10"))
    (tab, since) = (master.open_tab("/calendar"), checkpoint())
    tab.click("Add a closure")
    type_closure(tab, "Fair", "shutdown", "03-08", "03-12")
    tab.click("Save")
    expect tab.is_visible("Lot 1 would be 12 days late.")
    tab.type("Kind", "holiday")
    tab.click("Save")
    expect tab.is_visible("Lot 1 would be 5 days late.")
    expect ann.send(Server.calendar.current()).closures.is_empty()

    tab.click("Save anyway")
    expect cells(tab) == ["Fair", "Holiday", "Mar 8, 2027", "Mar 12, 2027"]
    tab.click("Remove Fair")
    expect tab.is_visible("No closures are coming up.")
    expect dates_seen_by(ann)[0] == "1: 03-01 03-08"
    expect mail_to("ann", since) == ["Lot 1 will miss its date"]
  })
}
