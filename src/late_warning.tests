// The warning that a change would make lots late, on the page. delays.tests has the server's side.
import test_tabs { BrowserTab, css }
import server/scenarios { TestClient, checkpoint, wait }
import ./board
import ./helpers {
  adding, dates_seen_by, joined, mail_to, on, pine, set_up_kiln, setting_routine, starting,
  weekday_kiln,
}
import ./main { play }
import ./recording

with scenarios, test_tabs

fn is_warning(tab: BrowserTab, warning: Str) -> Bool {
  tab.texts(css("form .alert")) == [Text(warning)] and tab.is_visible("Save anyway")
}

fn has_no_warning(tab: BrowserTab) -> Bool {
  tab.count(css("form .alert")) == 0 and tab.is_visible("Save")
}

fn open_run_1(tab: BrowserTab) {
  tab.click("More for run 1")
  tab.click("Change its room or start")
}

test "a warning is only accepted as it was shown, and goes with an edit or a Cancel" {
  play(() => {
    (master, ann) = (weekday_kiln([]), joined("ann"))
    _ = ann.send(adding(1, pine, 1, "03-08"))
    (tab, since) = (master.open_tab("/"), checkpoint())
    open_run_1(tab)
    tab.type("Earliest start", "2027-03-02")
    tab.click("Save")
    expect is_warning(tab, "Lot 1 would be 1 day late.")

    _ = ann.send(adding(1, pine, 1, "03-08"))
    wait(3s)
    tab.click("Save anyway")
    expect is_warning(tab, "Lot 1 would be 1 day late. Lot 2 would be 1 day late.")
    expect dates_seen_by(master)[0] == "1: 03-01 03-08"

    tab.type("Earliest start", "2027-03-03")
    expect has_no_warning(tab)
    tab.click("Save")
    expect is_warning(tab, "Lot 1 would be 2 days late. Lot 2 would be 2 days late.")
    tab.click("Cancel")
    open_run_1(tab)
    expect has_no_warning(tab)

    tab.type("Earliest start", "2027-03-03")
    tab.click("Save")
    tab.click("Save anyway")
    expect dates_seen_by(master)[0] == "1: 03-03 03-10"
    expect mail_to("ann", since) == ["Lot 1 will miss its date", "Lot 2 will miss its date"]
  })
}

type Form = routine | closure | kind | run | revision | finish | order | zone

// Types into the form, or drags in it. Either way of doing so makes lot 2 late.
fn fill_in(tab: BrowserTab, form: Form, is_second_try: Bool) {
  day = if is_second_try { "4" } else { "3" }
  match form {
    :routine => tab.type("Changeover (days)", day)
    :closure => {
      tab.type("Name", "Fair")
      tab.type("First day", "2027-03-01")
      tab.type("Last day", "2027-03-0{day}")
    }
    :kind => tab.type("Days in the kiln", "1{day}")
    :run => tab.type("Earliest start", "2027-03-0{day}")
    :revision => tab.type("Due out on", "2027-03-0{day}")
    :finish => tab.type("Finished on", if is_second_try { "2027-03-01" } else { "2027-02-28" })
    :order => {
      tab.press_in(css("dialog li:nth-child({if is_second_try { 2 } else { 1 }}) button"), "enter")
      for key in ["down", "enter"] { tab.press(key) }
    }
    :zone => {
      city = if is_second_try { "Asia/Seoul" } else { "Asia/Tokyo" }
      tab.type("New time zone", city)
      tab.click(city)
    }
  }
}

fn open_form(master: TestClient, form: Form) -> BrowserTab {
  (address, buttons): (Str, List<Text>) = match form {
    :routine => ("/calendar", ["Change weekdays or changeover"])
    :closure => ("/calendar", ["Add a closure"])
    :kind => ("/kinds", ["Edit Pine"])
    :run => ("/", ["More for run 2", "Change its room or start"])
    :revision => ("/", ["More for run 1", "Revise its dates"])
    :finish => ("/history", ["Correct run 1's finish"])
    :order => ("/", ["Reorder"])
    :zone => ("/time-zone", [])
  }

  tab = master.open_tab(address)
  for button in buttons { tab.click(button) }
  tab
}

// Run 2 can start today, and its lot 2 has no day to spare. Run 1 is due today, or finished on
// February 27 with a changeover of 2 days.
fn kiln_with_no_slack(is_drying: Bool) -> TestClient {
  master = set_up_kiln(runs: 4)
  wait(13h)  // It's then March 2 in Tokyo and Seoul.
  _ = master.send(adding(1, pine, 1, "12-01"))
  master.send(starting(master, 1, "02-22"))
  if not is_drying {
    master.send(Server.recording.finish(1, on("02-27")))
    _ = master.send(setting_routine(master, [1, 2, 3, 4, 5, 6, 7], 2))
  }

  _ = master.send(adding(2, pine, 1, "03-08"))
  _ = master.send(adding(3, pine, 1, "12-01"))
  master
}

test "each form that can make a lot late warns first, and again after an edit" {
  set_time_limit(5m)
  form = each(Form.all)
  play(() => {
    master = kiln_with_no_slack(is_drying: form is :revision)
    tab = open_form(master, form)
    for is_second_try in [false, true] {
      fill_in(tab, form, is_second_try)
      expect has_no_warning(tab)
      tab.click("Save")
      expect tab.has_text(css("form .alert"), "Lot 2 would be")
      expect master.send(Server.board.one_lot(2)).days_late == 0
    }

    warning = copy tab.texts(css("form .alert"))[0]
    tab.click("Save anyway")
    days_late = master.send(Server.board.one_lot(2)).days_late
    expect warning == "Lot 2 would be {days_late.with_noun("day", "days")} late."
    expect tab.count(css("dialog, form .alert")) == 0
  })
}
