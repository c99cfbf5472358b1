// The example in README.md, step by step.
import test_tabs { BrowserTab, css, open_tab }
import server/scenarios
import ./helpers { sign_in_by_form }
import ./main { play }

with scenarios, test_tabs

fn describe(tab: BrowserTab, kind: Str) {
  tab.click("Add a lot")
  tab.type("Kind of board", kind)
  tab.type("Bundles", "2")
  tab.type("Needed by", "2027-06-01")
}

test "a newcomer sees a slower lot push the next run back" {
  play(() => {
    tab = open_tab("/")
    sign_in_by_form(tab, "admin", "a-password")
    tab.click("Drying days")
    for (name, days) in [("Pine", "7"), ("Oak", "28")] {
      tab.click("Add a kind")
      tab.type("Name", name)
      tab.type("Days in the kiln", days)
      tab.click("Save")
    }

    tab.click("Schedule")
    for _ in 0..2 {
      tab.click("Queue a run")
      tab.type("Room for (bundles)", "10")
      tab.click("Add to the queue")
    }

    for run in [1, 2] {
      describe(tab, "Pine (7 days)")
      tab.click("Add to run {run}")
    }

    expect tab.texts(css(".when"))
      == ["Starts Mar 1, ready Mar 8 · 7 days", "Starts Mar 8, ready Mar 15 · 7 days"]
    describe(tab, "Oak (28 days)")
    expect tab.texts(css(".offer p"))[0]
      == "It adds 21 days to the run and pushes back 2 other lots. Every date is still met."
    tab.click("Add to run 1")
    expect tab.texts(css(".when"))
      == ["Starts Mar 1, ready Mar 29 · 28 days", "Starts Mar 29, ready Apr 5 · 7 days"]
  })
}
