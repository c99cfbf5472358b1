import test_tabs
import server/scenarios
import ./account { joined, signed_in }
import ./main { play }

test "today is the kiln's own, in the zone that the kiln master sets" with scenarios, test_tabs {
  play(() => {
    master = signed_in("admin")
    expect joined("ann").send(Server.time_zone.set("Europe/Oslo")) fails e and e.kind is :forbidden
    expect master.send(Server.time_zone.set("Narnia")) fails e and e.field == "zone"

    // It's 09:00 on Monday in UTC, which is 23:00 on Sunday in Hawaii.
    tab = master.open_tab("/time-zone")
    tab.type("New time zone", "honol")
    tab.click("Pacific/Honolulu")
    tab.click("Save")
    tab.click("Schedule")
    expect tab.is_visible("Sunday, February 28, 2027")
  })
}
