import test_tabs
import server/scenarios { wait }
import ./account { joined, signed_in }
import ./helpers { adding, on, pine, set_up_kiln, starting }
import ./recording
import ./main { play }

test "today is the kiln's own, in the zone that the kiln master sets" with scenarios, test_tabs {
  play(() => {
    master = signed_in("admin")
    expect joined("ann").send(Server.time_zone.set("Europe/Oslo")) fails e and e.kind is :forbidden
    expect master.send(Server.time_zone.set("Narnia")) fails e and e.field == "zone"

    // It's 09:00 on Monday in UTC, which is 23:00 on Sunday in Hawaii.
    tab = master.open_tab("/time-zone")
    tab.type("New time zone", "honol")
    tab.click("Pacific/Honolulu")
    tab.click("Save")
    tab.click("Schedule")
    expect tab.is_visible("Sunday, February 28, 2027")
  })
}

test "a new zone can't put today before a start or a finish that's recorded" with scenarios {
  play(() => {
    master = set_up_kiln(runs: 2)
    _ = master.send(adding(1, pine, 1, "12-01"))
    has_finished = each(false, true)
    master.send(starting(master, 1, if has_finished { "02-22" } else { "03-01" }))
    if has_finished { master.send(Server.recording.finish(1, on("03-01"))) }

    to_hawaii = Server.time_zone.set("Pacific/Honolulu")
    expect master.send(to_hawaii) fails e
      and e.message
        == "It's only Feb 28, 2027 there, and run 1 has been recorded on a later day. Try again tomorrow."
    expect master.send(adding(2, pine, 1, "03-07")) fails _

    // It's now March 1 in Hawaii too.
    wait(1h)
    master.send(to_hawaii)
  })
}
