import test_tabs
import server/scenarios { checkpoint, wait }
import ./board
import ./helpers { adding, joined, mail_to, on, pine, set_up_kiln, signed_in, starting }
import ./main { play }
import ./recording

test "today is the kiln's own, in the zone that the kiln master sets" with scenarios, test_tabs {
  play(() => {
    master = signed_in("admin")
    expect joined("ann").send(Server.time_zone.set("", "Europe/Oslo")) fails e
      and e.kind is :forbidden
    expect master.send(Server.time_zone.set("", "Narnia")) fails e and e.field == "zone"

    // It's 09:00 on Monday in UTC, which is 23:00 on Sunday in Hawaii.
    tab = master.open_tab("/time-zone")
    tab.type("New time zone", "honol")
    tab.click("Pacific/Honolulu")
    tab.click("Save")
    tab.click("Schedule")
    expect tab.is_visible("Sunday, February 28, 2027")
  })
}

test "a new zone can't put today before a start or a finish that's recorded" with scenarios {
  play(() => {
    master = set_up_kiln(runs: 2)
    _ = master.send(adding(1, pine, 1, "12-01"))
    has_finished = each(false, true)
    master.send(starting(master, 1, if has_finished { "02-22" } else { "03-01" }))
    if has_finished { master.send(Server.recording.finish(1, on("03-01"))) }

    to_hawaii = Server.time_zone.set("", "Pacific/Honolulu")
    expect master.send(to_hawaii) fails e
      and e.message
        == "It's only Feb 28, 2027 there, and run 1 has been recorded on a later day. Try again tomorrow."
    expect master.send(adding(2, pine, 1, "03-07")) fails _

    // It's now March 1 in Hawaii too.
    wait(1h)
    master.send(to_hawaii)
  })
}

test "a new zone that makes a lot late needs a warning first, and its buyer is told"
    with scenarios, test_tabs {
  play(() => {
    (master, ann) = (set_up_kiln(runs: 1), joined("ann"))

    // It's 22:00 on March 1 in UTC, which is already March 2 in Tokyo.
    wait(13h)
    lot = ann.send(adding(1, pine, 1, "03-08"))
    (tab, since) = (master.open_tab("/time-zone"), checkpoint())
    tab.type("New time zone", "tokyo")
    tab.click("Asia/Tokyo")
    tab.click("Save")
    expect ann.send(Server.board.one_lot(lot)).days_late == 0
    expect tab.is_visible("Lot 1 would be 1 day late.")

    tab.click("Save anyway")
    expect ann.send(Server.board.one_lot(lot)).days_late == 1
    expect mail_to("ann", since) == ["Lot 1 will miss its date"]
    expect tab.is_visible("Save") and not tab.is_visible("Lot 1 would be 1 day late.")
  })
}
