// A start may be recorded days after the doors were shut, and lots can join in between.
import test_tabs { css }
import server/scenarios { wait }
import ./account { joined }
import ./board
import ./helpers { People, adding, oak, pine, set_up_kiln, starting }
import ./lots
import ./main { play }
import ./time_zone

with scenarios

// Ann's lot 1 joined run 1 on March 1, and Bo's lot 2 on March 4. It's now March 5.
fn two_lots_in_run_1() -> People {
  (master, ann, bo) = (set_up_kiln(runs: 2), joined("ann"), joined("bo"))
  _ = ann.send(adding(1, pine, 4, "06-01"))
  wait(24h * 3)
  _ = bo.send(adding(1, oak, 2, "06-01"))
  wait(24h)
  People { master, ann, bo }
}

test "a lot that joined after the start date isn't taken to be in the kiln" {
  play(() => {
    master = two_lots_in_run_1().master
    expect master.send(starting(master, 1, "03-03")) fails e and e.message.contains("Lot 2")
    expect master.send(Server.board.one_run(1)).status is :queued
  })
}

test "the loading list shows the day on which each lot joined, by the kiln's today" with test_tabs {
  play(() => {
    People { master, ann, bo } = two_lots_in_run_1()

    // It's still March 4 in Hawaii.
    master.send(Server.time_zone.set("", "Pacific/Honolulu"))
    _ = ann.send(adding(1, pine, 1, "06-01"))
    master.send(Server.time_zone.set("", "UTC"))
    _ = bo.send(adding(1, pine, 1, "06-01"))

    // Staying in its run isn't joining it.
    ann.send(Server.lots.move_to(1, 1))
    days: List<Text> = ["Joined Mar 1", "Joined Mar 4", "Joined Mar 4", "Joined Mar 5"]
    expect ann.open_tab("/runs/1").texts(css(".joined")) == days
    tab = master.open_tab("/")
    tab.click("Start run 1")
    expect tab.texts(css(".joined")) == days
  })
}
