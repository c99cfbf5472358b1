// What the schedule screen shows. The answers are worked out by hand from `busy_kiln`.
import test_tabs { css }
import server/scenarios { becomes_true, wait }
import ./helpers { People, adding, busy_kiln, drawn, oak, on, set_up_kiln, starting }
import ./lots
import ./main { play }
import ./planning
import ./recording

with scenarios

test "a buyer sees each run's dates, load and lots" with test_tabs {
  play(() => {
    tab = busy_kiln().ann.open_tab("/")
    expect tab.texts(css(".stats dd")) == [
      "Run 1", "9 days to go", "14 bundles", "In 2 queued runs", "5", "None late", "Mar 31",
      "30 days to go",
    ]
    expect tab.texts(css(".when")) == [
      "Started Feb 10, ready Mar 10 · 28 days",
      "Starts Mar 10, ready Mar 24 · 14 days",
      "Starts Mar 24, ready Mar 31 · 7 days",
      "Can start Apr 5",
    ]
    expect tab.texts(css("#run-2 .what > *"))
      == ["4 × Pine", "Yours", "Lot 3 · Shelves", "2 × Ash", "Slowest", "Lot 4"]
    expect tab.texts(css("#run-2 .needed > *"))
      == ["Needed Apr 10", "17 days to spare", "Needed May 1", "38 days to spare"]
    expect tab.texts(css("#run-2 figcaption")) == ["6 of 10 bundles"]
    expect tab.count(css("#run-2 .bundle.wood-1")) == 4
      and tab.count(css("#run-2 .bundle.wood-2")) == 2
    expect tab.count(css("#run-2 .space")) == 4
  })
}

test "an open screen follows another buyer's slower lot" with test_tabs {
  play(() => {
    people = busy_kiln()
    tab = people.master.open_tab("/")
    _ = people.bo.send(adding(2, oak, 1, "12-01", job: "Bench"))
    expect becomes_true(5s, () => tab.is_visible("Lot 6 · Bench · bo"))
    expect tab.texts(css(".when"))[1..] == [
      "Starts Mar 10, ready Apr 7 · 28 days",
      "Starts Apr 7, ready Apr 14 · 7 days",
      "Can start Apr 14",
    ]
  })
}

test "an overdue run and its late lot stand out" with test_tabs {
  play(() => {
    ann = busy_kiln().ann
    wait(24h * 12)
    tab = ann.open_tab("/")
    expect tab.texts(css(".stats .danger")) == ["3 days overdue", "1 late"]
    expect tab.texts(css("#run-1 .when")) == ["Started Feb 10, was due out Mar 10"]
    expect tab.texts(css("#run-1 .margin")) == ["1 day late", "Just in time"]
    expect tab.count(css(".missed")) == 1
  })
}

test "an empty queue says so" with test_tabs {
  play(() => {
    expect set_up_kiln(runs: 0).open_tab("/").is_visible("No runs are queued yet.")
  })
}

// The timeline covers the 68 days from February 10 to April 19.
test "the timeline puts each run and deadline at its date" with test_tabs {
  play(() => {
    tab = busy_kiln().ann.open_tab("/")
    expect tab.texts(css(".line small"))
      == ["Ready Mar 10", "Ready Mar 24", "Ready Mar 31", "Empty"]
    expect tab.texts(css(".month")) == ["Mar", "Apr"]
    expect drawn(tab, 1, "bar") == "left:0% width:41.18%"
    expect drawn(tab, 2, "bar") == "left:41.18% width:20.59%"
    expect drawn(tab, 2, "deadline") == "left:86.76%"
    expect drawn(tab, 4, "bar") == "left:79.41% width:0%"
    expect tab.count(css(".missed")) == 0
  })
}

test "the history has each finished run's real dates, latest first" with test_tabs {
  play(() => {
    People { master, ann, .. } = busy_kiln()
    wait(24h * 25)
    master.send(Server.recording.finish(1, on("03-13")))
    master.send(starting(master, 2, "03-14"))
    master.send(Server.recording.finish(2, on("03-25")))

    tab = ann.open_tab("/")
    tab.click("History")
    expect tab.texts(css(".row-link")) == ["Run 2", "Run 1"]
    expect tab.texts(css(".kind")) == ["Pine", "Ash", "Pine"]
    expect tab.texts(css("tbody td"))[7..]
      == ["Run 1", "Feb 10, 2027", "Mar 13, 2027", "31", "8 of 10", "Pine", "1 of 2"]
    tab.click("Run 2")
    expect tab.texts(css(".when")) == ["Started Mar 14, finished Mar 25 · 11 days"]
  })
}

test "a buyer is pointed to their lots that are late or have no run" with test_tabs {
  play(() => {
    People { master, ann, bo } = busy_kiln()
    master.send(Server.planning.reorder([2, 3, 4], [3, 4, 2], "Lot 3 would be 9 days late."))
    master.send(Server.lots.take_out(5, 3, "It never arrived."))
    expect ann.open_tab("/").texts(css(".alert"))
      == ["Lot 3 will be 9 days late, so nothing can join its run or an earlier one."]
    expect bo.open_tab("/").texts(css(".alert"))
      == ["Your lot 5 was taken out of its run. Choose another"]
  })
}
