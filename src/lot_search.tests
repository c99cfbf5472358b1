// Searching the list of lots.
import calls { Edit }
import test_tabs { BrowserTab, css }
import server/scenarios
import ./helpers { adding, pine, weekday_kiln }
import ./lots
import ./main { play }
import ./planning { RunPlan }

with scenarios, test_tabs

// The numbers of the lots that are listed, if they fit on one page.
fn search(tab: BrowserTab, typed: Str) -> List<Int> {
  tab.type("Search", typed)
  scenarios.wait(1s)
  tab.texts(css(".row-link")).filter_map(link => link.strip_prefix("Lot ")?.to_int()).sorted()
}

test "a search finds lots as their rows name them" {
  play(() => {
    master = weekday_kiln([(1, pine), (2, pine)])
    _ = master.send(adding(2, pine, 1, "12-01", job: "Order 27"))
    _ = master.send(adding(2, pine, 1, "12-01"))
    room = Edit.of(RunPlan { capacity: 10 }, RunPlan { capacity: 30 })
    _ = master.send(Server.planning.change_run(3, "", room))
    for _ in 5..=30 { _ = master.send(adding(3, pine, 1, "12-01")) }
    master.send(Server.lots.take_out(4, 2, "It never arrived."))

    tab = master.open_tab("/lots")
    tab.type("Rows per page", "50")
    expect search(tab, "Lot 2") == [2] and search(tab, "lot 2") == [2]
    expect search(tab, "Run 2") == [2, 3]
    expect search(tab, "Needs a run") == [4]
    expect search(tab, "27") == [3, 27]
    expect search(tab, "order") == [3]
    expect search(tab, "Lot 99").is_empty() and tab.has_text(css("main"), "No results")
    expect search(tab, "Pine").size == 30
  })
}
