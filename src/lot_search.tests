// Searching the list of lots.
import calls { Edit }
import random
import test_tabs { BrowserTab, css }
import server/scenarios
import ./helpers { adding, busy_kiln, changing_kind, joined, on, pine, starting, weekday_kiln }
import ./lots
import ./main { play }
import ./planning { RunPlan }
import ./recording

with scenarios, test_tabs

// The numbers of the lots that are listed, if they fit on one page.
fn search(tab: BrowserTab, typed: Str) -> List<Int> {
  tab.type("Search", typed)
  scenarios.wait(1s)
  tab.texts(css(".row-link")).filter_map(link => link.strip_prefix("Lot ")?.to_int()).sorted()
}

test "a search finds lots as their rows name them" {
  play(() => {
    master = weekday_kiln([(1, pine), (2, pine)])
    _ = master.send(adding(2, pine, 1, "12-01", job: "Order 27"))
    _ = master.send(adding(2, pine, 1, "12-01"))
    room = Edit.of(RunPlan { capacity: 10 }, RunPlan { capacity: 30 })
    _ = master.send(Server.planning.change_run(3, "", room))
    for _ in 5..=30 { _ = master.send(adding(3, pine, 1, "12-01")) }
    master.send(Server.lots.take_out(4, 2, "It never arrived."))

    tab = master.open_tab("/lots")
    tab.type("Rows per page", "50")
    expect search(tab, "Lot 2") == [2] and search(tab, "lot 2") == [2]
    expect search(tab, "Run 2") == [2, 3]
    expect search(tab, "Needs a run") == [4]
    expect search(tab, "27") == [3, 27]
    expect search(tab, "order") == [3]
    expect search(tab, "Lot 99").is_empty() and tab.has_text(css("main"), "No results")
    expect search(tab, "Pine").size == 30
  })
}

test "words can be combined, and Reset clears them" {
  play(() => {
    tab = busy_kiln().master.open_tab("/lots")
    expect search(tab, "pine run 2") == [3]
    expect search(tab, "bo PINE") == [2, 5]
    expect search(tab, "Mar 24") == [3, 4]
    expect search(tab, "chai") == [4]
    tab.click("Reset")
    expect tab.value("Search") == "" and tab.count(css(".row-link")) == 5
  })
}

test "a search looks in the open tab, and goes by a kind's new name" {
  play(() => {
    (master, ann) = (weekday_kiln([]), joined("ann"))
    _ = ann.send(adding(1, pine, 1, "12-01", job: "Café tables"))
    _ = ann.send(adding(2, pine, 1, "12-01"))
    master.send(starting(master, 1))
    scenarios.wait(24h * 7)
    master.send(Server.recording.finish(1, on("03-08")))
    _ = master.send(changing_kind(pine, name: "Spruce"))

    tab = ann.open_tab("/lots")
    expect search(tab, "spruce") == [2]
    expect search(tab, "cafe").is_empty() and search(tab, "Lot 1").is_empty()
    tab.click("Dried")
    expect search(tab, "spruce") == [1] and search(tab, "cafe") == [1]
    expect search(tab, "pine").is_empty() and search(tab, "Lot 2").is_empty()
  })
}

const jobs: List<Text> = ["", "Order 12", "Parking lot 2", "Needs sanding", "A3 frames", "Café"]

data Row { number: Int, job: Text, cells: List<Text> }

// The answers come from the cells on the screen, so this also covers a column that's added later.
test "whatever a row shows finds it, and nothing finds a row that doesn't show it" {
  set_time_limit(5m)
  seed = each(0..4)
  play(() => {
    people = busy_kiln()
    var dice = random.new(u64(seed))
    for _ in 0..8 {
      buyer = if dice.below(3) == 0 { people.bo } else { people.ann }
      (kind, needed_by) = (dice.below(3) + 1, "1{dice.below(3)}-1{dice.below(9)}")
      lot = buyer.send(adding(4, kind, 1, needed_by, job: jobs[dice.below(jobs.size)]))
      if dice.below(4) == 0 { people.master.send(Server.lots.take_out(lot, 4, "Too wet.")) }
    }

    tab = (if seed % 2 == 0 { people.master } else { people.ann }).open_tab("/lots")
    rows = rows_in(tab)
    for n in 0..=14 {
      expect search(tab, "LOT {n}") == numbers(rows, row => row.number == n)
      expect search(tab, "{n}") == numbers(rows, row => row.number == n or row.job.contains("{n}"))
      if n <= 5 {
        expect search(tab, " run  {n} ")
          == numbers(rows, row => row.cells.any(it => it.starts_with("Run {n} ")))
      }
    }

    expect search(tab, "needs a run") == numbers(rows, row => row.cells.has("Needs a run"))
    for typed in Set.of(rows.flat_map(row => row.cells + [row.job]) + ["ann", "without", "2027-"]) {
      if typed.to_int() is not none { continue }
      found = search(tab, typed.upper_ascii())
      for row in rows {
        text = row.cells.join("\n").lower_ascii()
        if row.cells.has(typed) or row.job == typed { expect found.has(row.number) }
        if found.has(row.number) {
          expect typed.lower_ascii().words().list().all(word => text.contains(word))
        }
      }
    }
  })
}

fn rows_in(tab: BrowserTab) -> List<Row> {
  List.filled_by(tab.count(css("tbody tr")), i => {
    cells = tab.texts(css("tbody tr:nth-child({i + 1}) td"))
    (name, job) = cells[0].cut_text(" · ")
    number = name.strip_prefix("Lot ")?.to_int() else panic("a row begins with its lot")
    Row { number, job: job else "", cells }
  })
}

fn numbers(rows: [Row], is_wanted: fn(Row) -> Bool) -> List<Int> {
  rows.filter(is_wanted).map(row => row.number).sorted()
}
