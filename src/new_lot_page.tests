// Adding a lot through the page. The answers are worked out by hand from `busy_kiln`.
import test_tabs { css }
import server/scenarios { becomes_true, wait }
import ./board
import ./helpers { busy_kiln, changing_kind, describe_lot, drawn, oak, on, pine, starting }
import ./main { play }
import ./recording

with scenarios, test_tabs

test "a buyer sees what their lot would do to each run, and adds it" {
  play(() => {
    ann = busy_kiln().ann
    tab = describe_lot(ann, oak, 4, "06-01")
    expect tab.texts(css(".offer div > *")) == [
      "Run 2, ready Apr 7",
      "It adds 14 days to the run and pushes back 3 other lots. Every date is still met.",
      "Run 3 can't take it",
      "It's full.",
      "Run 4, ready May 3",
      "It adds 28 days to the run, and holds nobody up.",
    ]

    // The preview covers the 77 days from February 10 to April 28.
    expect tab.texts(css(".line small")) == ["Ready Mar 10", "Ready Apr 7", "Ready Apr 14", "Empty"]
    expect drawn(tab, 3, "was") == "left:54.55% width:9.09%"
    expect drawn(tab, 3, "bar") == "left:72.73% width:9.09%"
    expect drawn(tab, 2, "deadline") == "left:76.62%"
    tab.hover("Add to run 4")
    expect tab.texts(css(".line small"))
      == ["Ready Mar 10", "Ready Mar 24", "Ready Mar 31", "Ready May 3"]

    tab.type("Job (optional)", "Dresser")
    tab.click("Add to run 4")
    expect tab.is_visible("Lot 6 is in run 4.")
    saved = ann.send(Server.board.one_lot(6))
    expect (saved.kind_name, saved.bundles, saved.job) == ("Oak", 4, "Dresser")
    expect saved.needed_by == on("06-01") and saved.ready_on == on("05-03")
    tab.click("Add a lot")
    expect tab.value("Bundles") == "" and tab.value("Job (optional)") == ""
  })
}

test "the keyboard can preview a run that refuses the lot" {
  play(() => {
    tab = describe_lot(busy_kiln().ann, oak, 4, "06-01")
    tab.press_in("Add to run 2", "tab")
    expect tab.texts(css("h3")) == ["If it joined run 3"]
  })
}

test "the keyboard reaches every preview that the pointer does, for a new lot or one that moves" {
  set_time_limit(120s)
  play(() => {
    ann = busy_kiln().ann
    tab = match each("some fit", "none fits", "moving") {
      "some fit" => describe_lot(ann, oak, 4, "06-01")
      "none fits" => describe_lot(ann, oak, 4, "03-02")
      else => ann.open_tab("/lots/3")
    }

    var by_keyboard = Set<Text>(), by_pointer = Set<Text>()
    for _ in 0..20 {
      tab.press("tab")
      for heading in tab.texts(css("h3")) { by_keyboard.add(heading) }
    }

    for row in 1..=tab.count(css(".offer")) {
      tab.hover(css(".offer:nth-child({row})"))
      by_pointer.add(tab.texts(css("h3"))[0])
    }

    expect by_pointer.size >= 2 and by_keyboard == by_pointer
  })
}

test "the choices follow what's typed" {
  play(() => {
    tab = describe_lot(busy_kiln().ann, pine, 1, "03-23")
    expect tab.has_text(css("main"), "None of these runs can take it.")
      and tab.count(css(".offer button")) == 0
    expect tab.texts(css(".offer p"))[0] == "Your lot wouldn't be ready until Mar 24, 2027."
    tab.type("Needed by", "2027-03-24")
    expect tab.texts(css(".offer p"))[0] == "It fits without making the run any longer."
    tab.type("Bundles", "5")
    expect tab.texts(css(".offer p"))[0] == "It only has room for 4 bundles."
    tab.type("Bundles", "0")
    expect tab.count(css(".offer")) == 0
  })
}

test "a buyer who changes from pine to oak isn't shown pine's dates while oak's are on their way" {
  play(() => {
    tab = describe_lot(busy_kiln().ann, pine, 1, "06-01")
    tab.set_network(:late_reply(1500ms), only: "/_calls/")
    tab.type("Kind of board", "{oak}")
    expect not tab.is_visible("Run 2, ready Mar 24") and not tab.is_visible("Add to run 2")
    expect becomes_true(5s, () => tab.is_visible("Run 2, ready Apr 7"))
  })
}

test "whatever is changed, and whatever the network does, the choices are for what's typed now" {
  set_time_limit(5m)
  play(() => {
    ann = busy_kiln().ann
    (field, typed) = each(("Kind of board", "{oak}"), ("Bundles", "5"), ("Needed by", "2027-03-23"))
    (tab, well_connected) =
      (describe_lot(ann, pine, 1, "06-01"), describe_lot(ann, pine, 1, "06-01"))
    well_connected.type(field, typed)
    choices = css(".offer, .line")
    right = well_connected.texts(choices)
    expect right != tab.texts(choices)

    if each(false, true) {
      tab.set_network(:offline)
    } else {
      tab.set_network(each(:late_request(1500ms), :lost_reply(1)), only: "/_calls/")
    }

    tab.type(field, typed)
    for _ in 0..5 {
      expect tab.count(choices) == 0 or tab.texts(choices) == right
      wait(1s)
    }

    tab.set_network(:ok)
    expect becomes_true(30s, () => tab.texts(choices) == right)
  })
}

test "a buyer isn't offered a run for a kind that the kiln master has just closed" {
  play(() => {
    people = busy_kiln()
    tab = describe_lot(people.ann, pine, 1, "06-01")
    _ = people.master.send(changing_kind(pine, is_offered: false))
    wait(3s)
    expect tab.count(css(".offer button")) == 0
    expect tab.texts(css(".offer p"))[0] == "The kiln master no longer takes Pine."
    expect tab.value("Kind of board") == "{pine}"
  })
}

test "a buyer whose screen is from before the run started is told so" {
  play(() => {
    people = busy_kiln()
    people.master.send(Server.recording.finish(1, on("03-01")))
    tab = describe_lot(people.ann, pine, 1, "06-01")

    // The page would drop run 2 as it started. So Ann clicks first, on a slow connection.
    tab.set_network(:late_request(2s))
    tab.click("Add to run 2")
    people.master.send(starting(people.master, 2))
    expect becomes_true(10s, () => tab.has_text(css("body"), "Run 2 has already started"))
    expect people.ann.send(Server.board.lot_list(false)).map(lot => lot.number) == [3]
    expect tab.value("Bundles") == "1" and not tab.is_visible("Add to run 2")
  })
}

test "a lot is added once, whatever the network does, and whatever is pressed meanwhile" {
  set_time_limit(120s)
  play(() => {
    ann = busy_kiln().ann
    tab = describe_lot(ann, pine, 1, "06-01")
    tab.set_network(each(:lost_request(1), :lost_reply(1), :late_request(5s)))
    tab.click("Add to run 2")
    if tab.is_visible("Add to run 4") { tab.click("Add to run 4") }
    wait(45s)
    expect ann.send(Server.board.lot_list(false)).size == 3
  })
}
