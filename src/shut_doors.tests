// Until a start is recorded, buyers can change and remove lots that are already behind shut doors.
// doors.tests has the lots that join.
import calls { ExportCall, Seen }
import test_tabs { css }
import server/scenarios { TestClient, kill, start, wait }
import ../share/codes
import ./board
import ./helpers {
  People, adding, advice, changing, dates_seen_by, joined, loading_list, oak, on, pine, revising,
  weekday_kiln,
}
import ./lots
import ./main { play }
import ./recording

with scenarios

// Ann adds these kinds and bundles to run 1 on March 1.
fn run_1_holding(lots: [(Int, Int)]) -> People {
  (master, ann, bo) = (weekday_kiln([]), joined("ann"), joined("bo"))
  for (kind, bundles) in lots { _ = ann.send(adding(1, kind, bundles, "12-01")) }
  People { master, ann, bo }
}

fn starting_on(master: TestClient, day: Str, confirmed_question: Str = "") -> ExportCall<()> {
  Server.recording.start(Seen.of(loading_list(master, 1)), confirmed_question, on(day))
}

// This starts run 1 if nothing is asked.
fn question_at(master: TestClient, day: Str) -> Text {
  master.send(starting_on(master, day)) catch refusal {
    expect refusal.code == codes.joined_late
    return refusal.message
  }

  ""
}

test "a start asks about a lot whose boards changed, and not one with a new job or date"
    with test_tabs {
  play(() => {
    People { master, ann, .. } = run_1_holding([(oak, 2), (pine, 1)])
    wait(24h * 3)
    _ = ann.send(changing(ann, 1, kind: pine, bundles: 8))
    _ = ann.send(changing(ann, 2, needed_by: "11-01", job: "Bed"))
    wait(24h)
    kill()
    start([])
    question = "Lot 1 had its kind or bundles changed on Mar 4, 2027. {advice}"
    for day in ["03-02", "03-04"] { expect question_at(master, day) == question }
    if each(false, true) {
      expect question_at(master, "03-05") == ""
      return
    }

    master.send(starting_on(master, "03-02", question))
    expect dates_seen_by(master)[0] == "1: 03-02 03-09"
    _ = master.send(revising(1, ("03-02", "03-09"), due_on: "03-30"))
    expect dates_seen_by(master)[0] == "1: 03-02 03-30"
    expect ann.open_tab("/lots/1").is_visible("Joined Mar 1")
  })
}

test "a start asks about lots that were withdrawn or moved, and not one that was taken out" {
  play(() => {
    People { master, ann, .. } = run_1_holding([(oak, 2), (pine, 1), (pine, 1), (pine, 1)])
    wait(24h * 2)
    ann.send(Server.lots.withdraw(1))
    wait(24h)
    ann.send(Server.lots.move_to(2, 2))
    master.send(Server.lots.take_out(3, 1, "It never arrived."))
    about_lot_2 = "Lot 2 left on Mar 4, 2027, as 1 bundle of Pine. {advice}"
    expect question_at(master, "03-02")
      == "Lot 1 left on Mar 3, 2027, as 2 bundles of Oak. {about_lot_2}"
    expect question_at(master, "03-04") == about_lot_2
  })
}

test "a lot that comes and goes while the question is open isn't confirmed by it" {
  play(() => {
    People { master, ann, bo } = run_1_holding([(pine, 2)])
    wait(24h * 4)
    _ = ann.send(changing(ann, 1, kind: oak, bundles: 9))
    change = "Lot 1 had its kind or bundles changed on Mar 5, 2027."
    expect question_at(master, "03-03") == "{change} {advice}"

    confirming = starting_on(master, "03-03", "{change} {advice}")
    bo.send(Server.lots.withdraw(bo.send(adding(1, pine, 1, "12-01"))))
    expect master.send(confirming) fails e and e.code == codes.joined_late
    question = "{change} Lot 2 left on Mar 5, 2027, as 1 bundle of Pine. {advice}"
    expect question_at(master, "03-03") == question
    master.send(starting_on(master, "03-03", question))
    expect dates_seen_by(master)[0] == "1: 03-03 03-31"
  })
}

// Otherwise the kiln master would only hear of pine, with oak inside.
test "a lot that changed and then left is asked about for both" {
  play(() => {
    People { master, ann, .. } = run_1_holding([(oak, 2), (pine, 1)])
    wait(24h * 2)
    _ = ann.send(changing(ann, 1, kind: pine))
    wait(24h)
    ann.send(if each(false, true) { Server.lots.withdraw(1) } else { Server.lots.move_to(1, 2) })
    leaving = "Lot 1 left on Mar 4, 2027, as 2 bundles of Pine. {advice}"
    expect question_at(master, "03-03")
      == "Lot 1 had its kind or bundles changed on Mar 3, 2027. {leaving}"
    expect question_at(master, "03-04") == leaving
  })
}

test "the page asks again if a lot comes and goes while its question is open" with test_tabs {
  play(() => {
    People { master, ann, bo } = run_1_holding([(pine, 2)])
    wait(24h * 4)
    _ = ann.send(changing(ann, 1, kind: oak, bundles: 9))
    tab = master.open_tab("/")
    tab.click("Start run 1")
    tab.type("Started on", "2027-03-03")
    tab.click("Record the start")
    change = "Lot 1 had its kind or bundles changed on Mar 5, 2027."
    ending = "{advice} Go back and take out any lot that missed the doors."
    expect tab.is_visible("{change} {ending}")

    bo.send(Server.lots.withdraw(bo.send(adding(1, pine, 1, "12-01"))))
    wait(each(0s, 3s))
    tab.click("Yes, start the run")
    expect tab.has_text(css("dialog"), "This run's lots have changed since you looked.")
    expect master.send(Server.board.one_run(1)).status is :queued
    tab.click("Record the start")
    expect tab.is_visible("{change} Lot 2 left on Mar 5, 2027, as 1 bundle of Pine. {ending}")
    tab.click("Yes, start the run")
    expect dates_seen_by(master)[0] == "1: 03-03 03-31"
  })
}
