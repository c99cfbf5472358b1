import calls { Edit, Seen }
import server/access_test { Customer }
import server/scenarios { Reply, TestClient, anonymous, checkpoint }
import server/two_worlds
import ./helpers {
  adding, invited, joined, mailed_code, oak, on, pine, set_up_kiln, signed_in, starting,
}
import ./kinds
import ./lots { LotDetails }
import ./main { play }
import ./offers { Boards }
import ./people
import ./planning { RunPlan }
import ./recording { DryingDates, FinishDate, ListedLot, LoadingList }
import ./reset

// This fails if a user can see or change what's another's, or use what's only for staff. It finds
// each export by itself. The list has what everyone is meant to share.
test "each route keeps users apart" with scenarios {
  set_time_limit(5m)
  access_test.run(play, set_up_users, [
    :shared("/_calls/account/join"),
    :shared("/_calls/reset/*"),
    :shared("/_calls/kinds/list"),
    :shared("/_calls/calendar/current"),
    :shared("/_calls/board/*"),
    :shared("/_calls/offers/for_new_lot"),
    :shared("/_calls/lots/add"),
    :shared_input("/_calls/lots/move_to", "run"),
    :shared_input("/_calls/lots/change", "bundles"),  // a count, which can look like an id
  ])
}

// The test above lets a `:shared` route send anything. This one plays a scene twice, changing only
// a secret, and fails if any route then sends an outsider something different.
test "only staff can tell what a member's email address is" with scenarios {
  set_time_limit(5m)
  two_worlds.run(play, worlds => {
    (admin, (bo, _)) = (set_up_kiln(runs: 2), invited("bo"))
    _ = worlds.secretly_either(
      owner: admin,
      outsiders: [copy bo, anonymous()],
      () => admin.post_call(Server.people.invite("Ann", "ann@example.com", :buyer)),
      () => admin.post_call(Server.people.invite("Ann", "amy@example.com", :buyer)),
    )
    pry(bo)
  })
}

test "a buyer can't tell whose another lot is, or what it's for" with scenarios {
  set_time_limit(5m)
  two_worlds.run(play, worlds => {
    (master, ann, amy, bo) = (set_up_kiln(runs: 2), joined("ann"), joined("amy"), joined("bo"))
    _ = worlds.secretly_either(
      owner: master,
      outsiders: [copy bo, anonymous()],
      () => ann.post_call(adding(1, pine, 2, "03-10", job: "Shelves")),
      () => amy.post_call(adding(1, pine, 2, "03-10", job: "Wardrobe")),
    )
    expect bo.send(adding(1, oak, 1, "12-01")) fails e and e.message.contains("Lot 1 in run 1")
    _ = bo.send(adding(1, pine, 1, "12-01"))
    pry(bo)
  })
}

test "nor can they once it's drying, dried or taken out, or tell why it was taken out"
    with scenarios {
  set_time_limit(5m)
  two_worlds.run(play, worlds => {
    (master, ann, amy, bo) = (set_up_kiln(runs: 3), joined("ann"), joined("amy"), joined("bo"))
    _ = worlds.secretly_either(
      owner: master,
      outsiders: [copy bo, anonymous()],
      () => fill_the_kiln(master, ann, job: "Shelves", reason: "Too wet"),
      () => fill_the_kiln(master, amy, job: "Wardrobe", reason: "Not paid for"),
    )
    _ = bo.send(adding(3, pine, 1, "12-01"))
    pry(bo)
  })
}

// Leaves lot 1 dried, lot 2 drying, and lot 3 taken out.
fn fill_the_kiln(master: TestClient, buyer: TestClient, job: Str, reason: Str) -> Reply {
  for run in 1..=3 {
    _ = buyer.send(adding(run, pine, 2, if run == 1 { "03-10" } else { "12-01" }, job))
  }

  master.send(starting(master, 1))
  master.send(Server.recording.finish(1, on("03-01")))
  master.send(starting(master, 2))
  master.post_call(Server.lots.take_out(3, 3, reason))
}

// Has Bo and a visitor make the calls whose arguments `two_worlds` can't make up. They aim at lot 1
// and run 1, and guess one world's secret where a call lets them.
fn pry(bo: TestClient) {
  boards = Boards { kind: oak, bundles: 1, needed_by: on("12-01") }
  guess = LotDetails { kind: pine, bundles: 2, needed_by: on("03-10"), job: "Shelves" }
  listed =
    [1, 2].map(number => ListedLot { number, kind: pine, bundles: 2, joined_on: on("03-01") })
  loading = Seen.of(LoadingList { run: 1, lots: listed, days: 7 })
  dates = DryingDates { started_on: on("03-01"), due_on: on("03-08") }
  finish = FinishDate { finished_on: on("03-01") }
  for outsider in [copy bo, anonymous()] {
    _ = outsider.post_call(Server.offers.for_new_lot(boards))
    _ = outsider.post_call(Server.lots.add(1, boards, guess.job))
    _ = outsider.post_call(Server.lots.change(1, Edit.of(guess, guess)))
    _ = outsider.post_call(Server.planning.reorder([1, 2], [2, 1], ""))
    _ = outsider.post_call(Server.recording.start(loading, "", on("03-01")))
    _ = outsider.post_call(Server.recording.revise(2, "", Edit.of(dates, dates)))
    _ = outsider.post_call(Server.recording.correct_finish(1, "", Edit.of(finish, finish)))

    // A reset signs its member out, so each outsider resets a second account.
    second_account: Text = "other-{outsider.name}"
    (_, since) = (joined(second_account), checkpoint())
    outsider.send(Server.reset.send_link("{second_account}@example.com"))
    outsider.send(Server.reset.set_password(mailed_code(second_account, since), "another-password"))
  }
}

// List what a lower role may use after `except`, so that a route that's added later is refused too.
const only_for_admins = """
  /_calls/people/* except /_calls/people/list /_calls/people/invite /_calls/people/withdraw
  /_calls/people/set_disabled
  """

// This is called for each of two users, on one server. If the test can't make an export work, it
// prints a line to add here, and a release waits for that.
fn set_up_users(name: Str) -> Customer {
  (user, signed_out, admin) = (joined(name), joined("old-{name}"), signed_in("admin"))
  expect signed_out.post("/_calls/sign_out", "").status() == 204
  ((clerk, _), (leaver, leaver_id)) =
    (invited("clerk-{name}", :master), invited("left-{name}", :master))
  use_the_kiln(admin, user, name)
  Customer {
    people: [user],
    staff: [copy admin, copy clerk],  // They may see every user's data.
    staff_only: [
      "/_calls/people/*",
      "/_calls/planning/*",
      "/_calls/recording/*",
      "/_calls/lots/take_out",
      "/_calls/time_zone/*",
      "/_calls/kinds/* except /_calls/kinds/list",
      "/_calls/calendar/* except /_calls/calendar/current",
    ],
    refused: [(signed_out, "/_calls/account/my_name"), (clerk, only_for_admins)],
    leavers: [(leaver, admin.new_call(Server.people.set_disabled(leaver_id, true)))],
  }
}

// Does everything that can be done to a lot, and leaves one of this buyer's in a queued run.
fn use_the_kiln(master: TestClient, buyer: TestClient, name: Str) {
  master.send(Server.kinds.add("Kind {master.send(Server.kinds.list()).size}", 7))
  run = master.send(Server.planning.add_run(RunPlan { capacity: 500 }))

  details = LotDetails { kind: pine, bundles: 1, needed_by: on("12-01"), job: "Chairs for {name}" }
  lot = buyer.send(adding(run, pine, 1, "12-01", job: details.job))
  _ = buyer.send(Server.lots.change(lot, Edit.of(details, details)))
  master.send(Server.lots.take_out(lot, run, "No boards from {name}"))
  buyer.send(Server.lots.move_to(lot, run))
  buyer.send(Server.lots.withdraw(buyer.send(adding(run, pine, 1, "12-01"))))
}
