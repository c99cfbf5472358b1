// What the scenes share, apart from `play`, which is in main.tests. Each scene starts on Monday,
// March 1, 2027.
//
// `Server.FILE.NAME(…)` makes the call that the page would. A client's `send` sends it and returns
// the result, or fails as it would on the page. `post_call` returns the whole reply.
import calls { Edit, ExportCall, Seen }
import test_tabs { BrowserTab, css }
import time { Date }
import server/scenarios {
  Checkpoint, TestClient, anonymous, as_user, becomes_true, checkpoint, last_as_reply, wait,
}
import ./account
import ./board
import ./calendar { ClosureDetails, RoutineDetails }
import ./kinds { KindDetails }
import ./lots { LotDetails }
import ./offers { Boards }
import ./people
import ./planning { RunPlan }
import ./recording { DryingDates, ListedLot, LoadingList }
import ./records { Changeover, ClosureKind, DryingDays, Weekdays }
import ./reset
import ./roles { Role }
import ./wording

// Takes a month and a day of 2027, as in "03-15".
pub fn on(month_and_day: Str) -> Date {
  Date.parse("2027-{month_and_day}") else panic("not a date")
}

// ## People and their mail

// The settings in `play` add an admin, who is `signed_in("admin")`.
pub fn signed_in(name: Str) -> TestClient {
  signing_in = Server.account.sign_in("{name}@example.com", "a-password")
  as_user(name).with_login(anonymous().post_call(signing_in))
}

// Returns someone whom the admin has invited, and their account's id.
pub fn invited(name: Str, role: Role = :buyer) -> (TestClient, Text) {
  (admin, since) = (signed_in("admin"), checkpoint())
  admin.send(Server.people.invite(name, "{name}@example.com", role))
  anonymous().send(Server.reset.set_password(mailed_code(name, since), "a-password"))
  (signed_in(name), id_of(admin, name))
}

pub fn joined(name: Str) -> TestClient { invited(name).0 }

pub fn id_of(staff: TestClient, name: Str) -> Text {
  everyone = staff.send(Server.people.list())
  copy (everyone.first_where(it => it.email == "{name}@example.com") else panic("not listed")).id
}

// Returns the code in the newest mail to them, which starts with a link that ends in it.
pub fn mailed_code(name: Str, since: Checkpoint) -> Text {
  to_them: Text = "MAIL {name.lower_ascii()}@example.com"
  expect becomes_true(20s, () => not since.outgoing_calls(to_them).is_empty())
  line = copy last_as_reply(since.outgoing_calls(to_them)).body.lines()[0]
  Text(line.cut('#').1 else panic("no link"))
}

// The first sentence of each mail to them, sorted.
pub fn mail_to(name: Str, since: Checkpoint) -> List<Text> {
  wait(10s)
  since.outgoing_calls("MAIL {name}@example.com").map(call => Text(call.body.cut('.').0)).sorted()
}

// ## Kilns

pub const pine = 1
pub const ash = 2
pub const oak = 3
pub const larch = 4  // Only `weekday_kiln` has this one.

// In the order of their ids.
const usual_kinds: List<KindDetails> = [
  KindDetails { name: "Pine", days: 7 },
  KindDetails { name: "Ash", days: 14 },
  KindDetails { name: "Oak", days: 28 },
  KindDetails { name: "Larch", days: 12 },
]

fn adding_kind(id: Int) -> ExportCall<()> {
  Server.kinds.add(usual_kinds[id - 1].name, usual_kinds[id - 1].days)
}

// Adds the kinds and queues runs of ten bundles. Returns the admin, who acts as kiln master.
pub fn set_up_kiln(runs: Int) -> TestClient {
  master = signed_in("admin")
  for kind in [pine, ash, oak] { master.send(adding_kind(kind)) }
  for _ in 0..runs {
    _ = master.send(Server.planning.add_run(RunPlan { capacity: 10 }))
  }

  master
}

// Three runs, with a lot of one bundle for each run and kind that's listed. Unless its calendar is
// untouched, this kiln works Monday to Friday, with a changeover of 2 days.
pub fn weekday_kiln(lots: [(Int, Int)], is_untouched: Bool = false) -> TestClient {
  master = set_up_kiln(runs: 3)
  master.send(adding_kind(larch))
  if not is_untouched { _ = master.send(setting_routine(master, [1, 2, 3, 4, 5], 2)) }
  for (run, kind) in lots { _ = master.send(adding(run, kind, 1, "12-01")) }
  master
}

pub data People { master: TestClient, ann: TestClient, bo: TestClient }

// Run 1 is drying until March 10. Run 2 has room for 4 and is ready on March 24, and run 3 is full
// and is ready on March 31. Run 4 is empty, and can't start before April 5.
pub fn busy_kiln() -> People {
  (master, ann, bo) = (set_up_kiln(runs: 3), joined("ann"), joined("bo"))
  _ = master.send(Server.planning.add_run(RunPlan { capacity: 10, not_before: on("04-05") }))
  _ = ann.send(adding(1, pine, 5, "03-12", job: "Table"))
  _ = bo.send(adding(1, pine, 3, "03-13", job: "Stools"))
  master.send(starting(master, 1, "02-10"))
  _ = master.send(revising(1, ("02-10", "02-17"), due_on: "03-10"))
  _ = ann.send(adding(2, pine, 4, "04-10", job: "Shelves"))
  _ = bo.send(adding(2, ash, 2, "05-01", job: "Chairs"))
  _ = bo.send(adding(3, pine, 10, "04-14", job: "Beds"))
  People { master, ann, bo }
}

// ## Lots

pub fn adding(run: Int, kind: Int, bundles: Int, needed_by: Str, job: Str = "") -> ExportCall<Int> {
  Server.lots.add(run, Boards { kind, bundles, needed_by: on(needed_by) }, job)
}

// What a lot's form opens with, for this person.
pub fn details_of(person: TestClient, number: Int) -> LotDetails {
  lot = person.send(Server.board.one_lot(number))
  LotDetails { kind: lot.kind, bundles: lot.bundles, needed_by: lot.needed_by, job: lot.job }
}

// The call that changes just what's given, from the lot that this person sees now.
pub fn changing(
  person: TestClient,
  number: Int,
  kind: Int? = none,
  bundles: Int? = none,
  needed_by: Str? = none,
  job: Str? = none,
) -> ExportCall<LotDetails> {
  was = details_of(person, number)
  Server.lots.change(number, Edit.of(was, LotDetails {
    kind: kind else was.kind,
    bundles: bundles else was.bundles,
    needed_by: needed_by.map(day => on(day)) else was.needed_by,
    job: job else was.job,
  }))
}

// ## The kiln master's calls

// The call that changes just what's given, from the kind as the kiln was set up.
pub fn changing_kind(
  id: Int,
  name: Str? = none,
  days: DryingDays? = none,
  is_offered: Bool = true,
  accepted_warning: Str = "",
) -> ExportCall<KindDetails> {
  was = usual_kinds[id - 1]
  edited = KindDetails { name: name else was.name, days: days else was.days, is_offered }
  Server.kinds.change(id, accepted_warning, Edit.of(was, edited))
}

// The call that changes the routine from the one that this person sees now.
pub fn setting_routine(
  person: TestClient,
  weekdays: Weekdays,
  changeover: Changeover,
  accepted_warning: Str = "",
) -> ExportCall<RoutineDetails> {
  seen = person.send(Server.calendar.current()).routine
  Server.calendar.change_routine(accepted_warning, Edit.of(seen, RoutineDetails {
    weekdays,
    changeover,
  }))
}

pub fn closing(
  kind: ClosureKind,
  first_day: Str,
  last_day: Str,
  name: Str = "Closed",
  accepted_warning: Str = "",
) -> ExportCall<Int> {
  details = ClosureDetails { name, kind, first_day: on(first_day), last_day: on(last_day) }
  Server.calendar.add_closure(accepted_warning, details)
}

// The call that starts a run with the lots that this person sees in it now. It answers the question
// about lots that joined on or after that day, so it's refused if any has changed or left since.
pub fn starting(person: TestClient, number: Int, day: Str = "03-01") -> ExportCall<()> {
  loading = loading_list(person, number)
  late = loading.lots.filter_map(lot => {
    joined_on = try lot.joined_on
    if joined_on >= on(day) { some((lot.number, joined_on)) } else { none }
  })

  Server.recording.start(Seen.of(loading), question_naming(late), on(day))
}

pub fn loading_list(person: TestClient, number: Int) -> LoadingList {
  run = person.send(Server.board.one_run(number))
  lots = run.lots.map(lot => ListedLot {
    number: lot.number,
    kind: lot.kind,
    bundles: lot.bundles,
    joined_on: lot.joined_on,
  })

  LoadingList { run: number, lots, days: run.days }
}

// What the kiln master is asked about these lots, which joined on these days.
pub fn question_naming(lots: [(Int, Date)]) -> Text {
  if lots.is_empty() { return "" }
  named = lots.map(((lot, day)) => "Lot {lot} joined on {wording.date(day)}. ").join("")
  named + if lots.size == 1 { "Is it really in the kiln?" } else { "Are they really in the kiln?" }
}

// How the question ends if a lot has changed or left.
pub const advice =
  "The run will start as it's listed. If other boards are inside, revise its due day."

// The call that changes just what's given, from a drying run's start and due day as they were.
pub fn revising(
  number: Int,
  was: (Str, Str),
  started_on: Str? = none,
  due_on: Str? = none,
) -> ExportCall<DryingDates> {
  seen = DryingDates { started_on: on(was.0), due_on: on(was.1) }
  revised = DryingDates { started_on: on(started_on else was.0), due_on: on(due_on else was.1) }
  Server.recording.revise(number, "", Edit.of(seen, revised))
}

// ## Reading the schedule

// A line for each unfinished run, with its load and its days in the kiln.
pub fn runs_seen_by(person: TestClient) -> List<Text> {
  person.send(Server.board.current()).runs.map(run => {
    "{run.number}: {run.load}/{run.plan.capacity} {run.span.start} {run.span.ready}".replace(
      "2027-",
      "",
    )
  })
}

// The same, without the loads.
pub fn dates_seen_by(person: TestClient) -> List<Text> {
  runs = person.send(Server.board.current()).runs
  runs.map(run => "{run.number}: {run.span.start} {run.span.ready}".replace("2027-", ""))
}

// ## On the page

pub fn sign_in_by_form(tab: BrowserTab, name: Str, password: Str) {
  tab.type("Email", "{name}@example.com")
  tab.type("Password", password)
  tab.click("Sign in")
}

pub fn describe_lot(buyer: TestClient, kind: Int, bundles: Int, needed_by: Str) -> BrowserTab {
  tab = buyer.open_tab("/")
  tab.click("Add a lot")
  tab.type("Kind of board", "{kind}")
  tab.type("Bundles", "{bundles}")
  tab.type("Needed by", "2027-{needed_by}")
  tab
}

// The calendar is the chart's first child, so the first run's line is its second.
pub fn drawn(tab: BrowserTab, line: Int, part: Str) -> Text {
  style = tab.attribute(css(".line:nth-child({line + 1}) .{part}"), "style") else ""
  style.replace(" ", "").replace(";", " ").trim()
}
