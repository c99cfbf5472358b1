// Plays random seasons against the real server, with two buyers and a kiln master who has lots too.
// The server has to accept, refuse, warn and mail just as plain_kiln.tests would. After each step,
// this also looks for harm in what the screens would show, without asking that model.
import calls { Edit, Seen }
import random
import time { Date }
import server/scenarios { Reply, TestClient, checkpoint, wait }
import ./board { Board, ShownLot }
import ./calendar { ClosureDetails, RoutineDetails, ShownCalendar }
import ./helpers { advice, joined, loading_list, on, question_naming, set_up_kiln, signed_in }
import ./kinds { KindDetails }
import ./lots { LotDetails }
import ./main { play }
import ./offers { Boards }
import ./plain_kiln { Closure, Deed, Drying, Kiln, Lot, Run, days_after }
import ./planning { RunPlan }
import ./recording { DryingDates, FinishDate }
import ./records { ClosureKind, Weekday }
import ./time_zone
import ./wording

with scenarios

table Step       | weight: Int | is_by_buyer: Bool {
  add            | 8           | true
  move           | 4           | true
  redate         | 3           | true
  correct        | 4           | true
  withdraw       | 1           | true
  take_out       | 1           | false
  reorder        | 1           | false
  replan         | 2           | false
  set_days       | 1           | false
  revise         | 2           | false
  remove_run     | 1           | false
  set_zone       | 2           | false
  set_routine    | 2           | false
  add_closure    | 2           | false
  remove_closure | 1           | false
  work_the_doors | 3           | false
  correct_finish | 3           | false
  pass_days      | 2           | false
}

test "a season goes as the plain model says, and no buyer overfills a run or makes a lot late" (
  seed: u8,
) {
  set_time_limit(10m)
  play(() => { _ = play_season(seed, steps: 60) })
}

// Without this, the seasons could pass while hardly anything happened in them. Few seeds reach all
// of this, so a change to what's drawn may need another.
test "a long season has every kind of step, both accepted and refused" {
  set_time_limit(10m)
  play(() => {
    season = play_season(65, steps: 550)
    expect Step.all.filter(step => season.outcomes.has((step, true))) == Step.all
    expect Step.all.filter(step => not season.outcomes.has((step, false))) == [:pass_days]
    expect Step.all.filter(step => season.warned_steps.has(step)) == [
      :reorder, :replan, :set_days, :revise, :set_zone, :set_routine, :add_closure, :work_the_doors,
      :correct_finish,
    ]
  })
}

const names: List<Text> = ["Admin", "ann", "bo"]

type Season {
  people: List<TestClient>,  // in the order of `names`
  dice: random.Rng,
  kiln: Kiln,
  step: Step = :add,
  warning: Text = "",                   // what the kiln master accepted in this step
  outcomes: Set<(Step, Bool)> = Set(),  // each step, and whether it was accepted
  warned_steps: Set<Step> = Set(),
  closures_added: Int = 0,
  mail: List<(Text, Text)> = [],  // who should have been told what
}

fn play_season(seed: u8, steps: Int) -> Season {
  var season = Season {
    people: [set_up_kiln(runs: 3), joined("ann"), joined("bo")],
    dice: random.new(u64(seed)),
    kiln: Kiln { today: on("03-01"), queue: [1, 2, 3].map(number => Run { number }) },
  }

  since = checkpoint()
  var before = season.master().send(Server.board.current())
  for _ in 0..steps {
    season.take_a_step()
    after = season.master().send(Server.board.current())
    check_is_possible(after)
    check_keeps_calendar(after, season.master().send(Server.calendar.current()))
    if season.step.is_by_buyer and before.runs[0].status is :drying {
      expect after.runs[0] == before.runs[0]
    }

    if season.step is not :pass_days { check_no_surprises(before, after, season.warning) }
    check_nothing_slips_in(before, after, season.warning)
    season.check_what_someone_sees()
    before = after
  }

  wait(10s)
  for name in names {
    sent = since.outgoing_calls("MAIL {name.lower_ascii()}@example.com")
    expect sent.map(call => Text(call.body.cut('.').0)).sorted()
      == season.mail.filter(it => it.0 == name).map(it => it.1).sorted()
  }

  season
}

fn Season.take_a_step(edit self) {
  @step = @one_of(Step.all.flat_map(step => List.filled(step.weight, step)))
  if @kiln.lots.is_empty() { @step = :add }
  @warning = ""
  match @step {
    :add => @add()
    :move => @move()
    :redate => @redate()
    :correct => @correct()
    :withdraw => @withdraw()
    :take_out => @take_out()
    :reorder => @reorder()
    :replan => @replan()
    :set_days => @set_days()
    :revise => @revise()
    :remove_run => @remove_run()
    :set_zone => @set_zone()
    :set_routine => @set_routine()
    :add_closure => @add_closure()
    :remove_closure => @remove_closure()
    :work_the_doors => @work_the_doors()
    :correct_finish => @correct_finish()
    :pass_days => @pass_days()
  }
}

// ## What buyers do

// The server does just what it offered to.
fn Season.add(edit self) {
  (buyer, job) = (@one_of(names), @some_job())
  (kind, bundles, place) = (@dice.below(3) + 1, @dice.below(5) + 1, @dice.below(@kiln.queue.size))
  undated = Lot {
    buyer,
    run: @kiln.queue[place].number,
    kind,
    bundles,
    needed_by: @kiln.today,
    job,
    joined_on: @kiln.today,
  }

  needed_by = if @dice.below(20) == 0 {
    days_after(@kiln.today, -1)
  } else {
    @some_date_for(0, undated)
  }

  lot = Lot { ..undated, needed_by }
  (client, boards) = (@client(buyer), Boards { kind, bundles, needed_by })
  offers = client.send(Server.offers.for_new_lot(boards))
  expect offers.map(it => it.run) == @kiln.queue.map(run => run.number)
  offer = offers[place]
  is_allowed = @kiln.is_offered[kind - 1] and @with_lot(0, lot).is_sound_from(offer.run)
  expect (offer.refusal is none) == is_allowed
  @outcomes.add((@step, is_allowed))

  call = Server.lots.add(offer.run, boards, job)
  if offer.refusal is some(reason) {
    expect client.send(call) fails e and e.message.ends_with(reason)
  } else {
    number = client.send(call)
    expect client.send(Server.board.one_lot(number)).ready_on == offer.ready_on
    @kiln.lots[number] = lot
  }
}

fn Season.move(edit self) {
  (caller, number, lot) = @some_lot()
  run = @one_of(@kiln.ready_dates().keys())
  joined_on = if lot.run == run { lot.joined_on } else { @kiln.today }
  var tried = @with_lot(number, Lot { ..lot, run, joined_on })
  if lot.run != run {
    tried.deeds.push(Deed { kind: :left_its_run, number, was: lot, day: @kiln.today })
  }

  is_allowed = @kiln.may_change(caller, number) and (lot.run == run or tried.is_sound_from(run))
  @settle(@client(caller).post_call(Server.lots.move_to(number, run)), is_allowed, tried)
}

fn Season.redate(edit self) {
  (caller, number, lot) = @some_lot()
  @change(caller, number, Lot { ..lot, needed_by: @some_date_for(number, lot), job: @some_job() })
}

fn Season.correct(edit self) {
  (caller, number, was) = @some_lot()
  kind = @one_of([was.kind, @dice.below(3) + 1])
  bundles = @one_of([was.bundles, max(1, was.bundles - 1), @dice.below(8) + 1])
  lot = Lot { ..was, kind, bundles }
  needed_by = @one_of([was.needed_by, @some_date_for(number, lot)])
  @change(caller, number, Lot { ..lot, needed_by })
}

fn Season.change(edit self, caller: Str, number: Int, lot: Lot) {
  was = @kiln.lot(number)
  var tried = @with_lot(number, lot)
  if (lot.kind, lot.bundles) != (was.kind, was.bundles) {
    tried.deeds.push(Deed { kind: :changed_boards, number, was, day: @kiln.today })
  }

  is_allowed = @kiln.may_change(caller, number) and tried.allows_correction(number, was)
  change = Edit.of(details_of(was), details_of(lot))
  @settle(@client(caller).post_call(Server.lots.change(number, change)), is_allowed, tried)
}

fn details_of(lot: Lot) -> LotDetails {
  LotDetails { kind: lot.kind, bundles: lot.bundles, needed_by: lot.needed_by, job: lot.job }
}

fn Season.withdraw(edit self) {
  (caller, number, was) = @some_lot()
  var tried = copy @kiln
  tried.deeds.push(Deed { kind: :left_its_run, number, was, day: @kiln.today })
  _ = tried.lots.swap_remove(number)
  reply = @client(caller).post_call(Server.lots.withdraw(number))
  @settle(reply, @kiln.may_change(caller, number), tried)
}

// ## What the kiln master does

fn Season.take_out(edit self) {
  (_, number, lot) = @some_lot()
  run = lot.run else @kiln.queue[0].number
  is_allowed = lot.run == run and @kiln.place(run) is not none
  reply = @master().post_call(Server.lots.take_out(number, run, "It never arrived."))
  @settle(reply, is_allowed, @with_lot(number, Lot { ..lot, run: none }))
  if is_allowed { @expect_mail(number, "was taken out of its run") }
}

fn Season.reorder(edit self) {
  var tried = copy @kiln
  @dice.shuffle(edit tried.queue)
  (was, order) = (@kiln.queue.map(run => run.number), tried.queue.map(run => run.number))
  @settle_with_warning(tried, warning => Server.planning.reorder(was, order, warning))
}

fn Season.replan(edit self) {
  place = @dice.below(@kiln.queue.size)
  Run { number, capacity, not_before } = @kiln.queue[place]
  plan = RunPlan { capacity: @dice.below(10) + 3, not_before: @some_day(40) }
  change = Edit.of(RunPlan { capacity, not_before }, plan)
  var tried = copy @kiln
  tried.queue[place] = Run { number, capacity: plan.capacity, not_before: plan.not_before }
  if plan.capacity < @kiln.load(number) {
    @settle(@master().post_call(Server.planning.change_run(number, "", change)), false, tried)
  } else {
    @settle_with_warning(tried, warning => Server.planning.change_run(number, warning, change))
  }
}

fn Season.set_days(edit self) {
  listed = @one_of(@master().send(Server.kinds.list()))
  (days, is_offered) = (@dice.below(35) + 1, not listed.kind.is_offered or @dice.below(3) > 0)
  change = Edit.of(listed.kind, KindDetails { ..listed.kind, days, is_offered })
  var tried = copy @kiln
  tried.is_offered[listed.id - 1] = is_offered
  tried.kind_days[listed.id - 1] = days
  @settle_with_warning(tried, warning => Server.kinds.change(listed.id, warning, change))
}

fn Season.revise(edit self) {
  Drying { number, started_on, due_on, least_days } = @kiln.drying else return
  days = @one_of([least_days - 1, least_days, @dice.below(50) + 1, @dice.below(50) + 1])
  dates = DryingDates { started_on, due_on: days_after(started_on, days) }
  change = Edit.of(DryingDates { started_on, due_on }, dates)
  tried = Kiln { ..@kiln, drying: Drying { number, started_on, due_on: dates.due_on, least_days } }
  if days < least_days {
    @settle(@master().post_call(Server.recording.revise(number, "", change)), false, tried)
  } else {
    @settle_with_warning(tried, warning => Server.recording.revise(number, warning, change))
  }
}

fn Season.remove_run(edit self) {
  number = @one_of(@kiln.ready_dates().keys())
  tried = Kiln { ..@kiln, queue: @kiln.queue.filter(run => run.number != number) }
  is_allowed = @kiln.load(number) == 0
  @settle(@master().post_call(Server.planning.remove_run(number)), is_allowed, tried)
  if is_allowed { @queue_a_run() }
}

// A season's steps are just after 09:00 in UTC, when it's still the day before in Hawaii.
fn Season.set_zone(edit self) {
  (zone, days) = if @kiln.zone == "UTC" { ("Pacific/Honolulu", -1) } else { ("UTC", 1) }
  tried = Kiln { ..@kiln, zone, today: days_after(@kiln.today, days) }
  if @kiln.last_recorded_on is some(day) and day > tried.today {
    @settle(@master().post_call(Server.time_zone.set("", zone)), false, tried)
  } else {
    @settle_with_warning(tried, warning => Server.time_zone.set(warning, zone))
  }
}

fn Season.set_routine(edit self) {
  weekdays: List<Int> = @one_of<List<Int>>([[1, 2, 3, 4, 5, 6, 7], [1, 2, 3, 4, 5], [2, 4, 6], [7]])
  changeover = @one_of([0, 1, 2, 3, 14])
  change = Edit.of(
    RoutineDetails {
      weekdays: @kiln.weekdays.map(it => Weekday(it)),
      changeover: @kiln.changeover,
    },
    RoutineDetails { weekdays: weekdays.map(it => Weekday(it)), changeover },
  )

  tried = Kiln { ..@kiln, weekdays, changeover }
  @settle_with_warning(tried, warning => Server.calendar.change_routine(warning, change))
}

fn Season.add_closure(edit self) {
  first_day = days_after(@some_day(60), -8)
  (last_day, is_shutdown) = (days_after(first_day, @dice.below(10) - 1), @dice.below(2) == 0)
  kind: ClosureKind = if is_shutdown { :shutdown } else { :holiday }
  details = ClosureDetails { name: "Closed", kind, first_day, last_day }
  id = @closures_added + 1
  var tried = copy @kiln
  tried.closures[id] = Closure { first_day, last_day, is_shutdown }
  if last_day < max(first_day, @kiln.today) {
    @settle(@master().post_call(Server.calendar.add_closure("", details)), false, tried)
  } else {
    @settle_with_warning(tried, warning => Server.calendar.add_closure(warning, details))
  }

  if @kiln.closures.has(id) { @closures_added = id }
}

fn Season.remove_closure(edit self) {
  id = @dice.below(@closures_added + 1) + 1
  var tried = copy @kiln
  is_allowed = tried.closures.swap_remove(id) is not none
  @settle(@master().post_call(Server.calendar.remove_closure(id)), is_allowed, tried)
}

fn Season.work_the_doors(edit self) {
  some_days_ago = days_after(@kiln.today, -@dice.below(4))
  if copy @kiln.drying is some(Drying { number, started_on, .. }) {
    finished_on = max(started_on, some_days_ago)
    reply = @master().post_call(Server.recording.finish(number, finished_on))
    @settle(reply, true, Kiln {
      ..@kiln,
      drying: none,
      last_recorded_on: finished_on,
      last_finished_on: finished_on,
      finished: @kiln.finished + [(number, started_on)],
    })

    for lot in @kiln.lots_in(number) {
      dry_on = days_after(started_on, @kiln.kind_days[@kiln.lot(lot).kind - 1])
      @expect_mail(lot, if finished_on < dry_on { "came out early" } else { "is dry" })
    }

    return
  }

  @start(max(some_days_ago, @kiln.last_recorded_on else some_days_ago))
}

// This is usually for the last run to have finished.
fn Season.correct_finish(edit self) {
  (last, _) = @kiln.finished.last() else return
  number = if @dice.below(5) == 0 { @one_of(@kiln.finished).0 } else { last }
  day = days_after(@kiln.today, @one_of([1, 0, 0, -1, -2, -5]))
  seen = FinishDate { finished_on: @master().send(Server.board.one_run(number)).span.ready }
  change = Edit.of(seen, FinishDate { finished_on: day })
  tried = Kiln { ..@kiln, last_recorded_on: day, last_finished_on: day }
  if @kiln.may_correct_finish(number, day) {
    @settle_with_warning(tried, warning => Server.recording.correct_finish(number, warning, change))
  } else {
    @settle(@master().post_call(Server.recording.correct_finish(number, "", change)), false, tried)
  }
}

// The kiln master is asked about just the lots that may not be as listed, and may go back.
fn Season.start(edit self, started_on: Date) {
  number = @kiln.queue[0].number
  least_days = @kiln.days(number)
  drying = Drying { number, started_on, due_on: days_after(started_on, least_days), least_days }
  tried = Kiln { ..@kiln, drying, queue: @kiln.queue[1..], last_recorded_on: started_on }
  seen = Seen.of(loading_list(@master(), number))
  is_allowed = @kiln.load(number) > 0
  question = if is_allowed { question_at(@kiln, number, started_on) } else { "" }
  if not question.is_empty() {
    refusal = @master().post_call(Server.recording.start(seen, "", started_on))
    @settle(refusal, false, tried)
    @warned_steps.add(@step)
    expect refusal.contains("\"{question}\"")
    if @dice.below(4) == 0 { return }
  }

  @settle(
    @master().post_call(Server.recording.start(seen, question, started_on)),
    is_allowed,
    tried,
  )
  @warning = question
  if is_allowed { @queue_a_run() }
}

fn question_at(kiln: Kiln, run: Int, started_on: Date) -> Text {
  var changes = List<Text>()
  for number in Set.of(kiln.deeds.map(it => it.number)).into_list().sorted() {
    if kiln.changed_since(run, started_on, number) is some(day) {
      changes.push("Lot {number} had its kind or bundles changed on {wording.date(day)}.")
    }

    left = kiln.left_since(run, started_on, number)
    if left.last()?.was is some(lot) and left.map(it => it.day).max() is some(day) {
      boards = "{wording.bundles(lot.bundles)} of {["Pine", "Ash", "Oak"][lot.kind - 1]}"
      changes.push("Lot {number} left on {wording.date(day)}, as {boards}.")
    }
  }

  joinings = question_naming(kiln.joined_since(run, started_on))
  if changes.is_empty() { joinings } else { "{joinings} {changes.join(" ")} {advice}".trim() }
}

fn Season.queue_a_run(edit self) {
  not_before = @one_of([none, some(@some_day(30))])
  number = @master().send(Server.planning.add_run(RunPlan { capacity: 10, not_before }))
  @kiln.queue.push(Run { number, not_before })
}

fn Season.pass_days(edit self) {
  days = @dice.below(3) + 1
  wait(24h * days)
  @people = names.map(name => signed_in(name.lower_ascii()))  // A session only lasts 30 days.
  @kiln.today = days_after(@kiln.today, days)
  @outcomes.add((@step, true))
}

// ## Checks

// A 500 would mean that only `State.rules` had stopped the call, and nobody was told why.
fn Season.settle(edit self, reply: Reply, is_allowed: Bool, tried: Kiln) {
  expect if is_allowed { reply.status() == 200 } else { 400 <= reply.status() < 500 }
  if is_allowed { @kiln = tried }
  @outcomes.add((@step, is_allowed))
}

// The kiln master is warned of just the lots that would be harmed, and sometimes thinks again.
fn Season.settle_with_warning<T: Owned>(
  edit self,
  tried: Kiln,
  call: fn(Text) -> calls.ExportCall<T>,
) {
  harmed = tried.harmed_since(@kiln)
  warning = harmed
    .map(lot => "Lot {lot} would be {tried.days_late(lot).with_noun("day", "days")} late.")
    .join(" ")
  if not harmed.is_empty() {
    refusal = @master().post_call(call(""))
    @settle(refusal, false, tried)
    @warned_steps.add(@step)
    expect refusal.contains("\"{warning}\"")
    if @dice.below(2) == 0 { return }
  }

  @settle(@master().post_call(call(warning)), true, tried)
  @warning = warning
  for lot in harmed { @expect_mail(lot, "will miss its date") }
}

fn Season.expect_mail(edit self, lot: Int, news: Str) {
  @mail.push((@kiln.lot(lot).buyer, "Lot {lot} {news}"))
}

fn Season.check_what_someone_sees(edit self) {
  viewer = @one_of(names)
  seen = @client(viewer).send(Server.board.current())
  expect seen.runs.map(run => (run.number, (run.span.start, run.span.ready)))
    == @kiln.plan().map((run, dates) => (run, dates))
  for run in seen.runs {
    if run.status is :queued { expect run.days == @kiln.days(run.number) }
    expect run.lots.map(lot => lot.number) == @kiln.lots_in(run.number)
  }

  for shown in lots_in(seen) {
    lot = @kiln.lot(shown.number)
    expect (shown.kind, shown.bundles, shown.needed_by) == (lot.kind, lot.bundles, lot.needed_by)
    expect shown.joined_on == lot.joined_on
    expect shown.days_late == @kiln.days_late(shown.number)
    expect shown.is_mine == (viewer == lot.buyer)
    may_know = viewer == lot.buyer or viewer == "Admin"
    expect "{shown.buyer}/{shown.job}" == if may_know { "{lot.buyer}/{lot.job}" } else { "/" }
  }
}

fn check_is_possible(kiln: Board) {
  for i, run in kiln.runs {
    expect run.lots.sum(lot => lot.bundles) == run.load <= run.plan.capacity
    expect run.span.ready >= kiln.today
    if i > 0 {
      expect run.status is :queued and run.span.start >= kiln.runs[i - 1].span.ready
    }

    // Once a run is drying, the kiln master may revise its date, and new drying days don't apply.
    if run.status is :queued { expect run.lots.all(lot => lot.days <= run.days) }
  }
}

// Nobody has to load or unload on a day off, or load a hot kiln, or dry through a shutdown.
fn check_keeps_calendar(kiln: Board, shown: ShownCalendar) {
  closures = shown.closures.map(it => it.closure)
  var last_out: Date? = none
  for run in kiln.runs {
    if run.lots.is_empty() { continue }
    (start, ready) = (run.span.start, run.span.ready)
    for day in if run.status is :queued { [start, ready] } else { [ready, ready] } {
      expect shown.routine.weekdays.has(day.weekday())
      expect not closures.any(it => it.first_day <= day <= it.last_day)
    }

    if run.status is :queued {
      expect closures.all(it => it.kind is :holiday or ready < it.first_day or it.last_day < start)
      if last_out is some(out) {
        expect time.days_between(out, start) >= shown.routine.changeover
      }
    }

    last_out = ready
  }
}

// Whoever acts, a lot only gets later past its date if the kiln master was warned of that.
fn check_no_surprises(before: Board, after: Board, warning: Str) {
  was_late = Map.of(lots_in(before), lot => (lot.number, lot.days_late))
  for lot in lots_in(after) {
    expect lot.days_late <= (was_late.get(lot.number) else 0)
      or warning.contains("Lot {lot.number} would be {lot.days_late} day")
  }
}

// Whoever acts, a lot only goes into the kiln if it joined before the start, or was confirmed.
fn check_nothing_slips_in(before: Board, after: Board, question: Str) {
  run = after.runs[0]
  if before.runs[0].status is :drying or run.status is not :drying { return }
  for lot in run.lots {
    expect (lot.joined_on is some(day) and day < run.span.start)
      or question.contains("Lot {lot.number} joined")
  }
}

fn lots_in(kiln: Board) -> List<ShownLot> { kiln.runs.flat_map(run => run.lots) }

// ## People and dice

fn Season.client(self, name: Str) -> TestClient {
  @people[names.find_where(it => it == name) else panic("a stranger")]
}

fn Season.master(self) -> TestClient { @client("Admin") }

fn Season.with_lot(self, number: Int, lot: Lot) -> Kiln {
  var tried = copy @kiln
  tried.lots[number] = lot
  tried
}

fn Season.one_of<T: Copy>(edit self, choices: [T]) -> T { choices[@dice.below(choices.size)] }
fn Season.some_day(edit self, within: Int) -> Date { days_after(@kiln.today, @dice.below(within)) }
fn Season.some_job(edit self) -> Text { "Job {@dice.below(1000)}" }

// This often leaves the lot no days to spare, so that the smallest delay makes it late.
fn Season.some_date_for(edit self, number: Int, lot: Lot) -> Date {
  if lot.run is some(run) and @dice.below(3) == 0 {
    return @with_lot(number, lot).ready_dates().get(run) else @kiln.today
  }

  @some_day(90)
}

// Gives someone who tries to change a recent lot, who is usually its buyer, and that lot.
fn Season.some_lot(edit self) -> (Text, Int, Lot) {
  numbers = @kiln.lots.keys().sorted()
  number = @one_of(numbers[max(0, numbers.size - 8)..])
  lot = @kiln.lot(number)
  (if @dice.below(4) == 0 { @one_of(names) } else { lot.buyer }, number, lot)
}
