// A plain model of the kiln, written from NOTES.md alone. season.tests compares the server with it,
// so it mustn't use any of the server's code.
import time { Date }

pub data Lot {
  buyer: Text,
  run: Int?,
  kind: Int,
  bundles: Int,
  needed_by: Date,
  job: Text,
  joined_on: Date,
}

// Something that a buyer did to a lot, which was as in `was` until then.
pub data Deed { kind: DeedKind, number: Int, was: Lot, day: Date }

pub type DeedKind = changed_boards | left_its_run

pub data Run { number: Int, capacity: Int = 10, not_before: Date? = none }
pub data Drying { number: Int, started_on: Date, due_on: Date, least_days: Int }
pub data Closure { first_day: Date, last_day: Date, is_shutdown: Bool }

pub data Kiln {
  today: Date,
  zone: Text = "UTC",
  last_recorded_on: Date? = none,  // the latest start or finish
  last_finished_on: Date? = none,
  finished: List<(Int, Date)> = [],  // each such run and its start, from the first to the last
  weekdays: List<Int> = [1, 2, 3, 4, 5, 6, 7],
  changeover: Int = 0,
  closures: Map<Int, Closure> = Map(),  // by id
  kind_days: List<Int> = [7, 14, 28],   // from kind 1
  is_offered: List<Bool> = [true, true, true],
  drying: Drying? = none,
  queue: List<Run>,
  lots: Map<Int, Lot> = Map(),  // by number
  deeds: List<Deed> = [],       // oldest first
}

pub fn days_after(day: Date, days: Int) -> Date { day.plus_days(days) else panic("not a date") }

pub fn Kiln.lots_in(self, run: Int) -> List<Int> {
  @lots.keys().filter(number => @lot(number).run == run).sorted()
}

pub fn Kiln.lot(self, number: Int) -> Lot { @lots.get(number) else panic("no such lot") }
pub fn Kiln.load(self, run: Int) -> Int { @lots_in(run).sum(number => @lot(number).bundles) }
pub fn Kiln.place(self, run: Int) -> Int? { @queue.find_where(it => it.number == run) }

pub fn Kiln.days(self, run: Int) -> Int {
  @lots_in(run).map(number => @kind_days[@lot(number).kind - 1]).max() else 0
}

// The lots that the kiln master has to confirm because of when they joined, with those days.
pub fn Kiln.joined_since(self, run: Int, started_on: Date) -> List<(Int, Date)> {
  @lots_in(run).map(number => (number, @lot(number).joined_on)).filter(it => it.1 >= started_on)
}

// This lot's departures from this run, if the latest of their days is on or after the start date.
pub fn Kiln.left_since(self, run: Int, started_on: Date, number: Int) -> List<Deed> {
  left = @deeds.filter(it => it.kind is :left_its_run and it.number == number and it.was.run == run)
  if left.any(it => it.day >= started_on) { left } else { [] }
}

// The latest day, from the start date on, on which a lot in this run or one that has since left it
// had its boards changed. What a lot did after it left is nothing to this run.
pub fn Kiln.changed_since(self, run: Int, started_on: Date, number: Int) -> Date? {
  var deeds = @deeds.filter(it => it.number == number)
  if not @lots_in(run).has(number) {
    if @left_since(run, started_on, number).is_empty() { return none }
    deeds.truncate(try deeds.find_last_where(it => it.kind is :left_its_run and it.was.run == run))
  }

  deeds.filter(it => it.kind is :changed_boards and it.day >= started_on).map(it => it.day).max()
}

fn Kiln.closures_on(self, day: Date) -> List<Closure> {
  @closures.values().filter(it => it.first_day <= day <= it.last_day)
}

fn Kiln.is_working(self, day: Date) -> Bool {
  @weekdays.has(day.weekday()) and @closures_on(day).is_empty()
}

fn Kiln.working_day_from(self, earliest: Date) -> Date {
  var day = earliest
  while not @is_working(day) { day = days_after(day, 1) }
  day
}

fn Kiln.may_start(self, run: Int, day: Date) -> Bool {
  @is_working(day)
    and day.through(@working_day_from(days_after(day, @days(run))))
      .all(inside => not @closures_on(inside).any(it => it.is_shutdown))
}

// When each unfinished run goes in and comes out, from the first to the last.
pub fn Kiln.plan(self) -> Map<Int, (Date, Date)> {
  var plan = Map<Int, (Date, Date)>(), day = @today, last_out = @last_finished_on
  if @drying is some(drying) {
    ready = @working_day_from(max(day, drying.due_on))
    plan[drying.number] = (drying.started_on, ready)
    last_out = ready
  }

  for run in @queue {
    day = max(day, run.not_before else day)
    if last_out is some(out) { day = max(day, days_after(out, @changeover)) }
    while not @may_start(run.number, day) { day = days_after(day, 1) }
    ready = @working_day_from(days_after(day, @days(run.number)))
    plan[run.number] = (day, ready)
    if @load(run.number) > 0 { last_out = ready }
  }

  plan
}

pub fn Kiln.ready_dates(self) -> Map<Int, Date> {
  Map.of(@plan().map((run, dates) => (run, dates.1)), it => it)
}

pub fn Kiln.days_late(self, number: Int) -> Int {
  lot = @lot(number)
  ready = @ready_dates().get(lot.run else return 0) else return 0
  max(0, time.days_between(lot.needed_by, ready))
}

// Whether this run is queued, has room for its lots, and has no late lot in it or after it.
pub fn Kiln.is_sound_from(self, run: Int) -> Bool {
  place = @place(run) else return false
  @load(run) <= @queue[place].capacity
    and @queue[place..].all(later => @lots_in(later.number).all(lot => @days_late(lot) == 0))
}

pub fn Kiln.may_change(self, buyer: Str, number: Int) -> Bool {
  lot = @lot(number)
  lot.buyer == buyer and if lot.run is some(run) { @place(run) is not none } else { true }
}

pub fn Kiln.may_correct_finish(self, run: Int, day: Date) -> Bool {
  (last, started_on) = @finished.last() else return false
  run == last and @drying is none and started_on <= day <= @today
}

// Whether a lot that was `was` may be corrected to what it is in this kiln.
pub fn Kiln.allows_correction(self, number: Int, was: Lot) -> Bool {
  lot = @lot(number)
  if lot.kind != was.kind and not @is_offered[lot.kind - 1] { return false }
  if lot.needed_by < was.needed_by and (lot.needed_by < @today or @days_late(number) > 0) {
    return false
  }

  run = lot.run else return true
  is_slower = @kind_days[lot.kind - 1] > @kind_days[was.kind - 1]
  if is_slower or lot.bundles > was.bundles { @is_sound_from(run) } else { true }
}

// The lots that are later than they were, past their dates, in the order that they come out.
pub fn Kiln.harmed_since(self, before: Kiln) -> List<Int> {
  booked = @ready_dates().keys().flat_map(run => @lots_in(run))
  booked.filter(lot => @days_late(lot) > before.days_late(lot))
}
