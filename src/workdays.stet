// Which days are worked, and when the calendar lets a run go into the kiln and come out. Nothing
// here knows about the store. Days are counted from 1970, as `time.Date.day_number` gives them.
import time { Date, DayNumber }
import ./records { Closure, Routine }

// A closure's days, with both ends included.
pub data Gap { first: DayNumber, last: DayNumber, is_shutdown: Bool, name: Text }
  where first <= last

pub fn Gap.of(closure: Closure) -> Gap {
  Gap {
    first: closure.first_day.day_number(),
    last: closure.last_day.day_number(),
    is_shutdown: closure.kind is :shutdown,
    name: closure.name,
  }
}

pub data Calendar { routine: Routine, gaps: List<Gap> }

// ## The rules, a day at a time
// The claims use these, and the code doesn't.

// Day 0 was a Thursday.
pub spec fn Calendar.is_working(self, day: Int) -> Bool {
  (any weekday in @routine.weekdays { (day - (weekday - 4)).floor_mod(7) == 0 })
    and every gap in @gaps { day < gap.first or gap.last < day }
}

// That counts weekdays as Stet's own dates do.
pub proof fn Calendar.weekdays_agree(self, day: Date) {
  claim if @is_working(day.day_number()) { @routine.weekdays.has(day.weekday()) }
}

// Whether no day from `start` to `ready`, both included, is in a shutdown.
pub spec fn Calendar.is_clear(self, start: Int, ready: Int) -> Bool {
  every gap in @gaps { not gap.is_shutdown or ready < gap.first or gap.last < start }
}

// No closure goes past December 31, 9999, which is why these searches end.
const last_day_of_all = 2_932_896

// The first working day on or after this one.
pub spec fn Calendar.working_from(self, day: Int) -> Int {
  opaque

  decreases (max(0, last_day_of_all + 1 - day), (@routine.weekdays[0] - 4 - day).floor_mod(7))
  claim result >= day and @is_working(result)
  claim every skipped in day..result { not @is_working(skipped) }

  if @is_working(day) { day } else { @working_from(day + 1) }
}

// Whether a run that dries for this many days may start on this day.
pub spec fn Calendar.may_start(self, day: Int, days: Int) -> Bool {
  @is_working(day) and @is_clear(day, @working_from(day + days))
}

// The first day, on or after `earliest`, on which it may.
pub spec fn Calendar.start_from(self, earliest: Int, days: Int) -> Int {
  opaque

  decreases (
    max(0, last_day_of_all + 1 - earliest),
    (@routine.weekdays[0] - 4 - earliest).floor_mod(7),
  )
  claim result >= earliest and @may_start(result, days)
  claim every skipped in earliest..result { not @may_start(skipped, days) }

  if @may_start(earliest, days) { earliest } else { @start_from(earliest + 1, days) }
}

// The day on which that run is ready.
pub spec fn Calendar.ready_from(self, earliest: Int, days: Int) -> Int {
  @working_from(@start_from(earliest, days) + days)
}

// The day on which the kiln can take the run after it. No changeover follows an empty run.
pub spec fn Calendar.free_from(self, earliest: Int, days: Int) -> Int {
  @ready_from(earliest, days) + if days > 0 { @routine.changeover } else { 0 }
}

// A run that can start no sooner, or that takes longer, never comes out sooner.
pub proof fn Calendar.later_is_no_sooner(self, earliest: Int, days: Int, later: Int, longer: Int) {
  require earliest <= later and days <= longer
  claim @ready_from(earliest, days) <= @ready_from(later, longer)
  claim @free_from(earliest, days) <= @free_from(later, longer)

  prove @may_start(@start_from(later, longer), days)
}

// ## The searches
// A closure can last for years, so these step over each one whole.

pub fn Calendar.first_working_day(self, from: Int) -> Int {
  claim result == @working_from(from)

  var day = from
  loop {
    if not @routine.weekdays.has((day + 3).floor_mod(7) + 1) {
      day += 1
    } else if @gaps.first_where(gap => gap.first <= day <= gap.last) is some(gap) {
      day = gap.last + 1
    } else {
      return day
    }
  }
}

// Of the shutdowns that have a day from `start` to `ready`, gives the one that ends last.
pub fn Calendar.shutdown_between(self, start: Int, ready: Int) -> Gap? {
  claim (result is none) == @is_clear(start, ready)

  @gaps
    .filter(gap => gap.is_shutdown and gap.first <= ready and start <= gap.last)
    .max_by(gap => gap.last)
}

// `days` is how long the run dries, without any wait for a working day.
pub data Slot { start: Int, ready: Int, days: Int }

// The first slot, from `earliest` on, for a run that dries for this many days.
pub fn Calendar.first_slot(self, earliest: Int, days: Int) -> Slot {
  require days >= 0
  claim result.start == @start_from(earliest, days) and result.ready == @ready_from(earliest, days)
  claim result.days == days

  var from = earliest
  loop {
    invariant earliest <= from <= @start_from(earliest, days)

    start = @first_working_day(from)
    ready = @first_working_day(start + days)
    shutdown = @shutdown_between(start, ready) else return Slot { start, ready, days }

    // Starting later never makes a run ready sooner, so it has to wait until that's over.
    from = shutdown.last + 1
  }
}
