import time { Date }
import ./records { Weekdays }

// Days of March 2027, whose first is a Monday.
fn march(day: Int) -> DayNumber { Date { year: 2027, month: 3, day: 1 }.day_number() + day - 1 }

fn holiday(first: Int, last: Int) -> Gap {
  Gap { first: march(first), last: march(last), is_shutdown: false, name: "Away" }
}

fn shutdown(first: Int, last: Int) -> Gap { Gap { ..holiday(first, last), is_shutdown: true } }

fn slot_in_march(gaps: List<Gap>, earliest: Int, days: Int) -> (Int, Int) {
  calendar = Calendar { routine: Routine { weekdays: [1, 2, 3, 4, 5] }, gaps }
  slot = calendar.first_slot(march(earliest), days)
  (slot.start - march(0), slot.ready - march(0))
}

test "an untouched calendar moves nothing" (earliest: DayNumber, days: u8) {
  expect Calendar { routine: Routine {}, gaps: [] }.first_slot(earliest, days)
    == Slot { start: earliest, ready: earliest + days, days }
}

test "a run starts and is ready on working days, but dries on the others too" {
  expect slot_in_march([], earliest: 1, days: 12) == (1, 15)
  expect slot_in_march([], earliest: 6, days: 7) == (8, 15)
  expect slot_in_march([holiday(2, 5)], earliest: 1, days: 7) == (1, 8)
  expect slot_in_march([holiday(8, 12)], earliest: 1, days: 7) == (1, 15)
  expect slot_in_march([holiday(3, 5), holiday(-3, 3)], earliest: 1, days: 7) == (8, 15)
}

test "a run waits for a shutdown that it would meet, even while it waits to come out" {
  expect slot_in_march([shutdown(9, 12)], earliest: 1, days: 7) == (1, 8)
  expect slot_in_march([shutdown(8, 12)], earliest: 1, days: 7) == (15, 22)
  expect slot_in_march([shutdown(14, 14)], earliest: 1, days: 12) == (15, 29)
  expect slot_in_march([shutdown(17, 17), shutdown(8, 9)], earliest: 1, days: 7) == (18, 25)
}

test "an empty run only needs a working day" {
  expect slot_in_march([shutdown(2, 5)], earliest: 1, days: 0) == (1, 1)
  expect slot_in_march([shutdown(2, 5)], earliest: 2, days: 0) == (8, 8)
}

// The numbers are small, so that closures often touch and overlap.
type SmallDay = Int where 0 <= it <= 60
type SmallLength = Int where 0 <= it <= 9

fn is_worked(calendar: Calendar, day: Int) -> Bool {
  calendar.routine.weekdays.has(Date.from_day_number(day).weekday())
    and not calendar.gaps.any(gap => gap.first <= day <= gap.last)
}

// Gives the day on which a run that starts on this one comes out, or none if it meets a shutdown.
fn work_the_run(calendar: Calendar, start: Int, days: Int) -> Int? {
  var day = start
  loop {
    if calendar.gaps.any(gap => gap.is_shutdown and gap.first <= day <= gap.last) { return none }
    if day - start >= days and is_worked(calendar, day) { return day }
    day += 1
  }
}

test "the first slot is the one that trying each day in turn finds" (
  weekdays: Weekdays,
  closures: List<(SmallDay, SmallLength, Bool)>,
  earliest: SmallDay,
  days: SmallLength,
) {
  gaps = closures.map(((first, length, is_shutdown)) => {
    Gap { ..holiday(first, first + length), is_shutdown }
  })

  calendar = Calendar { routine: Routine { weekdays }, gaps }
  var start: Int = march(earliest)
  while not is_worked(calendar, start) or work_the_run(calendar, start, days) is none { start += 1 }
  slot = calendar.first_slot(march(earliest), days)
  expect slot.start == start and work_the_run(calendar, start, days) == slot.ready
}
