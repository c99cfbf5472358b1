// When each queued run starts and is ready, and whether a lot may join one. Nothing here knows
// about people or the store. Days are counted from 1970, as `time.Date.day_number` gives them.
import time { DayNumber }
import ./records { Bundles, DryingDays }
import ./workdays { Calendar, Slot }

pub data Lot { number: Int, days: DryingDays, bundles: Bundles, needed_by: DayNumber }
pub data Run { number: Int, not_before: DayNumber, capacity: Bundles, lots: List<Lot> }

// None of these runs can start before `free_on`, which allows for the changeover after the last.
pub data Queue { calendar: Calendar, free_on: Int, runs: List<Run> }

// The slowest lot sets a run's length.
pub fn Run.days(self) -> Int {
  claim 0 <= result <= 365
  claim every lot in @lots { lot.days <= result }
  claim if @lots.is_empty() {
    result == 0
  } else {
    any lot in @lots { lot.days == result }
  }

  @lots.map(lot => lot.days).max() else 0
}

pub fn Run.room(self) -> Int { @capacity - @lots.sum(lot => lot.bundles) }

// The day on which the kiln is free again after the first `count` runs. The claims use this and the
// next two, and the code doesn't.
pub spec fn Queue.free_after(self, count: Int) -> Int {
  if count <= 0 or count > @runs.size { return @free_on }
  run = @runs[count - 1]
  @calendar.free_from(max(@free_after(count - 1), run.not_before), run.days())
}

pub spec fn Queue.starts_on(self, place: Int) -> Int {
  run = @runs.get(place) else return @free_on
  @calendar.start_from(max(@free_after(place), run.not_before), run.days())
}

// The day on which the first `count` runs are done.
pub spec fn Queue.done_on(self, count: Int) -> Int {
  run = @runs.get(count - 1) else return @free_on
  @calendar.ready_from(max(@free_after(count - 1), run.not_before), run.days())
}

// Gives each run's slot, in the queue's order.
pub fn Queue.slots(self) -> List<Slot> {
  claim result.size == @runs.size
  claim every i in 0..result.size {
    result[i].start == @starts_on(i) and result[i].ready == @done_on(i + 1)
  }

  // Two runs are never in the kiln together, and no board comes out wet.
  claim every i in 1..result.size { result[i - 1].ready <= result[i].start }
  claim every i in 0..result.size { result[i].start >= max(@free_on, @runs[i].not_before) }
  claim every i in 0..result.size {
    every lot in @runs[i].lots { result[i].ready - result[i].start >= lot.days }
  }

  var slots = List<Slot>()
  var free_on = @free_on
  for run in @runs {
    slot = @calendar.first_slot(max(free_on, run.not_before), run.days())
    free_on = slot.ready + if run.lots.is_empty() { 0 } else { @calendar.routine.changeover }
    slots.push(slot)
  }

  slots
}

// ## Lateness

pub data LateLot { lot: Lot, run: Int, ready: Int }

pub spec fn Queue.is_on_time(self, place: Int) -> Bool {
  if place < 0 or place >= @runs.size { return true }
  every lot in @runs[place].lots { @done_on(place + 1) <= lot.needed_by }
}

// The lots that will miss their dates, in the run at this place in the queue and in those after it.
pub fn Queue.late_lots(self, first_place: Size = 0) -> List<LateLot> {
  claim result.is_empty() == every place in first_place..@runs.size { @is_on_time(place) }

  slots = @slots()
  var late = List<LateLot>()
  for place in first_place..@runs.size {
    ready = slots[place].ready
    for lot in @runs[place].lots {
      if ready > lot.needed_by { late.push(LateLot { lot, run: @runs[place].number, ready }) }
    }
  }

  late
}

// ## Joining

pub type Verdict = fits | no_room | too_late(List<LateLot>)

pub fn Queue.with_lot(self, place: Size, lot: Lot) -> Queue {
  require place < @runs.size
  claim identical(result.calendar, @calendar)
  claim result.free_on == @free_on and result.runs.size == @runs.size
  claim result.runs[place].lots == @runs[place].lots + [lot]
  claim result.runs[place].number == @runs[place].number
  claim result.runs[place].not_before == @runs[place].not_before
  claim every i in 0..@runs.size { i == place or identical(result.runs[i], @runs[i]) }

  var joined = copy self
  joined.runs[place].lots.push(lot)
  joined
}

// Says whether a lot may join the run at this place in the queue.
pub fn Queue.verdict(self, place: Size, lot: Lot) -> Verdict {
  require place < @runs.size
  spec has_room = @runs[place].lots.sum(it => it.bundles) + lot.bundles <= @runs[place].capacity
  spec keeps_dates = every i in place..@runs.size { @with_lot(place, lot).is_on_time(i) }
  claim (result is :fits) == (has_room and keeps_dates)

  if lot.bundles > @runs[place].room() { return :no_room }
  late = @with_lot(place, lot).late_lots(place)
  if late.is_empty() { :fits } else { :too_late(late) }
}
