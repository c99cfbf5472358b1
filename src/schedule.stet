// When each queued run starts and is ready, and whether a lot may join one. Nothing here knows
// about people or the store. Days are counted from 1970, as `time.Date.day_number` gives them.
import time { DayNumber }
import ./records { Bundles, DryingDays }

pub data Lot { number: Int, days: DryingDays, bundles: Bundles, needed_by: DayNumber }
pub data Run { number: Int, not_before: DayNumber, capacity: Bundles, lots: List<Lot> }

// `free_on` is the first day on which the kiln can take the first of these runs.
pub data Queue { free_on: DayNumber, runs: List<Run> }

pub data Slot { start: Int, ready: Int }

// The slowest lot sets a run's length.
pub fn Run.days(self) -> Int {
  claim 0 <= result <= 365
  claim every lot in @lots { lot.days <= result }
  claim if @lots.is_empty() {
    result == 0
  } else {
    any lot in @lots { lot.days == result }
  }

  @lots.map(lot => lot.days).max() else 0
}

pub fn Run.room(self) -> Int { @capacity - @lots.sum(lot => lot.bundles) }

// The day on which the first `count` runs are done. The claims use this, and the code doesn't.
spec fn Queue.done_on(self, count: Int) -> Int {
  if count <= 0 or count > @runs.size { return @free_on }
  max(@done_on(count - 1), @runs[count - 1].not_before) + @runs[count - 1].days()
}

// Gives each run's slot, in the queue's order.
pub fn Queue.slots(self) -> List<Slot> {
  claim result.size == @runs.size
  claim every i in 0..result.size { result[i].ready == @done_on(i + 1) }

  // Two runs are never in the kiln together, and no board comes out wet.
  claim every i in 1..result.size { result[i - 1].ready <= result[i].start }
  claim every i in 0..result.size { result[i].start >= max(@free_on, @runs[i].not_before) }
  claim every i in 0..result.size {
    every lot in @runs[i].lots { result[i].ready - result[i].start >= lot.days }
  }

  var slots = List<Slot>()
  var free_on: Int = @free_on
  for run in @runs {
    start = max(free_on, run.not_before)
    free_on = start + run.days()
    slots.push(Slot { start, ready: free_on })
  }

  slots
}
