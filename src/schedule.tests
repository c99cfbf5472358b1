fn lot_of(days: DryingDays, bundles: Bundles = 1, needed_by: DayNumber = 999) -> Lot {
  Lot { number: 0, days, bundles, needed_by }
}

fn run_of(lots: List<Lot>, not_before: DayNumber = 0) -> Run {
  Run { number: 0, not_before, capacity: 10, lots }
}

fn queue_of(runs: List<Run>) -> Queue { Queue { free_on: 100, runs } }

fn days_of(queue: Queue) -> List<(Int, Int)> { queue.slots().map(slot => (slot.start, slot.ready)) }

test "the slowest lot sets a run's length, and the next run waits for it" {
  queue = queue_of([run_of([lot_of(7), lot_of(28), lot_of(14)]), run_of([lot_of(7)])])
  expect days_of(queue) == [(100, 128), (128, 135)]
}

test "a run waits for its earliest start, and so do the runs after it" {
  queue = queue_of([
    run_of([lot_of(7)]),
    run_of([], not_before: 120),
    run_of([lot_of(7)], not_before: 110),
  ])
  expect days_of(queue) == [(100, 107), (120, 120), (120, 127)]
}

expect queue_of([]).slots().is_empty()
