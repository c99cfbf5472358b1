import ./records { Changeover, Routine }
import ./workdays { Gap }

fn lot_of(days: DryingDays, bundles: Bundles = 1, needed_by: DayNumber = 999) -> Lot {
  Lot { number: 0, days, bundles, needed_by }
}

fn run_of(lots: List<Lot>, not_before: DayNumber = 0) -> Run {
  Run { number: 0, not_before, capacity: 10, lots }
}

fn queue_of(runs: List<Run>, changeover: Changeover = 0, gaps: List<Gap> = []) -> Queue {
  Queue { calendar: Calendar { routine: Routine { changeover }, gaps }, free_on: 100, runs }
}

fn days_of(queue: Queue) -> List<(Int, Int)> { queue.slots().map(slot => (slot.start, slot.ready)) }

test "the slowest lot sets a run's length, and the next run waits for it" {
  queue = queue_of([run_of([lot_of(7), lot_of(28), lot_of(14)]), run_of([lot_of(7)])])
  expect days_of(queue) == [(100, 128), (128, 135)]
}

test "a run waits for its earliest start, and so do the runs after it" {
  queue = queue_of([
    run_of([lot_of(7)]),
    run_of([], not_before: 120),
    run_of([lot_of(7)], not_before: 110),
  ])
  expect days_of(queue) == [(100, 107), (120, 120), (120, 127)]
}

test "a changeover follows each run that has lots, and no empty one" {
  runs = [
    run_of([lot_of(7)]),
    run_of([]),
    run_of([lot_of(7)]),
    run_of([lot_of(7)], not_before: 130),
  ]
  expect days_of(queue_of(runs, changeover: 2)) == [(100, 107), (109, 109), (109, 116), (130, 137)]
}

test "no later run jumps into the gap before a shutdown" {
  service = Gap { first: 120, last: 124, is_shutdown: true, name: "Service" }
  queue = queue_of([run_of([lot_of(28)]), run_of([lot_of(7)])], gaps: [service])
  expect days_of(queue) == [(125, 153), (153, 160)]
}

expect queue_of([]).slots().is_empty()

test "a lot may fill a run exactly, and be ready on the very day that it's needed" {
  queue = queue_of([run_of([lot_of(7, bundles: 6)])])
  expect queue.verdict(0, lot_of(7, bundles: 4, needed_by: 107)) is :fits
  expect queue.verdict(0, lot_of(7, bundles: 5)) is :no_room
  expect queue.verdict(0, lot_of(7, needed_by: 106)) is :too_late(_)
}

test "a quick lot waits for the slow lots in its run" {
  expect queue_of([run_of([lot_of(28)])]).verdict(0, lot_of(7, needed_by: 127)) is :too_late(_)
}

test "a slow lot can't push a lot two runs later past its date" {
  urgent = lot_of(7, needed_by: 124)
  queue = queue_of([run_of([lot_of(7)]), run_of([lot_of(7)]), run_of([urgent])])
  expect queue.verdict(0, lot_of(10)) is :fits
  expect queue.verdict(0, lot_of(11)) == :too_late([LateLot { lot: urgent, run: 0, ready: 125 }])
}

test "idle days before a later run take up a delay" {
  queue = queue_of([run_of([]), run_of([lot_of(7, needed_by: 137)], not_before: 130)])
  expect queue.verdict(0, lot_of(30)) is :fits
  expect queue.verdict(0, lot_of(31)) is :too_late(_)
}

test "a lot that's already late closes its run and those before it, but not those after" {
  queue = queue_of([run_of([lot_of(7)]), run_of([lot_of(7, needed_by: 110)]), run_of([])])
  expect [0, 1, 2].map(place => queue.verdict(place, lot_of(1)) is :fits) == [false, false, true]
}

// The numbers are small, so that ties and exact fits are common.
type Few = Int where 1 <= it <= 6

fn small_lot(sizes: (Few, Few, Few)) -> Lot {
  lot_of(sizes.0, sizes.1, needed_by: 100 + 4 * sizes.2)
}

// Works the kiln a day at a time, and gives the day on which each run comes out.
fn work_the_kiln(queue: Queue) -> List<Int> {
  var today: Int = queue.free_on
  var unloaded = List<Int>()
  for run in queue.runs {
    while today < run.not_before { today += 1 }
    shut_on = today
    while run.lots.any(lot => today - shut_on < lot.days) { today += 1 }
    unloaded.push(today)
  }

  unloaded
}

test "the schedule agrees with a kiln that's worked a day at a time" (
  waits: (Few, Few, Few),
  requests: List<(Few, (Few, Few, Few))>,
) {
  var queue = queue_of([waits.0, waits.1, waits.2].map(wait => run_of([], 94 + 3 * wait)))
  for (choice, sizes) in requests {
    (place, lot) = (choice % 3, small_lot(sizes))
    var tried = copy queue
    tried.runs[place].lots.push(lot)
    unloaded = work_the_kiln(tried)
    expect tried.slots().map(slot => slot.ready) == unloaded

    is_sound = [0, 1, 2].all(i => {
      lots = tried.runs[i].lots
      lots.sum(it => it.bundles) <= 10 and lots.all(it => unloaded[i] <= it.needed_by)
    })

    expect (queue.verdict(place, lot) is :fits) == is_sound
    if is_sound { queue = tried }
  }
}
