// The question at a start. If a lot joined, changed its boards or left on or after the start date,
// the kiln may not hold what's listed, so the kiln master is asked about it.
import calls
import time { Date }
import ../share/codes
import ./records { Departure }
import ./state { State }
import ./wording

// Refuses with the question, if there's one to ask. Once that very question has been confirmed,
// this returns the lots that it names.
pub fn confirm_doubtful_lots(
  db: State,
  run: Int,
  started_on: Date,
  confirmed_question: Str,
) -> List<Int> {
  claim if succeeds {
    every number: Int {
      result.has(number) == is_doubtful(db, run, started_on, number)
    }
  }

  doubtful =
    lots_ever_in(db, run).filter(number => Doubts(db, run, started_on, number) != Doubts {})
  if doubtful.is_empty() { return doubtful }

  question = question_about(db, run, started_on, doubtful)
  if question != confirmed_question { fail calls.invalid(question).with_code(codes.doubtful_lots) }
  doubtful
}

// The lots that are in this run, or were withdrawn or moved from it, in order.
fn lots_ever_in(db: State, run: Int) -> List<Int> {
  claim every number: Int {
    result.has(number)
      == (db.lots.row(number)?.run == run or db.departures.row((run, number)) is not none)
  }

  listed = db.lots.all_with_key(it => it.run, run).keys()
  (listed + db.departed_from(run).filter(number => db.lots.get(number)?.run != run)).sorted()
}

spec fn is_doubtful(db: State, run: Int, started_on: Date, number: Int) -> Bool {
  (db.departures.row((run, number))?.left_on is some(day) and day >= started_on)
    or (db.lots.row(number) is some(lot)
      and lot.run == run
      and ((lot.joined_on is some(day) and day >= started_on)
        or (lot.changed_on is some(day) and day >= started_on)))
}

// What a lot did in a run, on or after its start date.
data Doubts { joined_on: Date? = none, changed_on: Date? = none, departure: Departure? = none }

fn Doubts.new(db: State, run: Int, started_on: Date, number: Int) -> Doubts {
  claim (result != Doubts {}) == is_doubtful(db, run, started_on, number)

  var doubts = Doubts {}
  if db.departures.get((run, number)) is some(departure) and departure.left_on >= started_on {
    doubts.departure = departure
    doubts.changed_on = on_or_after(departure.changed_on, started_on)
  }

  if db.lots.get(number) is some(lot) and lot.run == run {
    doubts.joined_on = on_or_after(lot.joined_on, started_on)
    doubts.changed_on = on_or_after(lot.changed_on, started_on)
  }

  doubts
}

fn on_or_after(day: Date?, first: Date) -> Date? {
  if (try day) >= first { day } else { none }
}

pub fn question_about(db: State, run: Int, started_on: Date, lots: [Int]) -> Text {
  var joinings = List<Text>(), changes = List<Text>()
  for number in lots {
    doubts = Doubts(db, run, started_on, number)
    if doubts.joined_on is some(day) {
      joinings.push("Lot {number} joined on {wording.date(day)}.")
    }

    if doubts.changed_on is some(day) {
      changes.push("Lot {number} had its kind or bundles changed on {wording.date(day)}.")
    }

    if doubts.departure is some(Departure { left_on, kind, bundles, .. }) {
      boards = "{wording.bundles(bundles)} of {db.kind(kind).name}"
      changes.push("Lot {number} left on {wording.date(left_on)}, as {boards}.")
    }
  }

  if not joinings.is_empty() {
    joinings.push("{if joinings.size == 1 { "Is it" } else { "Are they" }} really in the kiln?")
  }

  if not changes.is_empty() {
    changes.push(
      "The run will start as it's listed. If other boards are inside, revise its due day."
    )
  }

  (joinings + changes).join(" ")
}
