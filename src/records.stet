// The rows that the server saves. A form shows the message that follows each `where`.
import time { Date }
import server/store

pub type UserName = Text
  where not it.is_blank() and it.char_count() <= 100, "Enter a name of up to 100 characters."

// An invitation that hasn't been accepted. `sender_rank` is its sender's as they sent it.
pub data OpenInvitation { sender_id: Text, sender_rank: Int }

// ## Kinds of board

pub type KindName = Text
  where not it.is_blank() and it.char_count() <= 60, "Enter a name of up to 60 characters."

pub type DryingDays = Int where 1 <= it <= 365, "Enter from 1 to 365 days."

// A kind is never deleted, since old lots name it. The kiln master stops offering it instead.
pub data Kind { name: KindName, days: DryingDays, is_offered: Bool = true }

// ## The calendar

// From 1 for Monday to 7 for Sunday.
pub type Weekday = Int where 1 <= it <= 7

pub type Weekdays = List<Weekday> where it.size > 0, "Choose at least one working day."
pub type Changeover = Int where 0 <= it <= 14, "Enter from 0 to 14 days."

// `changeover` is the days for cooling and loading between runs, whether or not they're worked.
pub data Routine { weekdays: Weekdays = [1, 2, 3, 4, 5, 6, 7], changeover: Changeover = 0 }

pub type ClosureName = Text
  where not it.is_blank() and it.char_count() <= 60, "Enter a name of up to 60 characters."

// Nobody is here in either, but the kiln can keep drying in a holiday.
pub type ClosureKind = holiday | shutdown

pub data Closure { name: ClosureName, kind: ClosureKind, first_day: Date, last_day: Date }
  where first_day <= last_day

// ## Runs

pub type Bundles = Int where 1 <= it <= 500, "Enter from 1 to 500 bundles."

// `least_days` is what the slowest lot needed when the start was recorded. A later change to a
// kind's days moves neither that nor `due_on`.
pub type Stage =
  | queued
  | drying(started_on: Date, due_on: Date, least_days: Int)
  | finished(started_on: Date, finished_on: Date)

// The last day on which the kiln master said that its doors were shut or opened.
pub fn Stage.recorded_on(self) -> Date? {
  match self {
    :queued => none
    :drying(started_on, _, _) => started_on
    :finished(started_on, finished_on) => max(started_on, finished_on)
  }
}

// Whether this run leaves the kiln free for one that starts on this day.
pub fn Stage.is_clear_by(self, day: Date) -> Bool {
  match self {
    :queued => true
    :drying(_, _, _) => false
    :finished(_, finished_on) => finished_on <= day
  }
}

// Queued runs go in the order of their `turn`. `load` is how many bundles the run's lots have.
// `confirmed_lots` joined, changed their boards or left on or after its start date, and the kiln
// master was asked about them.
pub data Run {
  turn: Int,
  not_before: Date?,
  capacity: Bundles,
  load: Size = 0,
  stage: Stage = :queued,
  confirmed_lots: List<Int> = [],
} where load <= capacity

pub Run is store.Row {
  version = 2

  // A run that was already drying takes the length that it had as its least.
  fn upgrade(take old: RunV1) -> Run {
    stage: Stage = match old.stage {
      :queued => :queued
      :drying(started_on, due_on) =>
        :drying(started_on, due_on, time.days_between(started_on, due_on))
      :finished(started_on, finished_on) => :finished(started_on, finished_on)
    }

    Run {
      turn: old.turn,
      not_before: old.not_before,
      capacity: old.capacity,
      load: old.load,
      stage,
    }
  }
}

// A run as it was saved before it kept its least days.
data RunV1 {
  turn: Int,
  not_before: Date?,
  capacity: Bundles,
  load: Size = 0,
  stage: StageV1 = :queued,
} where load <= capacity

pub RunV1 is store.Row

type StageV1 =
  | queued
  | drying(started_on: Date, due_on: Date)
  | finished(started_on: Date, finished_on: Date)

pub fn Run.is_planned_like(self, other: Run) -> Bool {
  Run { ..self, load: 0 } == Run { ..other, load: 0 }
}

pub data RunIndexes {
  queued: store.Index<Int>,
  drying: store.Index<Int>,
  finished: store.Index<(Date, Date)>,
}

// Every queued run has this key in its index. It isn't their turn, since a proof doesn't know how
// an index orders rows that tie.
pub const the_queue = 0

// Every drying run has this key in its index, and the store lets only one run have it.
pub const the_kiln = 0

pub RunIndexes is store.Indexes<Int, Run> {
  fn add_keys(edit self, _number: Int, run: Run) {
    match run.stage {
      :queued => @queued.add(the_queue)
      :drying(_, _, _) => @drying.add_unique(the_kiln)
      :finished(started_on, finished_on) => @finished.add((finished_on, started_on))
    }
  }
}

// ## Lots

// `run` is none once the kiln master has taken the lot out, until its buyer picks another.
// `first_ready_on` is when it was expected as it joined, so that its buyer can see how far it's
// moved. `joined_on` is when it last joined a run, or none if that was before such days were kept.
// `changed_on` is the latest day on which its kind or bundles are known to have changed.
pub data Lot {
  buyer_id: Text,
  run: Int?,
  kind: Int,
  bundles: Bundles,
  needed_by: Date,
  first_ready_on: Date,
  joined_on: Date? = none,
  changed_on: Date? = none,
}

// A lot as it was when its buyer last withdrew it or moved it from a run, whose doors may have been
// shut by then.
pub data Departure { left_on: Date, kind: Int, bundles: Bundles, changed_on: Date? }

pub data LotIndexes { run: store.Index<Int>, buyer: store.Index<Text> }

pub LotIndexes is store.Indexes<Int, Lot> {
  fn add_keys(edit self, _number: Int, lot: Lot) {
    if lot.run is some(number) { @run.add(number) }
    @buyer.add(lot.buyer_id)
  }
}

pub type JobName = Text where it.char_count() <= 80, "Keep this to 80 characters."

pub type Reason = Text
  where not it.is_blank() and it.char_count() <= 200, "Give a reason of up to 200 characters."

// What only a lot's buyer and the kiln master may read.
pub data LotNotes { job: JobName, why_taken_out: Text = "" }
