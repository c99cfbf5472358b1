// Words and badges that several screens use.
import locale
import time { Date }
import ../../src/board { ShownLot, Status }
import ../../src/records { ClosureKind }

pub fn days(count: Int) -> Text { count.with_noun("day", "days") }
pub fn bundles(count: Int) -> Text { count.with_noun("bundle", "bundles") }

// Leaves out the year if it's this one.
pub fn day(date: Date, today: Date) -> Text {
  locale.date(date, if date.year == today.year { :month_and_day } else { :medium })
}

pub table closure_kind(kind: ClosureKind) -> Str {
  :holiday  => "Holiday"
  :shutdown => "Shutdown"
}

// It shows nothing if the day isn't known.
pub view JoinedDay(lot: ShownLot, today: Date) {
  if lot.joined_on is some(joined_on) {
    <span class="joined">"Joined {day(joined_on, today)}"</span>
  }
}

pub view KindLabel(id: Int, name: Str) { <span class="kind wood-{id % 8}">{name}</span> }

pub table status_name(status: Status) -> Str {
  :without_run => "Needs a run"
  :queued      => "Queued"
  :drying      => "Drying"
  :finished    => "Finished"
}

pub view StatusBadge(status: Status) {
  <span
    class="badge"
    class.warning={status is :without_run}
    class.primary={status is :drying}
    class.success={status is :finished}
  >
    {status_name(status)}
  </span>
}

// How a lot's ready date compares with the day that it's needed. It's blank for a lot with no run.
pub fn margin(lot: ShownLot) -> Text {
  spare = time.days_between(lot.ready_on else return "", lot.needed_by)
  if lot.days_late > 0 { return "{days(lot.days_late)} late" }
  if spare == 0 { "Just in time" } else { "{days(spare)} to spare" }
}

pub view Margin(lot: ShownLot) {
  ready_on = lot.ready_on else return

  <span
    class="margin"
    class.danger={ready_on > lot.needed_by}
    class.warning={ready_on == lot.needed_by}
    class.muted={ready_on < lot.needed_by}
  >
    {margin(lot)}
  </span>
}
