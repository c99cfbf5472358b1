// Words and badges that several screens use.
import locale
import time { Date }
import ../../src/board { ShownLot, Status }
import ../../src/records { ClosureKind }

pub fn days(count: Int) -> Text { count.with_noun("day", "days") }
pub fn bundles(count: Int) -> Text { count.with_noun("bundle", "bundles") }

// Leaves out the year if it's this one.
pub fn day(date: Date, today: Date) -> Text {
  locale.date(date, if date.year == today.year { :month_and_day } else { :medium })
}

pub table closure_kind(kind: ClosureKind) -> Str {
  :holiday  => "Holiday"
  :shutdown => "Shutdown"
}

// It shows nothing if the day isn't known.
pub view JoinedDay(lot: ShownLot, today: Date) {
  if lot.joined_on is some(joined_on) {
    <span class="joined">"Joined {day(joined_on, today)}"</span>
  }
}

pub view KindLabel(id: Int, name: Str) { <span class="kind wood-{id % 8}">{name}</span> }

pub view StatusBadge(status: Status) {
  match status {
    :without_run => <span class="badge warning">"Needs a run"</span>
    :queued => <span class="badge">"Queued"</span>
    :drying => <span class="badge primary">"Drying"</span>
    :finished => <span class="badge success">"Finished"</span>
  }
}

// How a lot's ready date compares with the day that it's needed.
pub view Margin(lot: ShownLot) {
  ready_on = lot.ready_on else return
  spare = time.days_between(ready_on, lot.needed_by)

  if lot.days_late > 0 {
    <span class="margin danger">"{days(lot.days_late)} late"</span>
  } else if spare == 0 {
    <span class="margin warning">"Just in time"</span>
  } else {
    <span class="margin muted">"{days(spare)} to spare"</span>
  }
}
