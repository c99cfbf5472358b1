// Pieces of the sentences that the server writes.
import time { Date }

// As in "Mar 4, 2027".
pub fn date(day: Date) -> Text {
  "{time.month_names[day.month - 1].first_bytes(3)} {day.day}, {day.year}"
}

pub fn day_number(day: Int) -> Text { date(Date.from_day_number(day)) }

pub fn bundles(count: Int) -> Text { count.with_noun("bundle", "bundles") }
