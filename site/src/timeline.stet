// The runs along a calendar, so that it's plain how each one waits for the last.
import locale
import time { Date }
import ../../src/board { ShownRun }
import ../../src/calendar { ClosureDetails, ListedClosure }
import ../../src/timetable { Span }
import ./labels

// `deadline` is the soonest day that one of the run's lots is needed. If `span` is only proposed,
// `was` is where the run is now.
pub data Bar { key run: Int, span: Span, was: Span, deadline: Date?, is_drying: Bool }

pub fn Bar.of(run: ShownRun) -> Bar {
  deadline = run.lots.map(lot => lot.needed_by).min()
  Bar { run: run.number, span: run.span, was: run.span, deadline, is_drying: run.status is :drying }
}

// The days that the drawing covers.
data Scale { first: Date, days: Int }

// This leaves room for a deadline that comes soon after the last run.
const days_after_last_run = 14

fn Scale.around(bars: [Bar], today: Date) -> Scale {
  first = min(today, bars.map(bar => bar.span.start).min() else today)
  last = bars.map(bar => max(bar.span.ready, bar.was.ready)).max() else today
  Scale { first, days: time.days_between(first, last) + days_after_last_run }
}

// These two are percentages of the drawing's width.
fn Scale.at(self, day: Date) -> F64 { @between(@first, day) }

fn Scale.between(self, start: Date, end: Date) -> F64 {
  (10_000.0 * F64(time.days_between(start, end)) / F64(@days)).round() / 100.0
}

// The first days of the months to label, of which a phone has room for about six.
fn Scale.months(self) -> List<Date> {
  step = @days / 180 + 1
  var months = List<Date>()
  for count in 1..=7 {
    month = @first.with_day(1).plus_months(count * step) else break
    if @at(month) < 94.0 { months.push(month) }
  }

  months
}

// A closure's days, as far as the drawing covers them. `left` and `width` are percentages.
data Band { key id: Int, closure: ClosureDetails, left: F64, width: F64 }

fn Scale.band(self, listed: ListedClosure) -> Band? {
  ListedClosure { id, closure } = listed
  start = max(@first, closure.first_day)
  end = min(try @first.plus_days(@days), try closure.last_day.plus_days(1))
  if end <= start { return none }
  Band { id, closure, left: @at(start), width: @between(start, end) }
}

pub view Timeline(bars: List<Bar>, closures: List<ListedClosure>, today: Date) {
  live scale = Scale.around(bars, today)
  live bands = closures.filter_map(it => @scale.band(it))

  <figure class="timeline" aria-label="Timeline of the runs">
    <div class="chart">
      <div class="calendar" aria-hidden="true">
        for band in @bands {
          <span
            class="band {band.closure.kind.name}"
            style.left="{band.left}%"
            style.width="{band.width}%"
          ></span>
        }
        for month in @scale.months() key month {
          <span class="month" style.left="{@scale.at(month)}%">
            {locale.month_name(month.month, short: true)}
            if month.year != today.year { " {month.year}" }
          </span>
        }
        <span class="today" style.left="{@scale.at(today)}%">"Today"</span>
      </div>
      for bar in bars { <Track bar={bar} scale={@scale} today={today}/> }
    </div>
    if not @bands.is_empty() {
      <div class="closures">
        for i, band in @bands {
          <BandName band={band} row={@bands.size - i + 1} today={today}/>
        }
      </div>
    }
    <figcaption>
      <span><i class="deadline"></i>"The first day that one of a run's lots is needed"</span>
      if bars.any(bar => bar.span != bar.was) {
        <span><i class="was"></i>"Where a run is now"</span>
      }
    </figcaption>
  </figure>
}

// Each name has a row to itself, since closures may overlap, or be too narrow to write in. A line
// leads down to it from its band. The latest is on top, so that a name runs clear of the other
// lines.
view BandName(band: Band, row: Int, today: Date) {
  live closure = band.closure

  <div class="leader {@closure.kind.name}" style.grid-row-end="{row}">
    <i style.left="{band.left + band.width / 2.0}%"></i>
  </div>
  <div class="closure {@closure.kind.name}" style.grid-row-start="{row}">
    <div class="extent" style.margin-left="{band.left}%" style.width="{band.width}%"></div>
    <div class="words"><i style.width="{band.left}%"></i><strong>{@closure.name}</strong></div>
    <div class="words">
      <i style.width="{band.left}%"></i>
      <span>
        "{labels.closure_kind(@closure.kind)}, {labels.day(@closure.first_day, today)}"
        if @closure.last_day > @closure.first_day { " to {labels.day(@closure.last_day, today)}" }
      </span>
    </div>
  </div>
}

view Track(bar: Bar, scale: Scale, today: Date) {
  live span = bar.span

  <div class="line">
    <div class="name">
      "Run {bar.run}"
      <small>
        if @span.days == 0 { "Empty" } else { "Ready {labels.day(@span.ready, today)}" }
      </small>
    </div>
    <div class="track">
      if bar.was != @span {
        <div
          class="was"
          style.left="{scale.at(bar.was.start)}%"
          style.width="{scale.between(bar.was.start, bar.was.ready)}%"
        ></div>
      }
      <div
        class="bar"
        class.drying={bar.is_drying}
        class.moved={bar.was != @span}
        style.left="{scale.at(@span.start)}%"
        style.width="{scale.between(@span.start, @span.ready)}%"
      >
        <span>{labels.days(@span.days)}</span>
      </div>
      if bar.deadline is some(deadline) and scale.at(deadline) <= 100.0 {
        if deadline > @span.ready {
          <div
            class="slack"
            style.left="{scale.at(@span.ready)}%"
            style.width="{scale.between(@span.ready, deadline)}%"
          ></div>
        }
        <i
          class="deadline"
          class.missed={deadline < @span.ready}
          style.left="{scale.at(deadline)}%"
          data-tip="A lot is needed by {labels.day(deadline, today)}"
        ></i>
      }
    </div>
  </div>
}
