// The first screen, which says when each run will be ready.
import icons { Icon }
import locale
import time
import ../../src/account
import ../../src/board { Board }
import ./labels
import ./layout { Shell }
import ./planning_dialogs { NewRunDialog }
import ./prompts { EmptyQueue, LotPrompts }
import ./reorder_dialog { ReorderDialog }
import ./run_buttons { RunButtons }
import ./run_card { RunCard }
import ./timeline { Bar, Timeline }

view ScheduleScreen() at "/" in Shell {
  live kiln = await Server.board.current()
  live listed_lots = await Server.board.lot_list(false)
  live is_master = await Server.account.is_master()

  <title>"Kiln schedule"</title>
  <header>
    <hgroup><h1>"Kiln schedule"</h1><p>{locale.date(@kiln.today, :full)}</p></hgroup>
    if @is_master { <QueueButtons kiln={@kiln}/> }
    <a class="button primary" href="/new-lot"><Icon name={icons.plus}/>"Add a lot"</a>
  </header>
  <LotPrompts lots={@listed_lots}/>
  if @kiln.runs.is_empty() {
    <EmptyQueue is_master={@is_master}/>
    return
  }

  <Figures kiln={@kiln}/>
  <Timeline
    bars={@kiln.runs.map(run => Bar.of(run))}
    closures={@kiln.closures}
    today={@kiln.today}
  />
  <div class="stack">
    for i, run in @kiln.runs {
      <RunCard run={run} kiln={@kiln}>
        if @is_master {
          <RunButtons run={run} today={@kiln.today} is_first={i == 0}/>
        }
      </RunCard>
    }
  </div>
}

view QueueButtons(kiln: Board) {
  live queued = kiln.runs.filter(run => run.status is :queued)
  var is_adding = false
  var is_reordering = false

  if @queued.size > 1 {
    <button class="ghost" on.click={@is_reordering = true}>
      <Icon name={icons.arrow_up_down}/>"Reorder"
    </button>
  }
  if @is_reordering {
    <ReorderDialog queued={@queued} on.close={@is_reordering = false}/>
  }
  <button on.click={@is_adding = true}><Icon name={icons.calendar_plus}/>"Queue a run"</button>
  if @is_adding {
    <NewRunDialog usual_capacity={kiln.runs.last()?.plan.capacity} on.close={@is_adding = false}/>
  }
}

view Figures(kiln: Board) {
  live open_runs = kiln.runs.filter(run => run.status is :queued and run.load < run.plan.capacity)
  live lots = kiln.runs.flat_map(run => run.lots)
  live late_count = @lots.count(lot => lot.days_late > 0)

  <dl class="stats">
    <div>
      <dt>"In the kiln"</dt>
      if kiln.runs.first_where(run => run.status is :drying) is some(drying) {
        days_left = time.days_between(kiln.today, drying.due_on else kiln.today)
        <dd>"Run {drying.number}"</dd>
        <dd class.danger={days_left < 0}>{describe_wait(days_left)}</dd>
      } else {
        <dd>"Nothing"</dd>
        <dd>"The doors are open"</dd>
      }
    </div>
    <div>
      <dt>"Room left"</dt>
      <dd>{labels.bundles(@open_runs.sum(run => run.plan.capacity - run.load))}</dd>
      <dd>"In {@open_runs.size.with_noun("queued run", "queued runs")}"</dd>
    </div>
    <div>
      <dt>"Lots to dry"</dt>
      <dd>{@lots.size}</dd>
      <dd class.danger={@late_count > 0}>
        if @late_count == 0 { "None late" } else { "{@late_count} late" }
      </dd>
    </div>
    if @lots.filter_map(lot => lot.ready_on).max() is some(last_day) {
      <div>
        <dt>"Everything ready by"</dt>
        <dd>{labels.day(last_day, kiln.today)}</dd>
        <dd>{describe_wait(time.days_between(kiln.today, last_day))}</dd>
      </div>
    }
  </dl>
}

fn describe_wait(days: Int) -> Text {
  if days == 0 { return "Due today" }
  "{labels.days(days.abs())} {if days > 0 { "to go" } else { "overdue" }}"
}
