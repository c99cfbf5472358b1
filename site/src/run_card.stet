// One run, with its dates and its lots.
import time { Date }
import ../../src/board { Board, ShownLot, ShownRun }
import ./chamber { Chamber }
import ./labels { JoinedDay, KindLabel, Margin, StatusBadge }

// The children are the buttons for whoever is looking.
pub view RunCard(run: ShownRun, kiln: Board, is_loading_list: Bool = false, children: view()) {
  <article class="card run" id="run-{run.number}">
    <header>
      <div>
        <h2>"Run {run.number}"</h2>
        <StatusBadge status={run.status}/>
        <p class="when">{describe_dates(run, kiln.today)}</p>
        if shutdown_met(run, kiln) is some(name) {
          <p class="shutdown warning">"It meets the shutdown “{name}”."</p>
        }
      </div>
      <div class="row">children()</div>
    </header>
    <div class="drawing"><Chamber run={run}/></div>
    <ul>
      for lot in run.lots {
        <LotRow
          lot={lot}
          today={kiln.today}
          is_slowest={sets_length(run, lot)}
          shows_joining={is_loading_list}
        />
      }
      if run.lots.is_empty() {
        <li class="muted">"No lots yet. The first one to join sets this run's length."</li>
      }
    </ul>
  </article>
}

fn describe_dates(run: ShownRun, today: Date) -> Text {
  (start, ready) = (labels.day(run.span.start, today), labels.day(run.span.ready, today))
  if run.due_on is some(due_on) and due_on < today {
    overdue = "Started {start}, was due out {labels.day(due_on, today)}"
    return if run.span.ready > today { "{overdue}, ready {ready}" } else { overdue }
  }

  if run.due_on is some(due_on) and due_on < run.span.ready {
    return "Started {start}, due {labels.day(due_on, today)}, ready {ready} · {labels.days(run.days)}"
  }

  match run.status {
    :finished => "Started {start}, finished {ready} · {labels.days(run.days)}"
    :drying => "Started {start}, ready {ready} · {labels.days(run.days)}"
    _ if run.lots.is_empty() => "Can start {start}"
    else => "Starts {start}, ready {ready} · {labels.days(run.days)}"
  }
}

// Only a drying run can meet one. No closure that's listed has ended, so this counts from today.
fn shutdown_met(run: ShownRun, kiln: Board) -> Text? {
  if run.status is not :drying { return none }
  closures = kiln.closures.map(it => it.closure)
  closures.first_where(it => it.kind is :shutdown and it.first_day <= run.span.ready)?.name
}

// It's only worth pointing out while some other lot in the run would be quicker.
fn sets_length(run: ShownRun, lot: ShownLot) -> Bool {
  run.status is :queued and lot.days == run.days and run.lots.any(other => other.days < lot.days)
}

view LotRow(lot: ShownLot, today: Date, is_slowest: Bool, shows_joining: Bool) {
  live about = ["Lot {lot.number}", lot.job, if lot.is_mine { "" } else { lot.buyer }]

  <li>
    <a href="/lots/{lot.number}">
      <div class="what">
        <strong><KindLabel id={lot.kind} name="{lot.bundles} × {lot.kind_name}"/></strong>
        if lot.is_mine { <span class="badge primary">"Yours"</span> }
        if is_slowest {
          <span class="badge" data-tip="It sets the run's length.">"Slowest"</span>
        }
        <small>{@about.filter(it => not it.is_blank()).join(" · ")}</small>
        if shows_joining { <small><JoinedDay lot={lot} today={today}/></small> }
      </div>
      <div class="needed">
        <span>"Needed {labels.day(lot.needed_by, today)}"</span>
        <small><Margin lot={lot}/></small>
      </div>
    </a>
  </li>
}
