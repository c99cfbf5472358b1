// What the schedule screen asks a person to do next.
import ../../src/board { ShownLot }
import ./labels

// Points out each lot that's waiting for someone to decide about it.
pub view LotPrompts(lots: List<ShownLot>) {
  for lot in lots {
    if lot.status is :without_run and lot.is_mine {
      <p class="alert warning">
        <span>
          "Your lot {lot.number} was taken out of its run. "
          <a href="/lots/{lot.number}">"Choose another"</a>
        </span>
      </p>
    } else if lot.status is :queued and lot.days_late > 0 {
      <p class="alert danger">
        <span>
          <a href="/lots/{lot.number}">"Lot {lot.number}"</a>
          " will be {labels.days(lot.days_late)} late, so nothing can join its run or an earlier one."
        </span>
      </p>
    }
  }
}

pub view EmptyQueue(is_master: Bool) {
  <div class="empty">
    <h2>"No runs are queued yet."</h2>
    if is_master {
      <p>
        "Check the kiln's " <a href="/time-zone">"time zone"</a> " and the "
        <a href="/kinds">"days for each kind of board"</a> ". Then queue a run for buyers to fill."
      </p>
    } else {
      <p>"You can add a lot once the kiln master has queued one."</p>
    }
  </div>
}
