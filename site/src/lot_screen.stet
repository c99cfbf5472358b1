// One lot, with what its buyer or the kiln master can do to it.
import icons { Icon }
import router
import time { Date }
import widgets/dialog
import widgets/toasts
import ../../src/account
import ../../src/board { ShownLot }
import ../../src/kinds { ListedKind }
import ../../src/lots
import ../../src/offers
import ./labels { JoinedDay, KindLabel, Margin, StatusBadge }
import ./layout { Shell }
import ./lot_dialogs { EditLotDialog, TakeOutDialog }
import ./run_picker { RunPicker }

view LotScreen(number: Int) at "/lots/{number}" in Shell {
  live lot = await Server.board.one_lot(number)
  live kiln = await Server.board.current()
  live moves = await Server.offers.for_moving(number)
  live listed = await Server.kinds.list()
  live is_master = await Server.account.is_master()

  action move_to(run: Int) {
    skip if running

    await Server.lots.move_to(number, run)
    toasts.show("Lot {number} is in run {run}.", kind: :success)
  }

  <title>"Lot {number}"</title>
  <header>
    <hgroup><h1>"Lot {number}"</h1><p>{describe_owner(@lot)}</p></hgroup>
    <LotButtons lot={@lot} listed={@listed} may_change={@moves is not none} is_master={@is_master}/>
  </header>
  <LotNotice lot={@lot}/>
  <LotFigures lot={@lot} today={@kiln.today}/>
  if @moves is some(moves) {
    <section>
      <h2>
        if @lot.run is none { "Choose a run" } else { "Move it to another run" }
      </h2>
      <RunPicker offers={moves} kiln={@kiln} verb="Move" on.pick={move_to(value)}/>
    </section>
  }
}

fn describe_owner(lot: ShownLot) -> Text {
  owner = if lot.is_mine {
    "Yours"
  } else if lot.buyer.is_empty() {
    "Another buyer's"
  } else {
    lot.buyer
  }

  if lot.job.is_blank() { owner } else { "{owner} · {lot.job}" }
}

view LotNotice(lot: ShownLot) {
  if lot.status is :without_run {
    <p class="alert warning">"The kiln master took this lot out of its run. {lot.why_taken_out}"</p>
  } else if lot.status is :drying {
    <p class="alert">
      <Icon name={icons.lock}/>"It's in the kiln, so it can't be changed, moved or withdrawn."
    </p>
  } else if lot.status is :queued and lot.days_late > 0 {
    <p class="alert danger">
      "This lot will miss its date. Until it gets a later one, moves or leaves, no lot can join its run or an earlier one."
    </p>
  }
}

view LotFigures(lot: ShownLot, today: Date) {
  <dl class="stats">
    <div>
      <dt>"Boards"</dt>
      <dd>{labels.bundles(lot.bundles)}</dd>
      <dd><KindLabel id={lot.kind} name={lot.kind_name}/></dd>
    </div>
    if lot.run is some(run) and lot.ready_on is some(ready_on) {
      <div>
        <dt>"In"</dt>
        <dd><a href="/runs/{run}">"Run {run}"</a></dd>
        <dd><StatusBadge status={lot.status}/></dd>
        if lot.joined_on is not none { <dd><JoinedDay lot={lot} today={today}/></dd> }
      </div>
      <div>
        <dt>"Ready"</dt>
        <dd>{labels.day(ready_on, today)}</dd>
        if lot.days_pushed_back > 0 {
          <dd>"{labels.days(lot.days_pushed_back)} later than when it joined"</dd>
        }
      </div>
    }
    <div>
      <dt>"Needed"</dt>
      <dd>{labels.day(lot.needed_by, today)}</dd>
      <dd><Margin lot={lot}/></dd>
    </div>
  </dl>
}

view LotButtons(lot: ShownLot, listed: List<ListedKind>, may_change: Bool, is_master: Bool) {
  var is_editing = false

  // This is the run as it was when the button was pressed, in case the buyer moves the lot
  // meanwhile.
  var taking_out_of: Int? = none

  action withdraw() {
    skip if running

    detail = "Its room goes to whoever wants it next."
    if await dialog.confirm(
      "Withdraw lot {lot.number}?",
      detail,
      accept: "Withdraw it",
      is_destructive: true,
    ) {
      await Server.lots.withdraw(lot.number)
      toasts.show("Lot {lot.number} has been withdrawn.")
      router.replace("/lots")
    }
  }

  <div class="row">
    if may_change {
      <button on.click={@is_editing = true}>"Change this lot"</button>
      <button on.click={withdraw()}>"Withdraw"</button>
    }
    if is_master and lot.status is :queued {
      <button on.click={@taking_out_of = lot.run}>"Take out of its run"</button>
    }
  </div>
  if @is_editing {
    <EditLotDialog lot={lot} listed={listed} on.close={@is_editing = false}/>
  }
  if @taking_out_of is some(run) {
    <TakeOutDialog lot={lot.number} run={run} on.close={@taking_out_of = none}/>
  }
}
