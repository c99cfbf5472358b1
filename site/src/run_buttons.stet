// What the kiln master can do to one run on the schedule.
import icons { Icon }
import time { Date }
import widgets/dialog
import widgets/menus
import ../../src/board { ShownRun }
import ../../src/planning
import ./planning_dialogs { EditRunDialog }
import ./recording_dialogs { FinishDialog, ReviseDialog, StartDialog }

type OpenDialog = nothing | changing | starting | revising | finishing

// A run is first if it's in the kiln, or if the kiln is empty and it's next.
pub view RunButtons(run: ShownRun, today: Date, is_first: Bool) {
  var open = OpenDialog.nothing

  if run.status is :drying {
    <button on.click={@open = :finishing}>
      <Icon name={icons.door_open}/>"Finish run {run.number}"
    </button>
  } else if is_first and not run.lots.is_empty() {
    <button on.click={@open = :starting}><Icon name={icons.flame}/>"Start run {run.number}"</button>
  } else if is_first {
    <small class="muted">"No run can start until this one is filled, moved or removed."</small>
  }
  <menus.Menu class="ghost icon" aria-label="More for run {run.number}">
    view label() { <Icon name={icons.ellipsis}/> }
    if run.status is :drying {
      <menus.MenuItem on.click={@open = :revising}>"Revise its dates"</menus.MenuItem>
    } else {
      <menus.MenuItem on.click={@open = :changing}>"Change its room or start"</menus.MenuItem>
    }
    <menus.MenuLink href="/runs/{run.number}">"Open its loading list"</menus.MenuLink>
    if run.lots.is_empty() {
      <menus.MenuItem on.click={await remove(run.number)}>"Remove it"</menus.MenuItem>
    }
  </menus.Menu>
  match @open {
    :nothing => {}
    :changing => <EditRunDialog run={run} on.close={@open = :nothing}/>
    :starting => <StartDialog run={run} today={today} on.close={@open = :nothing}/>
    :revising => <ReviseDialog run={run} on.close={@open = :nothing}/>
    :finishing => <FinishDialog run={run} today={today} on.close={@open = :nothing}/>
  }
}

fn remove(number: Int) {
  if await dialog.confirm("Remove run {number}?", accept: "Remove", is_destructive: true) {
    await Server.planning.remove_run(number)
  }
}
