// The kiln master drags the queued runs into a new order, which is saved all at once.
import extra/sortable { Sortable }
import ../../src/board { ShownRun }
import ../../src/planning
import ./labels
import ./late_warning { WarningDialog, late_warning }

pub view ReorderDialog(queued: List<ShownRun>, on.close) {
  var old_order = queued.map(run => run.number)
  var runs = queued
  live warning = late_warning(on.saved: on.close())

  fn save() {
    new_order = @runs.map(run => run.number)
    await @warning.send(accepted => await Server.planning.reorder(@old_order, new_order, accepted))
  }

  <WarningDialog
    title="Reorder the queue"
    warning={@warning}
    on.submit={await save()}
    on.close={on.close()}
  >
    <p class="muted">"Drag the runs into the order that they'll go into the kiln."</p>
    <Sortable
      items={@runs}
      id={run => run.number}
      name={run => "Run {run.number}"}
      label="Queued runs"
      on.move={
        value.apply(edit @runs, run => run.number)
        @warning.clear()
      }
    >
      view row(run) {
        <strong>"Run {run.number}"</strong>
        <span class="muted">" · {labels.bundles(run.load)}, {labels.days(run.days)}"</span>
      }
    </Sortable>
  </WarningDialog>
}
