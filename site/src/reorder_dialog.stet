// The kiln master drags the queued runs into a new order, which is saved all at once.
import extra/sortable { Sortable }
import ../../src/board { ShownRun }
import ../../src/planning
import ./forms { FormDialog }
import ./labels
import ./late_warning { SaveButtons, warning_in }

pub view ReorderDialog(queued: List<ShownRun>, on.close) {
  var old_order = queued.map(run => run.number)
  var runs = queued
  var warning = ""

  <FormDialog title="Reorder the queue" on.close={on.close()}>
    <form
      on.submit={
        await Server.planning.reorder(
          @old_order,
          @runs.map(run => run.number),
          @warning,
        ) catch error {
          @warning = warning_in(error)
          return
        }

        on.close()
      }
    >
      <p class="muted">"Drag the runs into the order that they'll go into the kiln."</p>
      <Sortable
        items={@runs}
        id={run => run.number}
        name={run => "Run {run.number}"}
        label="Queued runs"
        on.move={
          value.apply(edit @runs, run => run.number)
          @warning = ""
        }
      >
        view row(run) {
          <strong>"Run {run.number}"</strong>
          <span class="muted">" · {labels.bundles(run.load)}, {labels.days(run.days)}"</span>
        }
      </Sortable>
      <SaveButtons warning={@warning} on.cancel={on.close()}/>
    </form>
  </FormDialog>
}
