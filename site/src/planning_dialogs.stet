// The kiln master's forms for runs that haven't started.
import calls { Edit }
import editing { Draft }
import ../../src/board { ShownRun }
import ../../src/planning { RunPlan }
import ./forms { Field, FormButtons, FormDialog }
import ./late_warning { WarningDialog, late_warning }

const start_hint = "Leave it blank to start as soon as the kiln is free."

pub view NewRunDialog(usual_capacity: Int?, on.close) {
  <FormDialog title="New run" on.close={on.close()}>
    // allow(unchecked-edit): The last run's capacity is only a suggestion for the new one.
    <form
      on.submit={
        _ = await Server.planning.add_run(form)
        on.close()
      }
    >
      <Field
        label="Room for (bundles)"
        name="capacity"
        type="number"
        value={usual_capacity.map(it => "{it}") else ""}
        required
      />
      <Field label="Earliest start" hint={start_hint} name="not_before" type="date"/>
      <FormButtons accept="Add to the queue" on.cancel={on.close()}/>
    </form>
  </FormDialog>
}

pub view EditRunDialog(run: ShownRun, on.close) {
  var draft = Draft.of(run.plan)
  live warning = late_warning(on.saved: on.close())

  fn save(change: Edit<RunPlan>) {
    await @warning.send(accepted => await Server.planning.change_run(run.number, accepted, change))
  }

  <WarningDialog
    title="Change run {run.number}"
    warning={@warning}
    edits={edit @draft}
    key={run.number}
    on.submit={await save(form)}
    on.close={on.close()}
  >
    <Field label="Room for (bundles)" type="number" value={edit @draft.capacity} required/>
    <Field label="Earliest start" hint={start_hint} type="date" value={edit @draft.not_before}/>
  </WarningDialog>
}
