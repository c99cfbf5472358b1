// The kiln master's forms for a kind of board.
import calls { Edit }
import editing { Draft }
import ../../src/kinds { KindDetails, ListedKind }
import ./forms { Field, FormButtons, FormDialog }
import ./late_warning { WarningDialog, late_warning }

pub view NewKindDialog(on.close) {
  <FormDialog title="New kind of board" on.close={on.close()}>
    <form
      on.submit={
        await Server.kinds.add(form)
        on.close()
      }
    >
      <Field
        label="Name"
        name="name"
        hint="The wood and its thickness, such as Oak 27 mm."
        required
      />
      <Field
        label="Days in the kiln"
        name="days"
        hint="Just the drying. The calendar's changeover is for cooling and loading."
        type="number"
        required
      />
      <FormButtons accept="Save" on.cancel={on.close()}/>
    </form>
  </FormDialog>
}

pub view EditKindDialog(listed: ListedKind, on.close) {
  var draft = Draft.of(listed.kind)
  live warning = late_warning(on.saved: on.close())

  fn save(change: Edit<KindDetails>) {
    await @warning.send(accepted => await Server.kinds.change(listed.id, accepted, change))
  }

  <WarningDialog
    title="Change {listed.kind.name}"
    warning={@warning}
    edits={edit @draft}
    key={listed.id}
    on.submit={await save(form)}
    on.close={on.close()}
  >
    <Field label="Name" value={edit @draft.name} required/>
    <Field
      label="Days in the kiln"
      hint="This changes the queued runs, but not one that has started."
      type="number"
      value={edit @draft.days}
      required
    />
    <label>
      <input type="checkbox" role="switch" checked={edit @draft.is_offered}/>
      "Take new lots of this kind"
    </label>
  </WarningDialog>
}
