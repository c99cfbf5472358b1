// The kiln master's forms for a kind of board.
import editing { Draft }
import ../../src/kinds { ListedKind }
import ./forms { Field, FormButtons, FormDialog }
import ./late_warning { SaveButtons, warning_in }

pub view NewKindDialog(on.close) {
  <FormDialog title="New kind of board" on.close={on.close()}>
    <form
      on.submit={
        await Server.kinds.add(form)
        on.close()
      }
    >
      <Field
        label="Name"
        name="name"
        hint="The wood and its thickness, such as Oak 27 mm."
        required
      />
      <Field
        label="Days in the kiln"
        name="days"
        hint="Just the drying. The calendar's changeover is for cooling and loading."
        type="number"
        required
      />
      <FormButtons accept="Save" on.cancel={on.close()}/>
    </form>
  </FormDialog>
}

pub view EditKindDialog(listed: ListedKind, on.close) {
  var draft = Draft.of(listed.kind)
  var warning = ""

  <FormDialog title="Change {listed.kind.name}" on.close={on.close()}>
    <form
      edits={edit @draft}
      key={listed.id}
      on.input={@warning = ""}
      on.submit={
        await Server.kinds.change(listed.id, @warning, form) catch error {
          @warning = warning_in(error)
          return
        }

        on.close()
      }
    >
      <Field label="Name" value={edit @draft.name} required/>
      <Field
        label="Days in the kiln"
        hint="This changes the queued runs, but not one that has started."
        type="number"
        value={edit @draft.days}
        required
      />
      <label>
        <input type="checkbox" role="switch" checked={edit @draft.is_offered}/>
        "Take new lots of this kind"
      </label>
      <SaveButtons warning={@warning} on.cancel={on.close()}/>
    </form>
  </FormDialog>
}
