// The forms that change a lot.
import editing { Draft }
import ../../src/board { ShownLot }
import ../../src/lots { LotDetails }
import ./forms { Field, FormButtons, FormDialog }

pub view EditLotDialog(lot: ShownLot, on.close) {
  var draft = Draft.of(LotDetails { kind: lot.kind, bundles: lot.bundles, needed_by: lot.needed_by, job: lot.job })

  <FormDialog title="Change lot {lot.number}" on.close={on.close()}>
    <form
      edits={edit @draft}
      key={lot.number}
      on.submit={
        await Server.lots.change(lot.number, form)
        on.close()
      }
    >
      <Field
        label="Needed by"
        hint="A later date lets slower lots push yours back."
        type="date"
        value={edit @draft.needed_by}
        required
      />
      <Field label="Job" value={edit @draft.job}/>
      <FormButtons accept="Save" on.cancel={on.close()}/>
    </form>
  </FormDialog>
}

pub view TakeOutDialog(lot: Int, run: Int, on.close) {
  <FormDialog title="Take lot {lot} out of run {run}" on.close={on.close()}>
    <form
      on.submit={
        await Server.lots.take_out(lot, run, form)
        on.close()
      }
    >
      <Field
        label="Reason"
        hint="The buyer sees this, and can then choose another run."
        name="reason"
        required
      />
      <FormButtons accept="Take it out" on.cancel={on.close()}/>
    </form>
  </FormDialog>
}
