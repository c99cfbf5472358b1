// The forms that change a lot.
import editing { Draft }
import ../../src/board { ShownLot }
import ../../src/kinds { ListedKind }
import ../../src/lots { LotDetails }
import ./forms { Field, FormButtons, FormDialog }
import ./labels

pub view EditLotDialog(lot: ShownLot, listed: List<ListedKind>, on.close) {
  var draft = Draft.of(LotDetails {
    kind: lot.kind,
    bundles: lot.bundles,
    needed_by: lot.needed_by,
    job: lot.job,
  })

  // A lot may keep a closed kind. One that's closed once it's chosen stays too, and is refused.
  live choices =
    listed.filter(it => it.kind.is_offered or it.id == lot.kind or it.id == @draft.kind.value())

  <FormDialog title="Change lot {lot.number}" on.close={on.close()}>
    <form
      edits={edit @draft}
      key={lot.number}
      on.submit={
        await Server.lots.change(lot.number, form)
        on.close()
      }
    >
      <div>
        <label>
          "Kind of board"
          <select value={edit @draft.kind}>
            for it in @choices {
              <option value={it.id}>"{it.kind.name} ({labels.days(it.kind.days)})"</option>
            }
          </select>
        </label>
      </div>
      <Field label="Bundles" type="number" value={edit @draft.bundles} required/>
      <Field
        label="Needed by"
        hint="A later date lets slower lots push yours back."
        type="date"
        value={edit @draft.needed_by}
        required
      />
      <Field label="Job" value={edit @draft.job}/>
      <FormButtons accept="Save" on.cancel={on.close()}/>
    </form>
  </FormDialog>
}

pub view TakeOutDialog(lot: Int, run: Int, on.close) {
  <FormDialog title="Take lot {lot} out of run {run}" on.close={on.close()}>
    <form
      on.submit={
        await Server.lots.take_out(lot, run, form)
        on.close()
      }
    >
      <Field
        label="Reason"
        hint="The buyer sees this, and can then choose another run."
        name="reason"
        required
      />
      <FormButtons accept="Take it out" on.cancel={on.close()}/>
    </form>
  </FormDialog>
}
