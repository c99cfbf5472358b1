// The kiln master's forms for the calendar.
import editing { Draft }
import locale
import ../../src/calendar { RoutineDetails }
import ../../src/records { ClosureKind, Weekday }
import ./forms { Field, FormDialog }
import ./late_warning { SaveButtons, warning_in }

const week: List<Weekday> = [1, 2, 3, 4, 5, 6, 7]

pub view RoutineDialog(routine: RoutineDetails, on.close) {
  var draft = Draft.of(routine)
  var warning = ""

  <FormDialog title="Weekdays and changeover" on.close={on.close()}>
    <form
      edits={edit @draft}
      key="routine"
      on.input={@warning = ""}
      on.submit={
        await Server.calendar.change_routine(@warning, form) catch error {
          @warning = warning_in(error)
          return
        }

        on.close()
      }
    >
      <fieldset>
        <legend>"Working weekdays"</legend>
        for weekday in week {
          <label>
            <input type="checkbox" value={weekday} checked={edit @draft.weekdays}/>
            {locale.weekday_name(weekday)}
          </label>
        }
      </fieldset>
      <Field
        label="Changeover (days)"
        hint="For cooling and loading between runs. Every day counts, working or not."
        type="number"
        value={edit @draft.changeover}
        required
      />
      <SaveButtons warning={@warning} on.cancel={on.close()}/>
    </form>
  </FormDialog>
}

pub view NewClosureDialog(on.close) {
  var warning = ""

  <FormDialog title="New closure" on.close={on.close()}>
    // allow(unchecked-edit): It only suggests a holiday.
    <form
      on.input={@warning = ""}
      on.submit={
        _ = await Server.calendar.add_closure(@warning, form) catch error {
          @warning = warning_in(error)
          return
        }

        on.close()
      }
    >
      <Field label="Name" name="name" hint="Everyone who's signed in sees this." required/>
      <label>
        "Kind"
        <select name="kind" value="holiday">
          <option value="holiday">"Holiday: the kiln can keep drying"</option>
          <option value="shutdown">"Shutdown: the kiln must be empty"</option>
        </select>
      </label>
      <Field label="First day" name="first_day" type="date" required/>
      <Field label="Last day" name="last_day" type="date" required/>
      <SaveButtons warning={@warning} on.cancel={on.close()}/>
    </form>
  </FormDialog>
}
