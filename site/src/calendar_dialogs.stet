// The kiln master's forms for the calendar.
import calls { Edit }
import editing { Draft }
import locale
import ../../src/calendar { ClosureDetails, RoutineDetails }
import ../../src/records { ClosureKind, Weekday }
import ./forms { Field }
import ./late_warning { WarningDialog, late_warning }

const week: List<Weekday> = [1, 2, 3, 4, 5, 6, 7]

pub view RoutineDialog(routine: RoutineDetails, on.close) {
  var draft = Draft.of(routine)
  live warning = late_warning(on.saved: on.close())

  fn save(change: Edit<RoutineDetails>) {
    await @warning.send(accepted => await Server.calendar.change_routine(accepted, change))
  }

  <WarningDialog
    title="Weekdays and changeover"
    warning={@warning}
    edits={edit @draft}
    key="routine"
    on.submit={await save(form)}
    on.close={on.close()}
  >
    <fieldset>
      <legend>"Working weekdays"</legend>
      for weekday in week {
        <label>
          <input type="checkbox" value={weekday} checked={edit @draft.weekdays}/>
          {locale.weekday_name(weekday)}
        </label>
      }
    </fieldset>
    <Field
      label="Changeover (days)"
      hint="For cooling and loading between runs. Every day counts, working or not."
      type="number"
      value={edit @draft.changeover}
      required
    />
  </WarningDialog>
}

pub view NewClosureDialog(on.close) {
  live warning = late_warning(on.saved: on.close())

  fn save(closure: ClosureDetails) {
    await @warning.send(accepted => await Server.calendar.add_closure(accepted, closure))
  }

  // allow(unchecked-edit): It only suggests a holiday.
  <WarningDialog
    title="New closure"
    warning={@warning}
    on.submit={await save(form)}
    on.close={on.close()}
  >
    <Field label="Name" name="name" hint="Everyone who's signed in sees this." required/>
    <label>
      "Kind"
      <select name="kind" value="holiday">
        <option value="holiday">"Holiday: the kiln can keep drying"</option>
        <option value="shutdown">"Shutdown: the kiln must be empty"</option>
      </select>
    </label>
    <Field label="First day" name="first_day" type="date" required/>
    <Field label="Last day" name="last_day" type="date" required/>
  </WarningDialog>
}
