// The days that the kiln is worked. Everyone can read them, and the kiln master keeps them.
import icons { Icon }
import locale
import extra/data_table
import widgets/toasts
import ../../src/account
import ../../src/calendar { ListedClosure, RoutineDetails }
import ./calendar_dialogs { NewClosureDialog, RoutineDialog }
import ./labels
import ./layout { Shell }

view CalendarScreen() at "/calendar" in Shell {
  live shown = await Server.calendar.current()
  live is_master = await Server.account.is_master()
  var is_changing = false
  var is_adding = false

  <title>"Kiln calendar"</title>
  <header>
    <hgroup>
      <h1>"Kiln calendar"</h1>
      <p>"Boards dry every day, but they only go in and come out on working days."</p>
    </hgroup>
    if @is_master {
      <button on.click={@is_changing = true}>"Change weekdays or changeover"</button>
      <button class="primary" on.click={@is_adding = true}>
        <Icon name={icons.plus}/>"Add a closure"
      </button>
    }
  </header>
  <RoutineFigures routine={@shown.routine}/>
  <section>
    <h2>"Closures"</h2>
    <p class="muted">
      "In a holiday nobody is here, but the kiln can keep drying. In a shutdown it must be empty."
    </p>
    <ClosureTable closures={@shown.closures} may_remove={@is_master}/>
  </section>
  if @is_changing {
    <RoutineDialog routine={@shown.routine} on.close={@is_changing = false}/>
  }
  if @is_adding { <NewClosureDialog on.close={@is_adding = false}/> }
}

view RoutineFigures(routine: RoutineDetails) {
  <dl class="stats">
    <div>
      <dt>"Working weekdays"</dt>
      <dd>"{labels.days(routine.weekdays.size)} a week"</dd>
      <dd>
        {routine.weekdays.map(weekday => locale.weekday_name(weekday, short: true)).join(", ")}
      </dd>
    </div>
    <div>
      <dt>"Changeover"</dt>
      <dd>{labels.days(routine.changeover)}</dd>
      <dd>"For cooling and loading between runs"</dd>
    </div>
  </dl>
}

view ClosureTable(closures: List<ListedClosure>, may_remove: Bool) {
  live columns = [
    data_table.column("closure.name", "Closure", cell_class: "wrap"),
    data_table.column("closure.kind", "Kind"),
    data_table.column("closure.first_day", "First day"),
    data_table.column("closure.last_day", "Last day"),
    data_table.actions_column("Actions"),
  ]
  live table = data_table.table(closures, it => "{it.id}", @columns, is_paged: false)

  <data_table.Table table={@table} label="Closures" empty="No closures are coming up.">
    view cell(it, field) {
      match field {
        "closure.name" => "{it.closure.name}"
        "closure.kind" => <span class="badge" class.warning={it.closure.kind is :shutdown}>
          {labels.closure_kind(it.closure.kind)}
        </span>
        "closure.first_day" => "{locale.date(it.closure.first_day)}"
        "closure.last_day" => "{locale.date(it.closure.last_day)}"
        else => if may_remove {
          <button
            class="ghost icon small"
            aria-label="Remove {it.closure.name}"
            on.click={await remove(it)}
          >
            <Icon name={icons.trash_2}/>
          </button>
        }
      }
    }
  </data_table.Table>
}

// A closure is never edited and its id is never used again, so this is the one that was shown.
// It makes nothing late, and can be added back, so nobody is asked first.
fn remove(listed: ListedClosure) {
  await Server.calendar.remove_closure(listed.id)
  toasts.show("{listed.closure.name} has been removed.")
}
