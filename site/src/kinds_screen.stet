// How long each kind of board takes to dry. Everyone can read it, and the kiln master keeps it.
import icons { Icon }
import extra/data_table
import ../../src/account
import ../../src/kinds { ListedKind }
import ./kind_dialogs { EditKindDialog, NewKindDialog }
import ./labels { KindLabel }
import ./layout { Shell }

view KindsScreen() at "/kinds" in Shell {
  live listed = await Server.kinds.list()
  live is_master = await Server.account.is_master()
  var is_adding = false
  var edited_id: Int? = none

  <title>"Drying days"</title>
  <header>
    <hgroup>
      <h1>"Drying days"</h1>
      <p>"A run stays shut for as long as its slowest kind of board needs."</p>
    </hgroup>
    if @is_master {
      <button class="primary" on.click={@is_adding = true}>
        <Icon name={icons.plus}/>"Add a kind"
      </button>
    }
  </header>
  <KindTable listed={@listed} may_edit={@is_master} on.choose={@edited_id = value}/>
  if @listed.first_where(it => it.id == @edited_id) is some(edited) {
    <EditKindDialog listed={edited} on.close={@edited_id = none}/>
  }
  if @is_adding { <NewKindDialog on.close={@is_adding = false}/> }
}

view KindTable(listed: List<ListedKind>, may_edit: Bool, on.choose: Int) {
  live longest = listed.map(it => it.kind.days).max() else 1
  live columns = [
    data_table.column("kind.name", "Kind of board"),
    data_table.column("kind.days", "Drying days"),
    data_table.column("bar", "Against the slowest", cell_class: "wide-only", has_data: false),
    data_table.actions_column("Actions"),
  ]
  live table = data_table.table(listed, it => "{it.id}", @columns, is_paged: false)

  <data_table.Table
    table={@table}
    label="Kinds of board"
    empty="The kiln master hasn't added any kinds yet."
  >
    view cell(it, field) {
      match field {
        "kind.name" => {
          <KindLabel id={it.id} name={it.kind.name}/>
          if not it.kind.is_offered { <span class="muted">" · no longer taken"</span> }
        }
        "actions" => if may_edit {
          <button
            class="ghost icon small"
            aria-label="Edit {it.kind.name}"
            on.click={on.choose(it.id)}
          >
            <Icon name={icons.pencil}/>
          </button>
        }
        "bar" => <div class="days-bar wood-{it.id % 8}">
          <div style.width="{100 * it.kind.days / @longest}%"></div>
        </div>
        else => "{@table.cell_text(it, field)}"
      }
    }
  </data_table.Table>
}
