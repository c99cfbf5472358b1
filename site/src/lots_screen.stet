// A buyer's own lots, or everyone's for the kiln master.
import icons { Icon }
import locale
import extra/data_table { DataTable }
import widgets/tabs
import ../../src/account
import ../../src/board { ShownLot }
import ./labels { KindLabel, Margin, StatusBadge }
import ./layout { Shell }

view LotsScreen(edit finished: Bool = false) at "/lots" in Shell {
  live lots = await Server.board.lot_list(@finished)
  live is_master = await Server.account.is_master()
  live title = if @is_master { "All lots" } else { "Your lots" }

  <title>{@title}</title>
  <header>
    <hgroup><h1>{@title}</h1><p>"A ready date can move until the run has finished."</p></hgroup>
    <a class="button primary" href="/new-lot"><Icon name={icons.plus}/>"Add a lot"</a>
  </header>
  <tabs.Tabs
    id="lots"
    aria-label="Which lots"
    items={[false, true]}
    selected={@finished}
    on.select={@finished = value}
  >
    view label(is_finished) {
      if is_finished { "Dried" } else { "Still to dry" }
    }
  </tabs.Tabs>
  <tabs.Panel id="lots">
    <LotTable
      key={@finished}
      lots={@lots}
      order={if @finished { "-ready_on" } else { "needed_by" }}
      shows_buyers={@is_master}
    />
  </tabs.Panel>
}

view LotTable(lots: List<ShownLot>, order: Str, shows_buyers: Bool) {
  live columns = [
    data_table.column("job", "Lot", cell_class: "wrap", also_shows: ["number"]),
    data_table.column("buyer", "Buyer", filter: true),
    data_table.column("kind_name", "Kind", filter: true),
    data_table.column("bundles", "Bundles"),
    data_table.column("status", "Run"),
    data_table.column("ready_on", "Ready"),
    data_table.column("needed_by", "Needed"),
    data_table.column("margin", "Margin", has_data: false),
  ].filter(column => shows_buyers or column.field != "buyer")
  live table = data_table.table(lots, lot => "{lot.number}", @columns, default_sort: order)

  <DataTable table={@table} label="Lots" empty="There are no lots here.">
    view cell(lot, field) {
      match field {
        "job" => {
          <a class="row-link" href="/lots/{lot.number}">"Lot {lot.number}"</a>
          if not lot.job.is_blank() { <span class="muted">" · {lot.job}"</span> }
        }
        "kind_name" => <KindLabel id={lot.kind} name={lot.kind_name}/>
        "status" => {
          if lot.run is some(run) { <span class="in-run">"Run {run} "</span> }
          <StatusBadge status={lot.status}/>
        }
        "ready_on" => if lot.ready_on is some(day) { {locale.date(day)} }
        "needed_by" => "{locale.date(lot.needed_by)}"
        "margin" => <Margin lot={lot}/>
        else => "{@table.cell_text(lot, field)}"
      }
    }
  </DataTable>
}
