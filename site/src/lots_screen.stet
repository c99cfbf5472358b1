// A buyer's own lots, or everyone's for the kiln master.
import icons { Icon }
import extra/data_table { DataTable, Query }
import widgets/tabs
import ../../src/account
import ../../src/board { ShownLot }
import ./layout { Shell }
import ./lot_cells { LotCell }
import ./lot_search { searched_lots }

view LotsScreen(edit finished: Bool = false) at "/lots" in Shell {
  live lots = await Server.board.lot_list(@finished)
  live is_master = await Server.account.is_master()
  live title = if @is_master { "All lots" } else { "Your lots" }

  <title>{@title}</title>
  <header>
    <hgroup><h1>{@title}</h1><p>"A ready date can move until the run has finished."</p></hgroup>
    <a class="button primary" href="/new-lot"><Icon name={icons.plus}/>"Add a lot"</a>
  </header>
  <tabs.Tabs
    id="lots"
    aria-label="Which lots"
    items={[false, true]}
    selected={@finished}
    on.select={@finished = value}
  >
    view label(is_finished) {
      if is_finished { "Dried" } else { "Still to dry" }
    }
  </tabs.Tabs>
  <tabs.Panel id="lots">
    <LotTable
      key={@finished}
      lots={@lots}
      order={if @finished { "-lot.ready_on" } else { "lot.needed_by" }}
      shows_buyers={@is_master}
    />
  </tabs.Panel>
}

view LotTable(lots: List<ShownLot>, order: Str, shows_buyers: Bool) {
  var query = Query {}
  live columns = lot_cells.columns(shows_buyers)
  live searched = searched_lots(lots, @columns, @query.search)
  live table = data_table.table(
    @searched.rows,
    row => "{row.lot.number}",
    @searched.columns,
    @query,
    default_sort: order,
    on.query: @query = value,
  )

  <DataTable table={@table} label="Lots" empty="There are no lots here.">
    view cell(row, field) { <LotCell lot={row.lot} field={field}/> }
  </DataTable>
}
