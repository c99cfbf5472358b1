// A buyer's own lots, or everyone's for the kiln master.
import fields
import icons { Icon }
import locale
import extra/data_table { DataTable, Query }
import widgets/tabs
import ../../src/account
import ../../src/board { ShownLot }
import ./labels { KindLabel, Margin, StatusBadge }
import ./layout { Shell }
import ./lot_search { RowText, Search }

view LotsScreen(edit finished: Bool = false) at "/lots" in Shell {
  live lots = await Server.board.lot_list(@finished)
  live is_master = await Server.account.is_master()
  live title = if @is_master { "All lots" } else { "Your lots" }

  <title>{@title}</title>
  <header>
    <hgroup><h1>{@title}</h1><p>"A ready date can move until the run has finished."</p></hgroup>
    <a class="button primary" href="/new-lot"><Icon name={icons.plus}/>"Add a lot"</a>
  </header>
  <tabs.Tabs
    id="lots"
    aria-label="Which lots"
    items={[false, true]}
    selected={@finished}
    on.select={@finished = value}
  >
    view label(is_finished) {
      if is_finished { "Dried" } else { "Still to dry" }
    }
  </tabs.Tabs>
  <tabs.Panel id="lots">
    <LotTable
      key={@finished}
      lots={@lots}
      order={if @finished { "-lot.ready_on" } else { "lot.needed_by" }}
      shows_buyers={@is_master}
    />
  </tabs.Panel>
}

// A data table always does its own search. So all that it's given to search is `found_by`, which
// is what was typed if that finds this lot, and is otherwise blank.
data LotRow { lot: ShownLot, found_by: Text }

LotRow is fields.Fields

view LotTable(lots: List<ShownLot>, order: Str, shows_buyers: Bool) {
  var query = Query {}
  live search = Search.of(@query.search)
  live texts = lots.map(lot => RowText.of(lot, shows_buyers))
  live rows = List.filled_by(lots.size, i => LotRow {
    lot: lots[i],
    found_by: if not @query.search.is_empty() and @search.finds(@texts[i]) {
      @query.search
    } else {
      ""
    },
  })

  live columns = [
    data_table.column("lot.job", "Lot", cell_class: "wrap", searchable: false, also_shows: [
      "found_by",
    ]),
    data_table.column("lot.buyer", "Buyer", filter: true, searchable: false),
    data_table.column("lot.kind_name", "Kind", filter: true, searchable: false),
    data_table.column("lot.bundles", "Bundles", searchable: false),
    data_table.column("lot.status", "Run", searchable: false),
    data_table.column("lot.ready_on", "Ready", searchable: false),
    data_table.column("lot.needed_by", "Needed", searchable: false),
    data_table.column("margin", "Margin", has_data: false),
  ].filter(column => shows_buyers or column.field != "lot.buyer")
  live table = data_table.table(
    @rows,
    row => "{row.lot.number}",
    @columns,
    @query,
    default_sort: order,
    on.query: @query = value,
  )

  <DataTable table={@table} label="Lots" empty="There are no lots here.">
    view cell(row, field) {
      lot = row.lot
      match field {
        "lot.job" => {
          <a class="row-link" href="/lots/{lot.number}">"Lot {lot.number}"</a>
          if not lot.job.is_blank() { <span class="muted">" · {lot.job}"</span> }
        }
        "lot.kind_name" => <KindLabel id={lot.kind} name={lot.kind_name}/>
        "lot.status" => {
          if lot.run is some(run) { <span class="in-run">"Run {run} "</span> }
          <StatusBadge status={lot.status}/>
        }
        "lot.ready_on" => if lot.ready_on is some(day) { {locale.date(day)} }
        "lot.needed_by" => "{locale.date(lot.needed_by)}"
        "margin" => <Margin lot={lot}/>
        else => "{@table.cell_text(row, field)}"
      }
    }
  </DataTable>
}
