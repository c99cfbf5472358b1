// The columns of the list of lots, and what's in their cells. The table draws these pieces and the
// search reads them, so a lot is found by just what its row shows.
import locale
import extra/data_table { Column }
import ../../src/board { ShownLot }
import ./labels { KindLabel, Margin, StatusBadge }

pub fn columns(shows_buyers: Bool) -> List<Column> {
  [
    data_table.column("lot.job", "Lot", cell_class: "wrap"),
    data_table.column("lot.buyer", "Buyer", filter: true),
    data_table.column("lot.kind_name", "Kind", filter: true),
    data_table.column("lot.bundles", "Bundles"),
    data_table.column("lot.status", "Run"),
    data_table.column("lot.ready_on", "Ready"),
    data_table.column("lot.needed_by", "Needed"),
    data_table.column("margin", "Margin", has_data: false),
  ].filter(column => shows_buyers or column.field != "lot.buyer")
}

type Look = plain | link | muted | kind | run | status | margin

// A cell's words, from left to right, and how each is drawn.
fn pieces(lot: ShownLot, field: Str) -> List<(Look, Text)> {
  match field {
    "lot.job" if lot.job.is_blank() => [(:link, "Lot {lot.number}")]
    "lot.job" => [(:link, "Lot {lot.number}"), (:muted, " · {lot.job}")]
    "lot.buyer" => [(:plain, lot.buyer)]
    "lot.kind_name" => [(:kind, lot.kind_name)]
    "lot.bundles" => [(:plain, "{lot.bundles}")]
    "lot.status" if lot.run is some(run) => [
      (:run, "Run {run} "),
      (:status, labels.status_name(lot.status)),
    ]
    "lot.status" => [(:status, labels.status_name(lot.status))]
    "lot.ready_on" => [(:plain, locale.date(lot.ready_on else return []))]
    "lot.needed_by" => [(:plain, locale.date(lot.needed_by))]
    "margin" => [(:margin, labels.margin(lot))]
    else => panic("every column has its pieces")
  }
}

// A line for each of a lot's cells.
pub fn row_text(lot: ShownLot, shown: [Column]) -> Text {
  var row = ""
  for column in shown {
    for (_, words) in pieces(lot, column.field) { row.add(words) }
    row.add("\n")
  }

  row
}

pub view LotCell(lot: ShownLot, field: Str) {
  for (look, words) in pieces(lot, field) key look {
    match look {
      :plain => "{words}"
      :link => <a class="row-link" href="/lots/{lot.number}">{words}</a>
      :muted => <span class="muted">{words}</span>
      :kind => <KindLabel id={lot.kind} name={words}/>
      :run => <span class="in-run">{words}</span>
      :status => <StatusBadge status={lot.status}/>
      :margin => <Margin lot={lot}/>
    }
  }
}
