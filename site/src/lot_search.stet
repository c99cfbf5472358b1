// Which lots a search finds. A data table's own search reads the fields behind its cells, and would
// find a "2" in every date.
import fields
import text_search
import extra/data_table { Column }
import ../../src/board { ShownLot }
import ./lot_cells

// `found_by` is what was typed if that finds this lot, and is otherwise blank.
pub data LotRow { lot: ShownLot, found_by: Text }

pub LotRow is fields.Fields

// The rows and columns for a data table. That always does its own search, so these leave it nothing
// to read but `found_by`.
pub helper searched_lots(lots: List<ShownLot>, shown: List<Column>, typed: Str) {
  live search = Search.of(typed)
  live texts = lots.map(lot => RowText.of(lot, shown))

  pub live rows = List.filled_by(lots.size, i => LotRow {
    lot: lots[i],
    found_by: if not typed.is_empty() and @search.finds(@texts[i]) { typed } else { "" },
  })

  pub live columns = List.filled_by(shown.size, i => Column {
    ..shown[i],
    searchable: false,
    also_shows: if i == 0 { ["found_by"] } else { [] },
  })
}

type Search = for_lot(Int) | for_run(Int) | for_number(Int, digits: Text) | for_terms(List<Text>)

fn Search.of(typed: Str) -> Search {
  words = text_search.fold(typed).words().list().map(word => Text(word))
  match words[..] {
    ["lot", word] if number_in(word) is some(number) => :for_lot(number)
    ["run", word] if number_in(word) is some(number) => :for_run(number)
    [word] if number_in(word) is some(number) => :for_number(number, word)
    else => :for_terms(terms_in(words))
  }
}

fn Search.finds(self, row: RowText) -> Bool {
  match self {
    :for_lot(number) => row.number == number
    :for_run(number) => row.run == number
    :for_number(number, digits) => row.number == number or row.job.contains(digits)
    :for_terms(terms) => terms.all(term => row.job.contains(term) or shows(row.cells, term))
  }
}

fn number_in(word: Str) -> Int? { word.parse_digits(10) }

// Each word may be anywhere in a row, but "lot 2", "run 2" and "needs a run" stay in one piece.
fn terms_in(words: [Text]) -> List<Text> {
  var terms = List<Text>()
  for word in words {
    match (terms.last() else "", word[..]) {
      ("lot" | "run", _) if number_in(word) is not none => terms[terms.size - 1].add(" {word}")
      ("needs", "a") | ("needs a", "run") => terms[terms.size - 1].add(" {word}")
      else => terms.push(word)
    }
  }

  terms
}

// What a lot's row shows, in lower case and without accents. It's too slow to make at every key.
type RowText { number: Int, run: Int?, job: Text, cells: Text }

fn RowText.of(lot: ShownLot, shown: [Column]) -> RowText {
  RowText {
    number: lot.number,
    run: lot.run,
    job: text_search.fold(lot.job),
    cells: text_search.fold(lot_cells.row_text(lot, shown)),
  }
}

// Part of a number doesn't count.
fn shows(text: Str, term: Str) -> Bool {
  var from = 0
  while text.bytes[from..].find_bytes(term) is some(offset) {
    start = from + offset
    if not is_inside_number(text, start) and not is_inside_number(text, start + term.size) {
      return true
    }

    from = start + 1
  }

  false
}

fn is_inside_number(text: Str, at: Size) -> Bool {
  0 < at < text.size and text[at - 1].is_digit() and text[at].is_digit()
}
