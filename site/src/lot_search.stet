// Which lots a search finds. A data table's own search reads the fields behind its cells, and would
// find a "2" in every date.
import locale
import text_search
import ../../src/board { ShownLot }
import ./labels

pub type Search =
  | for_lot(Int)
  | for_run(Int)
  | for_number(Int, digits: Text)
  | for_terms(List<Text>)

pub fn Search.of(typed: Str) -> Search {
  words = text_search.fold(typed).words().list().map(word => Text(word))
  match words[..] {
    ["lot", word] if number_in(word) is some(number) => :for_lot(number)
    ["run", word] if number_in(word) is some(number) => :for_run(number)
    [word] if number_in(word) is some(number) => :for_number(number, word)
    else => :for_terms(terms_in(words))
  }
}

pub fn Search.finds(self, row: RowText) -> Bool {
  match self {
    :for_lot(number) => row.number == number
    :for_run(number) => row.run == number
    :for_number(number, digits) => row.number == number or row.job.contains(digits)
    :for_terms(terms) => terms.all(term => row.job.contains(term) or shows(row.cells, term))
  }
}

fn number_in(word: Str) -> Int? { word.parse_digits(10) }

// Each word may be anywhere in a row, but "lot 2", "run 2" and "needs a run" stay in one piece.
fn terms_in(words: [Text]) -> List<Text> {
  var terms = List<Text>()
  for word in words {
    match (terms.last() else "", word[..]) {
      ("lot" | "run", _) if number_in(word) is not none => terms[terms.size - 1].add(" {word}")
      ("needs", "a") | ("needs a", "run") => terms[terms.size - 1].add(" {word}")
      else => terms.push(word)
    }
  }

  terms
}

// What a lot's row shows, in lower case and without accents. It's too slow to make at every key.
pub type RowText { number: Int, run: Int?, job: Text, cells: Text }

// This has to follow the cells in lots_screen.stet, and src/lot_search.tests checks that it does.
pub fn RowText.of(lot: ShownLot, shows_buyers: Bool) -> RowText {
  cells: List<Text> = [
    if lot.job.is_blank() { "Lot {lot.number}" } else { "Lot {lot.number} · {lot.job}" },
    if shows_buyers { lot.buyer } else { "" },
    lot.kind_name,
    "{lot.bundles}",
    lot.run.map(run => Text("Run {run}")) else "",
    labels.status_name(lot.status),
    lot.ready_on.map(day => locale.date(day)) else "",
    locale.date(lot.needed_by),
    labels.margin(lot),
  ]

  RowText {
    number: lot.number,
    run: lot.run,
    job: text_search.fold(lot.job),
    cells: text_search.fold(cells.join("\n")),
  }
}

// Part of a number doesn't count.
fn shows(text: Str, term: Str) -> Bool {
  var from = 0
  while text.bytes[from..].find_bytes(term) is some(offset) {
    start = from + offset
    if not is_inside_number(text, start) and not is_inside_number(text, start + term.size) {
      return true
    }

    from = start + 1
  }

  false
}

fn is_inside_number(text: Str, at: Size) -> Bool {
  0 < at < text.size and text[at - 1].is_digit() and text[at].is_digit()
}
