// Lays a table out at random, in the ways that spreadsheets and people write CSV.
import random

pub data Layout {
  text: Text = "",
  rows: List<List<Text>> = [],  // the cells of each of the table's rows, without their quotes
  lines: List<Int> = [],        // the line that each of those rows starts on
  columns: List<Int>,           // for each place in a row, the table's column that's there
}

const paddings: List<Text> = ["", "", " ", "\u{a0}"]
const blank_rows: List<Text> = ["", "  ", ",", " ,,", ",,,,,", " , ,,,,,,,,,,,"]
const line_endings: List<Text> = ["\n", "\r\n"]

// The names and the cells of the columns that the program ignores.
const other_cells: List<Text> = [
  "", " ", "note", "Note", "pairs2", "old part", "red", "0", "7", " 09 ", "=1+1", "\"", "a, b",
  "a\nb", "a\r\n\r\n,b", "Léon", "F0",
]

// Takes CSV that has no quotes. Its columns are shuffled, its cells are padded and quoted, and
// other columns and blank rows are added.
pub fn of(plain: Str, seed: u64) -> Layout {
  var rng = random.new(seed)
  rows = plain.lines().map(line => line.split(',').list())
  var layout = Layout { columns: List.filled_by(rows[0].size + rng.below(4), at => at) }
  rng.shuffle(edit layout.columns)
  layout.text = any_of(["", "\u{feff}"], edit rng)
  for at, row in rows {
    var cells = List<Text>()
    for column in layout.columns { cells.push(cell_for(row.get(column), at == 0, edit rng)) }
    while rng.below(4) == 0 {
      layout.text.add(any_of(blank_rows, edit rng) + any_of(line_endings, edit rng))
    }

    layout.lines.push(layout.text.count("\n") + 1)
    written = cells.map(cell => if rng.below(4) == 0 { in_quotes(cell) } else { as_needed(cell) })
    layout.text.add(written.join(","))
    if at + 1 < rows.size or rng.below(2) == 0 { layout.text.add(any_of(line_endings, edit rng)) }
    layout.rows.push(cells)
  }

  layout
}

fn cell_for(word: Str?, is_header: Bool, edit rng: random.Rng) -> Text {
  plain = word else return any_of(other_cells, edit rng)
  spelled = if is_header and rng.below(2) == 0 { plain.upper_ascii() } else { "{plain}" }
  "{any_of(paddings, edit rng)}{spelled}{any_of(paddings, edit rng)}"
}

fn any_of(choices: [Text], edit rng: random.Rng) -> Text { choices[rng.below(choices.size)] }

fn in_quotes(cell: Str) -> Text { "\"{cell.replace("\"", "\"\"")}\"" }

// Quotes the cell only if CSV needs that.
pub fn as_needed(cell: Str) -> Text {
  if cell.chars.any(c => c is ',' | '"' | '\n' | '\r') { in_quotes(cell) } else { cell }
}
