// How a spreadsheet lays a file out must never change what's read from it.
import random
import ./layouts
import ./model { World }
import ./order_file
import ./worlds

// Gives the line and the message that `read` refuses the text with, or else "accepted".
pub fn refusal<T>(read: fn(Str) -> T fails BadInput, text: Str) -> Text {
  _ = read(text) catch BadInput(e) { return "{e.line}: {e.message}" }
  "accepted"
}

// Expects the world's files to be read the same after `change` as before it.
fn expect_same_reading(world: World, change: fn(Str) -> Text) {
  expect worlds.inputs_from(world, name => change(world.file(name))) == worlds.inputs_of(world)
}

test "every file is read the same in any layout" (seed: u64, layout: u64) {
  expect_same_reading(World(seed), text => layouts.of(text, layout).text)
}

test "a mistake is blamed on its own line in any layout" (seed: u64, layout: u64, choice: u16) {
  var rows = World(seed).file("order.csv").lines().map(line => "{line}")
  spoiled = Int(choice) % rows.size
  rows[spoiled] = rows[spoiled].split(',').map(cell => "{cell}?").join(",")

  laid_out = layouts.of(rows.join("\n"), layout)
  _ = order_file.read(Sheet { name: "order.csv", text: laid_out.text }) catch BadInput(e) {
    expect e.line == laid_out.lines[spoiled]
    return
  }

  panic("a spoiled line was accepted")
}

// Every character that Unicode calls a space, apart from control characters and line breaks.
const spaces: List<Char> = List
  .filled_by(0x3001, n => n)
  .filter_map(n => Char.of(u32(n)))
  .filter(c => c.is_space() and not c.is_unsafe_to_print())

// Puts spaces around some of the cells, and around some of the entries of their lists.
fn padded(text: Str, seed: u64) -> Text {
  var rng = random.new(seed), out = ""
  for c in "{text}\n".chars {
    is_boundary = c is ',' | ';' | '\n'
    while is_boundary and rng.below(3) == 0 { out.push_char(spaces[rng.below(spaces.size)]) }
    out.push_char(c)
    while is_boundary and rng.below(3) == 0 { out.push_char(spaces[rng.below(spaces.size)]) }
  }

  out
}

test "every file is read the same with any spaces around its names" (seed: u64, padding: u64) {
  expect_same_reading(World(seed), text => padded(text, padding))
}

const small_spaces: List<Text> = ["", " ", "\t", "\u{a0} "]

// Ditto marks are typed in a new column of one file, on two lines that may be the header or blank.
test "two ditto marks never swallow a line, in any column of any file" (seed: u64, typing: u64) {
  var rng = random.new(typing)
  world = World.to_plan(seed)
  names = worlds.file_names(world)
  typed = names[rng.below(names.size)]
  var rows = world.file(typed).lines().map(line => line.split(',').map(cell => "{cell}"))
  for _ in 0..2 {
    rows.insert(rng.below(rows.size + 1), List.filled(rows[0].size, ""))
  }

  column = rng.below(rows[0].size + 1)
  first = rng.below(rows.size - 1)
  second = first + 1 + rng.below(rows.size - first - 1)
  ditto = "\"{small_spaces[rng.below(small_spaces.size)]}"
  for at, edit row in rows {
    row.insert(column, if at == first { ditto } else if at == second { "\"" } else { "" })
  }

  text = rows.map(row => row.join(",")).join(if rng.below(2) == 0 { "\n" } else { "\r\n" })
  _ = worlds.inputs_with(world, typed, text) catch BadInput(e) {
    expect (e.file, e.line) == (typed, first + 1)
    return
  }

  panic("ditto marks were accepted")
}

data Count is csv.Csv { pairs: Int }

fn counts_in(text: Str) -> List<Int> {
  var counts = List<Int>()
  Sheet { name: "counts.csv", text }.each_row<Count>(row => counts.push(row.pairs))
  counts
}

test "a quoted cell is refused just if it has several lines, and starts as a ditto mark's does" {
  space = small_spaces[each(0..small_spaces.size)]
  for start in ["\n", "\r\n", "\r", ",\n", ", a\r\nb", "\nrush"] {
    cell = "\"{space}{start}\""
    expect counts_in("note,pairs\n\"a\nb\",1\n{cell},2") fails BadInput { line: 4, .. }
    expect counts_in("note,pairs\n{cell},\n,2") fails BadInput { line: 2, .. }
    expect counts_in("{cell},pairs\n,2") fails BadInput { line: 1, .. }
  }

  for start in ["", ",", ", a", "a\n", "a,\r\n,b", "\"\"\n", ";\n"] {
    expect counts_in("note,pairs\n\"{space}{start}\",1\n,2") == [1, 2]
  }
}
