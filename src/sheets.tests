// How a spreadsheet lays a file out must never change what's read from it.
import random
import ./catalog_files
import ./model { World }
import ./order_file

const blank_rows: List<Text> = ["", "  ", ",", ",,,,,", " , ,,,,,,,,,,,"]
const other_columns: List<Text> = ["", " ", "note", "Note", "pairs2", "old part"]

// The lines of the same table, with its columns shuffled, and other columns and blank rows added.
fn laid_out(text: Str, seed: u64) -> List<Text> {
  var rng = random.new(seed)
  var rows = text.lines().map(line => line.split(',').map(cell => "{cell}"))
  for edit name in rows[0] {
    if rng.below(2) == 0 { name = name.upper_ascii() }
  }

  for _ in 0..rng.below(4) {
    name = other_columns[rng.below(other_columns.size)]
    for at, edit row in rows {
      row.push(if at == 0 { name } else { "{rng.below(9)}" })
    }
  }

  var places = List.filled_by(rows[0].size, at => at), lines = List<Text>()
  rng.shuffle(edit places)
  for row in rows {
    while rng.below(4) == 0 { lines.push(blank_rows[rng.below(blank_rows.size)]) }
    lines.push(places.map(at => row[at]).join(","))
  }

  lines
}

// Expects the world's files to be read the same after `change` as before it.
fn expect_same_reading(world: World, change: fn(Str) -> Text) {
  expect catalog_files.read(name => Sheet { name, text: change(world.file(name)) })
    == catalog_files.read(name => Sheet { name, text: world.file(name) })

  (name, text) = ("order.csv", world.file("order.csv"))
  expect order_file.read(Sheet { name, text: change(text) }).shoes
    == order_file.read(Sheet { name, text }).shoes
}

test "every file is read the same in any layout" (seed: u64, layout: u64) {
  expect_same_reading(World(seed), text => laid_out(text, layout).join("\n"))
}

test "a mistake is blamed on its own line in any layout" (seed: u64, layout: u64, choice: u16) {
  var lines = laid_out(World(seed).file("order.csv"), layout)
  filled = List.filled_by(lines.size, at => at).filter(at => not blank_rows.has(lines[at]))
  spoiled = filled[Int(choice) % filled.size]
  lines[spoiled] = lines[spoiled].split(',').map(cell => "{cell}?").join(",")

  _ = order_file.read(Sheet { name: "order.csv", text: lines.join("\n") }) catch BadInput(e) {
    expect e.line == spoiled + 1
    return
  }

  panic("a spoiled line was accepted")
}

// Every character that Unicode calls a space, apart from control characters and line breaks.
const spaces: List<Char> = List
  .filled_by(0x3001, n => n)
  .filter_map(n => Char.of(u32(n)))
  .filter(c => c.is_space() and not c.is_unsafe_to_print())

// Puts spaces around some of the cells, and around some of the entries of their lists.
fn padded(text: Str, seed: u64) -> Text {
  var rng = random.new(seed), out = ""
  for c in "{text}\n".chars {
    is_boundary = c is ',' | ';' | '\n'
    while is_boundary and rng.below(3) == 0 { out.push_char(spaces[rng.below(spaces.size)]) }
    out.push_char(c)
    while is_boundary and rng.below(3) == 0 { out.push_char(spaces[rng.below(spaces.size)]) }
  }

  out
}

test "every file is read the same with any spaces around its names" (seed: u64, padding: u64) {
  expect_same_reading(World(seed), text => padded(text, padding))
}
