import ./catalog { Catalog }
import ./layouts
import ./model { World }
import ./orders { Order }
import ./plan
import ./room_file { Room }
import ./sheets { BadInput, Sheet }
import ./worlds

fn read_order(text: Str) -> Order { order_file.read(Sheet { name: "order.csv", text }) }

// Reads, plans and revises an order, as `plan --revised` does.
pub fn revise(text: Str, catalog: Catalog, room: Room?) -> Text {
  (order, cells) = order_file.read_with_cells(Sheet { name: "order.csv", text })
  expect order == read_order(text)
  as_csv(cells, plan.of(catalog, order, room).shoes)
}

test "from the files to the CSV, the revised order agrees with a plain model" (seed: u64) {
  world = World.to_plan(seed)
  (catalog, _, room) = worlds.inputs_of(world)
  expect revise(world.file("order.csv"), catalog, room) == world.revised_order()
}

test "checking the revised order finds just the waiting and blocked pairs" (seed: u64) {
  world = World.to_plan(seed)
  (catalog, order, room) = worlds.inputs_of(world)
  made = plan.of(catalog, order, room)
  verdict = read_order(revise(world.file("order.csv"), catalog, room)).check(catalog)
  expect verdict.ordered_pairs == order.total
  expect verdict.affected_pairs == made.totals.waiting + made.totals.blocked
  expect verdict.failed.map(each => (each.shoe, each.pairs))
    == made.shoes
      .filter(each => each.fate is :waiting(_) | :blocked)
      .map(each => (each.shoe, each.pairs))
}

table Piece        | text: Str {
  letter           | "é"
  formula          | "="
  apostrophe       | "'"
  comma            | ","
  quote            | "\"\""
  space            | " "
  no_break_space   | "\u{a0}"
  byte_order_mark  | "\u{feff}"
  zero_width_space | "\u{200b}"
}

type Cell = List<Piece> where it.size <= 4

test "any name that an order can have is read back from the revised order" (pieces: Cell) {
  name = "\"{pieces.map(piece => "{piece.text}").join("")}\""
  text = "pairs,style,factory,scale,size,width\n7,{name},{name},{name},{name},{name}"
  order = read_order(text) catch BadInput(_) { return }
  expect read_order(revise(text, Catalog {}, none)).shoes == order.shoes
}

test "in any layout, only the factories of moved shoes are revised" (seed: u64, layout: u64) {
  world = World.to_plan(seed)
  (before, after) = (world.file("order.csv").lines(), world.revised_order().lines())
  laid_out = layouts.of(world.file("order.csv"), layout)
  var expected = ""
  for at, row in laid_out.rows {
    (names, revised) = (before[at].split(',').list(), after[at].split(',').list())
    var cells = copy row
    for place, column in laid_out.columns {
      if names.get(column) != revised.get(column) { cells[place] = revised[column] }
    }

    expected.add(cells.map(cell => layouts.as_needed(cell)).join(",") + "\n")
  }

  (catalog, _, room) = worlds.inputs_of(world)
  expect revise(laid_out.text, catalog, room) == expected
}
