import ./layouts
import ./model { World }
import ./worlds

fn order_sheet(text: Str) -> Sheet { Sheet { name: "order.csv", text } }

test "from the files to the text, the planner agrees with a plain model" (seed: u64) {
  world = World.to_plan(seed)
  (catalog, order, room) = worlds.inputs_of(world)
  made = of(catalog, order, room)
  expect made.as_text() == world.plan()
  expect made.as_revised_order(order_sheet(world.file("order.csv"))) == world.revised_order()
}

test "checking the revised order finds just the waiting and blocked pairs" (seed: u64) {
  world = World.to_plan(seed)
  (catalog, order, room) = worlds.inputs_of(world)
  made = of(catalog, order, room)
  revised = made.as_revised_order(order_sheet(world.file("order.csv")))
  verdict = order_file.read(order_sheet(revised)).check(catalog)
  expect verdict.ordered_pairs == order.total
  expect verdict.affected_pairs == made.totals.waiting + made.totals.blocked
  expect verdict.failed.map(each => (each.shoe, each.pairs))
    == made.shoes
      .filter(each => each.fate is :waiting(_) | :blocked)
      .map(each => (each.shoe, each.pairs))
}

table Piece        | text: Str {
  letter           | "é"
  formula          | "="
  apostrophe       | "'"
  comma            | ","
  quote            | "\"\""
  space            | " "
  no_break_space   | "\u{a0}"
  byte_order_mark  | "\u{feff}"
  zero_width_space | "\u{200b}"
}

type Cell = List<Piece> where it.size <= 4

test "any name that an order can have is read back from the revised order" (pieces: Cell) {
  name = "\"{pieces.map(piece => "{piece.text}").join("")}\""
  text = "pairs,style,factory,scale,size,width\n7,{name},{name},{name},{name},{name}"
  order = order_file.read(Sheet { name: "order.csv", text }) catch sheets.BadInput(_) { return }
  revised = of(Catalog {}, order, none).as_revised_order(order_sheet(text))
  expect order_file.read(Sheet { name: "revised.csv", text: revised }).shoes == order.shoes
}

test "in any layout, only the factories of moved shoes are revised" (seed: u64, layout: u64) {
  world = World.to_plan(seed)
  (before, after) = (world.file("order.csv").lines(), world.revised_order().lines())
  laid_out = layouts.of(world.file("order.csv"), layout)
  var expected = ""
  for at, row in laid_out.rows {
    (names, revised) = (before[at].split(',').list(), after[at].split(',').list())
    var cells = copy row
    for place, column in laid_out.columns {
      if names.get(column) != revised.get(column) { cells[place] = revised[column] }
    }

    expected.add(cells.map(cell => layouts.as_needed(cell)).join(",") + "\n")
  }

  (catalog, order, room) = worlds.inputs_with(world, "order.csv", laid_out.text)
  expect of(catalog, order, room).as_revised_order(order_sheet(laid_out.text)) == expected
}
