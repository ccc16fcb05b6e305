import ./model { World }
import ./order_file
import ./sheets { Sheet }
import ./worlds

test "from the files to the text, the planner agrees with a plain model" (seed: u64) {
  world = World.to_plan(seed)
  (catalog, order, room) = worlds.inputs_of(world)
  made = of(catalog, order, room)
  expect made.as_text() == world.plan()
  expect made.as_revised_order() == world.revised_order()
}

test "checking the revised order finds just the waiting and blocked pairs" (seed: u64) {
  (catalog, order, room) = worlds.inputs_of(World.to_plan(seed))
  made = of(catalog, order, room)
  verdict =
    order_file.read(Sheet { name: "revised.csv", text: made.as_revised_order() }).check(catalog)
  expect verdict.ordered_pairs == order.total
  expect verdict.affected_pairs == made.totals.waiting + made.totals.blocked
  expect verdict.failed.map(each => (each.shoe, each.pairs))
    == made.shoes
      .filter(each => each.fate is :waiting(_) | :blocked)
      .map(each => (each.shoe, each.pairs))
}

table Piece        | text: Str {
  letter           | "é"
  formula          | "="
  apostrophe       | "'"
  comma            | ","
  quote            | "\"\""
  space            | " "
  no_break_space   | "\u{a0}"
  byte_order_mark  | "\u{feff}"
  zero_width_space | "\u{200b}"
}

type Cell = List<Piece> where it.size <= 4

test "any name that an order can have is read back from the revised order" (pieces: Cell) {
  name = "\"{pieces.map(piece => "{piece.text}").join("")}\""
  text = "pairs,style,factory,scale,size,width\n7,{name},{name},{name},{name},{name}"
  order = order_file.read(Sheet { name: "order.csv", text }) catch sheets.BadInput(_) { return }
  revised = of(Catalog {}, order, none).as_revised_order()
  expect order_file.read(Sheet { name: "revised.csv", text: revised }).shoes == order.shoes
}
