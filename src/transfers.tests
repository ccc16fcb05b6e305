import ./example
import ./model { World }
import ./worlds

test "the ranges of moves are those of a plain model" (seed: u64) {
  world = World.to_plan(seed)
  (catalog, order, room) = worlds.inputs_of(world)
  planned = moves.of(catalog, order, room)
  expect of(catalog, order, planned).map(each => each.line()) == world.move_lines()
}

fn moved(size: Str, from: Str, to: Str) -> PlannedShoe {
  shoe = Shoe { style: "Clog", factory: from, scale: "US", size, width: "D" }
  PlannedShoe { shoe, pairs: 600, fate: :moved(to) }
}

// A Clog needs one mold in every size. Factories B and C have it, and A and E don't.
fn lines_of(planned: [PlannedShoe]) -> List<Text> {
  var order = Order()
  for each in planned { order.add(each.shoe, each.pairs) }
  catalog = example.catalog_with([
    ("styles.csv", "Clog,US,D,outsole,"),
    ("parts_lists.csv", "Clog,outsole,8,10.5,*,SOLE-8"),
    ("factories.csv", "A,\nB,MOLD-8\nC,MOLD-8\nE,"),
  ])
  of(catalog, order, planned).map(each => each.line())
}

test "a range is listed where its smallest size is, even if a larger one came first" {
  ready = PlannedShoe { ..moved("9", "A", "B"), fate: :ready }
  expect lines_of([moved("8.5", "A", "B"), moved("10", "A", "B"), moved("8", "A", "B"), ready]) == [
    "Move Clog, width D, US 10, 600 pairs: A to B",
    "Move Clog, width D, US 8 to 8.5, 1,200 pairs: A to B",
  ]
}

test "a range ends where either factory changes" {
  expect lines_of([moved("8", "A", "B"), moved("8.5", "A", "C"), moved("9", "E", "C")]) == [
    "Move Clog, width D, US 8, 600 pairs: A to B",
    "Move Clog, width D, US 8.5, 600 pairs: A to C",
    "Move Clog, width D, US 9, 600 pairs: E to C",
  ]
}

test "a range runs over a size that could make its move, and was only ordered elsewhere" {
  expect lines_of([moved("8", "A", "B"), moved("9", "E", "B"), moved("10", "A", "B")]) == [
    "Move Clog, width D, US 8 to 10, 1,200 pairs: A to B",
    "Move Clog, width D, US 9, 600 pairs: E to B",
  ]
}

test "an ordered size that doesn't make the same move ends a range" {
  fates: List<moves.Fate> = [:ready, :blocked, :waiting(["LAST-9-D"]), :moved("C")]
  between = PlannedShoe { ..moved("9", "A", "B"), fate: fates[each(0..fates.size)] }
  lines = lines_of([moved("8", "A", "B"), between, moved("10", "A", "B")])
  expect lines.filter(line => line.ends_with("A to B")) == [
    "Move Clog, width D, US 8, 600 pairs: A to B",
    "Move Clog, width D, US 10, 600 pairs: A to B",
  ]
}
