import ./example
import ./model { World }
import ./worlds

test "the ranges of moves are those of a plain model" (seed: u64) {
  world = World.to_plan(seed)
  (catalog, order, room) = worlds.inputs_of(world)
  expect of(catalog, moves.of(catalog, order, room)).map(each => each.line()) == world.move_lines()
}

fn moved(size: Str, from: Str, to: Str) -> PlannedShoe {
  shoe = Shoe { style: "Trail", factory: from, scale: "US", size, width: "D" }
  PlannedShoe { shoe, pairs: 600, fate: :moved(to) }
}

fn lines_of(planned: [PlannedShoe]) -> List<Text> {
  of(example.catalog_with([]), planned).map(each => each.line())
}

test "a range is listed where its smallest size is, even if a larger one came first" {
  expect lines_of([moved("8.5", "A", "B"), moved("10", "A", "B"), moved("8", "A", "B")]) == [
    "Move Trail, width D, US 10, 600 pairs: A to B",
    "Move Trail, width D, US 8 to 8.5, 1,200 pairs: A to B",
  ]
}

test "a range ends where either factory changes" {
  expect lines_of([moved("8", "A", "B"), moved("8.5", "A", "C"), moved("9", "B", "C")]) == [
    "Move Trail, width D, US 8, 600 pairs: A to B",
    "Move Trail, width D, US 8.5, 600 pairs: A to C",
    "Move Trail, width D, US 9, 600 pairs: B to C",
  ]
}
