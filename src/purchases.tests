import ./catalog { Shoe }
import ./example
import ./model { World }
import ./worlds

fn row(each: Purchase) -> (Text, Text, Int, Int) {
  (each.want.factory, each.want.tool, each.needed_by, each.frees)
}

test "the tools are those of a plain model, which gets each one and checks again" (seed: u64) {
  world = World.to_plan(seed)
  (catalog, order, room) = worlds.inputs_of(world)
  expect of(catalog, moves.of(catalog, order, room)).map(row) == world.purchases()
}

fn waiting(factory: Str, pairs: Pairs, lacking: List<Text>) -> PlannedShoe {
  shoe = Shoe { style: "Trail", factory, scale: "US", size: "10", width: "D" }
  PlannedShoe { shoe, pairs, fate: :waiting(lacking) }
}

test "ties go by the catalog's sequence of factories, and then by character code" {
  planned = [waiting("Leon", 5, ["a", "É", "M-9", "M-10"]), waiting("Porto", 5, ["z"])]
  expect of(example.catalog_with([]), planned).map(row) == [
    ("Porto", "z", 5, 5),
    ("Leon", "M-10", 5, 0),
    ("Leon", "M-9", 5, 0),
    ("Leon", "a", 5, 0),
    ("Leon", "É", 5, 5),
  ]
}

test "a tool frees nothing at another factory" {
  planned = [waiting("Leon", 9, ["a"]), waiting("Porto", 4, ["a", "b"]), waiting("Porto", 1, ["b"])]
  expect of(example.catalog_with([]), planned).map(row)
    == [("Leon", "a", 9, 9), ("Porto", "b", 5, 1), ("Porto", "a", 4, 4)]
}
