import ./example
import ./model { World }
import ./worlds

fn summary(planned: PlannedShoe) -> Text {
  Shoe { style, factory, scale, size, width } = planned.shoe
  fate = match planned.fate {
    :ready => "ready at {factory}"
    :moved(to) => "moved at {to}"
    :waiting(_) => "waiting at {factory}"
    :blocked => "blocked at {factory}"
  }

  "{style},{factory},{scale},{size},{width},{planned.pairs}: {fate}"
}

test "each shoe has the fate that a plain model gives it" (seed: u64) {
  world = World.to_plan(seed)
  (catalog, order, room) = worlds.inputs_of(world)
  expect of(catalog, order, room).map(summary) == world.fates()
}

test "the model's worlds have many shoes of each fate" {
  var lines = List<Text>()
  for seed in 0..20 { lines.append(World.to_plan(u64(seed)).fates()) }
  for fate in ["ready", "moved", "waiting", "blocked"] {
    expect lines.count(line => line.contains(fate)) > 40
  }
}

// Plans sizes of the example's Trail in width D at Leon, which can't build 10 or 10.5.
fn fates_of(catalog: Catalog, sizes: [(Str, Pairs)], room: Room?) -> List<Fate> {
  var order = Order()
  for (size, pairs) in sizes {
    order.add(Shoe { style: "Trail", factory: "Leon", scale: "US", size, width: "D" }, pairs)
  }

  of(catalog, order, room).map(each => each.fate)
}

test "a shoe that's too large for the room waits whole, and a later one may still move" {
  expect fates_of(example.catalog_with([]), [("10.5", 6), ("10", 5)], Map.of_pairs([("Porto", 5)]))
    == [:waiting(["LAST-10.5-D", "MOLD-10"]), :moved("Porto")]
}

test "a factory is preferred for the pairs that it has tools for, even those it has no room for" {
  catalog = example.catalog_with([
    ("factories.csv", "Hue,MOLD-10;DIE-L;LAST-10-D\nPune,MOLD-10;DIE-L;LAST-10-D;LAST-10.5-D"),
  ])
  expect fates_of(catalog, [("10", 5), ("10.5", 900)], Map.of_pairs([("Hue", 5), ("Pune", 5)]))
    == [:moved("Pune"), :waiting(["LAST-10.5-D", "MOLD-10"])]
}

test "the largest order that can be counted can all be moved" {
  most = Int.max_value()
  catalog = example.catalog_with([])
  sizes: List<(Str, Pairs)> = [("10", most - 1), ("10.5", 1)]
  expect fates_of(catalog, sizes, none) == [:moved("Porto"), :moved("Porto")]
  expect fates_of(catalog, sizes, Map.of_pairs([("Porto", most)]))
    == [:moved("Porto"), :moved("Porto")]
}
