import ./model { World }
import ./worlds

test "from the files to the CSV, expand agrees with a plain model" (seed: u64) {
  world = World(seed)
  (catalog, order, _) = worlds.inputs_of(world)
  text = as_csv(catalog, order)
  var reader = csv.reader(text, ','), rows = List<Text>()
  while reader.next() { rows.push(reader.row.join(",")) }
  expect rows == world.expansion()
}
