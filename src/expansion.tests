import ./catalog_files
import ./model { World }
import ./order_file
import ./sheets { Sheet }

test "from the files to the CSV, expand agrees with a plain model" (seed: u64) {
  world = World(seed)
  catalog = catalog_files.read(name => Sheet { name, text: world.file(name) })
  order = order_file.read(Sheet { name: "order.csv", text: world.file("order.csv") })

  text = as_csv(catalog, order)
  var reader = csv.reader(text, ','), rows = List<Text>()
  while reader.next() { rows.push(reader.row.join(",")) }
  expect rows == world.expansion()
}
