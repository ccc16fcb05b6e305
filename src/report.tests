import ./catalog_files
import ./expansion
import ./model { World }
import ./order_file
import ./plan
import ./problems { Kind }
import ./sheets { BadInput, Sheet }

fn report_on(world: World, order_text: Str) -> Report {
  catalog = catalog_files.read(name => Sheet { name, text: world.file(name) })
  of(catalog, order_file.read(Sheet { name: "order.csv", text: order_text }))
}

test "from the files to the report, the checker agrees with a plain model" (seed: u64) {
  world = World(seed)
  found = report_on(world, world.file("order.csv"))
  lines = found.failures.map(f => {
    group = "{f.style} {f.factory} {f.width} {f.scale}"
    "{group} {f.first_size}-{f.last_size} {f.kind.name} {f.subject else ""} {f.pairs}"
  })

  expect lines.sorted() == world.failures()
  expect found.ordered_pairs == world.ordered_pairs()
  expect found.affected_pairs == world.affected_pairs()
  expect found.as_text() == world.report()
}

test "the report doesn't depend on the order of the order's lines" (seed: u64) {
  world = World(seed)
  text = world.file("order.csv")
  lines = text.lines()
  reversed = "{lines[0]}\n{lines[1..].reversed().join("\n")}"
  expect report_on(world, reversed).as_text() == report_on(world, text).as_text()
}

test "the model's worlds have shoes that pass, and every kind of fault" {
  var kinds = Set<Text>(), passed = 0
  for seed in 0..30 {
    world = World(u64(seed))
    found = report_on(world, world.file("order.csv"))
    kinds.extend(found.failures.map(f => "{f.kind.name}"))
    passed += found.ordered_pairs - found.affected_pairs
  }

  expect passed > 1000
  expect kinds.keys().sorted() == Kind.all.map(kind => "{kind.name}").sorted()
}

const file_names: List<Text> = [
  "sizes", "conversions", "parts", "dimensions", "factories", "styles", "parts_lists", "fits",
  "order",
]

// Overwrites one byte of the chosen file, with one that's likely to leave it readable.
fn damaged(world: World, name: Str, file: u8, position: u16, byte: u8) -> Sheet {
  var bytes = world.file(name).into_bytes()
  replacements = "0125,;*\n -"
  if name == "{file_names[Int(file) % file_names.size]}.csv" {
    bytes[Int(position) % bytes.size] = replacements[Int(byte) % replacements.size]
  }

  Sheet { name, text: bytes.utf8_lossy() }
}

test "a damaged file is refused or checked, and never crashes the checker" (
  seed: u64,
  file: u8,
  position: u16,
  byte: u8,
) {
  world = World(seed)
  catalog = catalog_files.read(
    name => damaged(world, name, file, position, byte)
  ) catch BadInput(_) {
    return
  }

  sheet = damaged(world, "order.csv", file, position, byte)
  order = order_file.read(sheet) catch BadInput(_) { return }

  found = of(catalog, order)
  expect found.failures.is_empty() == (found.affected_pairs == 0)
  expect found.affected_pairs <= found.failures.sum(f => f.pairs)
  expect found.as_text().ends_with("of {order.total.with_noun("pair")}\n")
  expect expansion.as_csv(catalog, order).lines().size > order.shoes.size

  made = plan.of(catalog, order, none)
  expect made.totals.ready == found.ordered_pairs - found.affected_pairs
  expect made.as_text().lines().size == made.transfers.size + made.purchases.size + 1
  expect made.as_revised_order(sheet).lines().size
    == sheet.text.lines().count(line => not line.is_blank())
}
