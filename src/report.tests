import ./complaints { Kind }
import ./expansion
import ./model { World }
import ./plan
import ./revision
import ./sheets { BadInput }
import ./worlds

test "from the files to the report, the checker agrees with a plain model" (seed: u64) {
  world = World(seed)
  (catalog, order, _) = worlds.inputs_of(world)
  found = of(catalog, order)
  lines = found.failures.map(f => {
    group = "{f.style} {f.factory} {f.width} {f.scale}"
    "{group} {f.first_size}-{f.last_size} {f.kind.name} {f.subject else ""} {f.pairs}"
  })

  expect lines.sorted() == world.failures()
  expect found.ordered_pairs == world.ordered_pairs()
  expect found.affected_pairs == world.affected_pairs()
  expect found.as_text() == world.report()
}

test "the report doesn't depend on the order of the order's lines" (seed: u64) {
  world = World(seed)
  (catalog, order, _) = worlds.inputs_of(world)
  lines = world.file("order.csv").lines()
  text = "{lines[0]}\n{lines[1..].reversed().join("\n")}"
  (_, reversed, _) = worlds.inputs_with(world, "order.csv", text)
  expect of(catalog, reversed).as_text() == of(catalog, order).as_text()
}

test "the model's worlds have shoes that pass, and every kind of fault" {
  var kinds = Set<Text>(), passed = 0
  for seed in 0..30 {
    (catalog, order, _) = worlds.inputs_of(World(u64(seed)))
    found = of(catalog, order)
    kinds.extend(found.failures.map(f => "{f.kind.name}"))
    passed += found.ordered_pairs - found.affected_pairs
  }

  expect passed > 1000
  expect kinds.keys().sorted() == Kind.all.map(kind => "{kind.name}").sorted()
}

// Overwrites one byte, with one that's likely to leave the file readable.
fn damaged(text: Str, position: u16, byte: u8) -> Text {
  var bytes = copy text.bytes
  replacements = "0125,;*\n -"
  bytes[Int(position) % bytes.size] = replacements[Int(byte) % replacements.size]
  bytes.utf8_lossy()
}

test "a damaged file is refused or checked, and never crashes the checker" (
  seed: u64,
  file: u8,
  position: u16,
  byte: u8,
) {
  world = World(seed)
  names = worlds.file_names(world)
  name = names[Int(file) % names.size]
  text = damaged(world.file(name), position, byte)
  (catalog, order, _) = worlds.inputs_with(world, name, text) catch BadInput(_) { return }

  found = of(catalog, order)
  expect found.failures.is_empty() == (found.affected_pairs == 0)
  expect found.affected_pairs <= found.failures.sum(f => f.pairs)
  expect found.as_text().ends_with("of {order.total.with_noun("pair")}\n")
  expect expansion.as_csv(catalog, order).lines().size > order.shoes.size

  made = plan.of(catalog, order, none)
  expect made.totals.ready == found.ordered_pairs - found.affected_pairs
  expect made.as_text().lines().size == made.transfers.size + made.purchases.size + 1

  order_text = if name == "order.csv" { text } else { world.file("order.csv") }
  expect revision.revise(order_text, catalog, none).lines().size
    == order_text.lines().count(line => not line.is_blank())
}
