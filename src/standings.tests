import ./example

fn trail(factory: Str, size: Str, width: Str) -> Shoe {
  Shoe { style: "Trail", factory, scale: "US", size, width }
}

test "a shoe with no fault is ready" {
  expect of(example.catalog_with([]), trail("Leon", "8", "D")) == :ready
}

test "a short shoe comes with all its tools, and not just the missing ones" {
  expect of(example.catalog_with([]), trail("Leon", "10", "D"))
    == :short(["LAST-10-D", "MOLD-10", "DIE-L"])
}

test "a tool that two parts need is named once" {
  catalog = example.catalog_with([
    ("parts.csv", "PLATE,MOLD-8,DIE-S;PRESS"),
    ("parts_lists.csv", "Trail,shank,8,8,D,PLATE"),
  ])
  expect of(catalog, trail("Leon", "8", "D")) == :short(["LAST-8-D", "MOLD-8", "DIE-S", "PRESS"])
}

test "any other fault blocks a shoe, whether or not it lacks tools too" {
  catalog = example.catalog_with([])
  expect of(catalog, trail("Leon", "9.5", "D")) == :blocked  // a misfit
  expect of(catalog, trail("Leon", "10", "2E")) == :blocked  // no insole, last or mold
  expect of(catalog, trail("Leon", "15", "D")) == :blocked
  expect of(catalog, trail("Lisbon", "8", "D")) == :blocked
}
