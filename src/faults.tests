import ./parts { Part }
import ./positions { Row }
import ./sizes { Scale }

fn position(name: Str, is_required: Bool, rows: [(Rank, Rank, Str)]) -> (Text, Position) {
  listed = rows.map(((first, last, part)) => Row { first, last, widths: ["D"], part })
  (name, Position { name, is_required, rows: listed })
}

fn eu_to_us(size: Rank) -> Lookup { Lookup { from_scale: "EU", from_size: size, to_scale: "US" } }

// Sizes 8 and 9 share a sole, and each has its own last. Size 10 has no parts.
fn sample() -> Catalog {
  boot = Style {
    scale: "US",
    widths: ["D"],
    positions: Map.of_pairs([
      position("sole", true, [(0, 1, "S")]),
      position("last", true, [(0, 0, "L8"), (1, 1, "L9")]),
      position("shank", false, []),
    ]),
  }

  Catalog {
    scales: Map.of_pairs([
      ("US", Scale { name: "US", labels: ["8", "9", "10"] }),
      ("EU", Scale { name: "EU", labels: ["41", "42", "43"] }),
    ]),
    conversions: Map.of_pairs([(eu_to_us(0), [0]), (eu_to_us(2), [1, 2])]),
    styles: Map.of_pairs([("boot", boot)]),
    parts: Map.of_pairs([("S", Part {}), ("L8", Part {}), ("L9", Part {})]),
  }
}

fn boot(scale: Str, size: Str) -> Shoe {
  Shoe { style: "boot", factory: "Porto", scale, size, width: "D" }
}

test "a shoe with one part in each required position has no faults" {
  expect of_shoe(sample(), boot("US", "8")) == []
  expect of_shoe(sample(), boot("EU", "41")) == []
}

test "every required position without a part is reported" {
  expect of_shoe(sample(), boot("US", "10")) == [:no_part("sole"), :no_part("last")]
}

test "a listed part has to exist" {
  var catalog = sample()
  catalog.parts.swap_remove("L8")
  expect of_shoe(catalog, boot("US", "8")) == [:unknown_part("last", "L8")]
}

test "even an optional position can't have two parts" {
  var catalog = sample()
  catalog.styles["boot"].positions["shank"] =
    position("shank", false, [(0, 1, "S"), (0, 0, "L8")]).1
  expect of_shoe(catalog, boot("US", "8")) == [:several_parts("shank", ["L8", "S"])]
}

test "a shoe that can't be placed in the parts list has just that fault" {
  expect of_shoe(sample(), boot("EU", "42")) == [:no_conversion]
  expect of_shoe(sample(), boot("EU", "43")) == [:conflicting_conversions([1, 2])]
  expect of_shoe(sample(), boot("US", "8.5")) == [:unknown_size]
  expect of_shoe(sample(), boot("UK", "8")) == [:unknown_size]
  expect of_shoe(sample(), Shoe { ..boot("US", "8"), width: "2E" }) == [:unknown_width]
  expect of_shoe(sample(), Shoe { ..boot("US", "8"), style: "clog" }) == [:unknown_style]
}
