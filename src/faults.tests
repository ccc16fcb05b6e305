import ./fits { Measure }
import ./parts { Length, Part }
import ./positions { Row }
import ./sizes { Scale }

fn position(name: Str, is_required: Bool, rows: [(Rank, Rank, Str)]) -> (Text, Position) {
  listed = rows.map(((first, last, part)) => Row { first, last, widths: ["D"], part })
  (name, Position { is_required, rows: listed })
}

fn eu_to_us(size: Rank) -> Lookup { Lookup { from_scale: "EU", from_size: size, to_scale: "US" } }

fn on_last(position: Str) -> (Text, Fit) {
  name = "{position} on last"
  first = Measure { position, dimension: "length" }
  second = Measure { position: "last", dimension: "length" }
  (name, Fit { first, second, min: 0, max: 8 })
}

fn part(length: Length) -> Part { Part { dimensions: Map.of_pairs([("length", length)]) } }

// Sizes 8 and 9 share a sole, and each has its own last. Size 10 has no parts.
fn sample() -> Catalog {
  boot = Style {
    scale: "US",
    widths: ["D"],
    positions: Map.of_pairs([
      position("sole", true, [(0, 1, "S")]),
      position("last", true, [(0, 0, "L8"), (1, 1, "L9")]),
      position("shank", false, []),
    ]),
    fits: Map.of_pairs([on_last("sole"), on_last("shank")]),
  }

  Catalog {
    scales: Map.of_pairs([
      ("US", Scale { name: "US", labels: ["8", "9", "10"] }),
      ("EU", Scale { name: "EU", labels: ["41", "42", "43"] }),
    ]),
    conversions: Map.of_pairs([(eu_to_us(0), [0]), (eu_to_us(2), [1, 2])]),
    styles: Map.of_pairs([("boot", boot)]),
    parts: Map.of_pairs([("S", part(280)), ("L8", part(272)), ("L9", part(280))]),
    factories: Map.of_pairs([("Porto", Set())]),
  }
}

fn boot(scale: Str, size: Str) -> Shoe {
  Shoe { style: "boot", factory: "Porto", scale, size, width: "D" }
}

test "a shoe with one part in each required position has no faults" {
  expect of_shoe(sample(), boot("US", "8")) == []
  expect of_shoe(sample(), boot("EU", "41")) == []
}

test "every required position without a part is reported" {
  expect of_shoe(sample(), boot("US", "10")) == [:no_part("sole"), :no_part("last")]
}

test "a listed part has to exist" {
  var catalog = sample()
  catalog.parts.swap_remove("L8")
  expect of_shoe(catalog, boot("US", "8")) == [:unknown_part("last", "L8")]
}

test "even an optional position can't have two parts" {
  var catalog = sample()
  catalog.styles["boot"].positions["shank"] =
    position("shank", false, [(0, 1, "S"), (0, 0, "L8")]).1
  expect of_shoe(catalog, boot("US", "8")) == [:several_parts("shank", ["L8", "S"])]
}

test "a shoe that can't be placed in the parts list has just that fault" {
  expect of_shoe(sample(), boot("EU", "42")) == [:no_conversion]
  expect of_shoe(sample(), boot("EU", "43")) == [:conflicting_conversions([1, 2])]
  expect of_shoe(sample(), boot("US", "8.5")) == [:unknown_size]
  expect of_shoe(sample(), boot("UK", "8")) == [:unknown_size]
  expect of_shoe(sample(), Shoe { ..boot("US", "8"), width: "2E" }) == [:unknown_width]
  expect of_shoe(sample(), Shoe { ..boot("US", "8"), style: "clog" }) == [:unknown_style]
}

test "a shared sole can fit one of its sizes and not the other" {
  var catalog = sample()
  catalog.parts["S"] = part(279)
  joint = Joint { fit: "sole on last", first_part: "S", second_part: "L9" }
  expect of_shoe(catalog, boot("US", "8")) == []
  expect of_shoe(catalog, boot("US", "9")) == [:gap_too_small(joint, -1)]
}

test "a fit that can't be measured is a fault" {
  var catalog = sample()
  catalog.parts["L8"].dimensions.clear()
  joint = Joint { fit: "sole on last", first_part: "S", second_part: "L8" }
  expect of_shoe(catalog, boot("US", "8")) == [:unmeasured(joint)]
}

test "an optional part has to fit in the sizes that have it" {
  var catalog = sample()
  catalog.parts["K"] = part(290)
  catalog.styles["boot"].positions["shank"] = position("shank", false, [(1, 1, "K")]).1
  joint = Joint { fit: "shank on last", first_part: "K", second_part: "L9" }
  expect of_shoe(catalog, boot("US", "8")) == []
  expect of_shoe(catalog, boot("US", "9")) == [:gap_too_large(joint, 10)]
}

test "a factory needs a part's mold and each of its other tools" {
  var catalog = sample()
  catalog.parts["S"] = Part { ..part(280), mold: "M", other_tools: ["press", "trimmer", "M"] }
  catalog.factories["Porto"] = Set.of(["press"])
  catalog.factories["Leon"] = Set.of(["M", "press", "trimmer"])
  expect of_shoe(catalog, boot("US", "8")) == [:missing_tools("sole", "S", ["trimmer", "M"])]
  expect of_shoe(catalog, Shoe { ..boot("US", "8"), factory: "Leon" }) == []

  catalog.parts["S"].other_tools.clear()
  expect of_shoe(catalog, boot("US", "8")) == [:missing_tools("sole", "S", ["M"])]
}

test "a factory needs no tools for the sizes that it isn't making" {
  var catalog = sample()
  catalog.parts["L9"].other_tools.push("L9")
  expect of_shoe(catalog, boot("US", "8")) == []
}

test "an unknown factory doesn't hide a shoe's other faults" {
  expect of_shoe(sample(), Shoe { ..boot("US", "10"), factory: "Oporto" })
    == [:no_part("sole"), :no_part("last"), :unknown_factory]
}
