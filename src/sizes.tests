fn eu_to_us(size: Rank) -> Lookup { Lookup { from_scale: "EU", from_size: size, to_scale: "US" } }

fn sample_tables() -> Conversions {
  Map.of_pairs([
    (eu_to_us(0), [2]),
    (eu_to_us(2), [4, 4]),
    (eu_to_us(3), [6, 5, 6]),
    (Lookup { from_scale: "US", from_size: 2, to_scale: "UK" }, [1]),
  ])
}

test "a size converts by its entry, even a repeated one" {
  expect convert(sample_tables(), eu_to_us(0)) == :exact(2)
  expect convert(sample_tables(), eu_to_us(2)) == :exact(4)
}

test "a size between two entries, or past the last, isn't guessed" {
  expect convert(sample_tables(), eu_to_us(each(1, 4))) == :no_entry
}

test "entries that disagree are a conflict" {
  expect convert(sample_tables(), eu_to_us(3)) == :conflict([5, 6])
}

test "tables are neither reversed nor chained" {
  backward = Lookup { from_scale: "US", from_size: 2, to_scale: "EU" }
  through_us = Lookup { from_scale: "EU", from_size: 0, to_scale: "UK" }
  expect convert(sample_tables(), backward) == :no_entry
  expect convert(sample_tables(), through_us) == :no_entry
}

test "a size needs no table in its own scale" {
  expect convert(Map(), Lookup { from_scale: "US", from_size: 7, to_scale: "US" }) == :exact(7)
}
