fn insole() -> Position {
  Position {
    is_required: true,
    rows: [
      Row { first: 0, last: 2, widths: ["D", "2E"], part: "small" },
      Row { first: 4, last: 6, widths: ["D"], part: "medium" },
      Row { first: 5, last: 5, widths: ["D"], part: "medium" },
      Row { first: 6, last: 8, widths: ["D"], part: "large" },
    ],
  }
}

test "one part serves each size and width of its row, including both ends" {
  expect insole().resolve(Fitting { size: each(0..=2), width: each("D", "2E") }) == :one("small")
}

test "a size or a width that no row covers has no part" {
  expect insole().resolve(Fitting { size: each(3, 9), width: "D" }) == :absent
  expect insole().resolve(Fitting { size: 4, width: "2E" }) == :absent
}

test "rows that overlap conflict only if their parts differ" {
  expect insole().resolve(Fitting { size: 5, width: "D" }) == :one("medium")
  expect insole().resolve(Fitting { size: 6, width: "D" }) == :several(["large", "medium"])
}
