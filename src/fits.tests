import ./parts { Length }

fn sole_on_last(min: Millimeters?, max: Millimeters?) -> Fit {
  Fit {
    first: Measure { position: "sole", dimension: "cavity" },
    second: Measure { position: "last", dimension: "length" },
    min,
    max,
  }
}

fn sole(cavity: Length) -> Part { Part { dimensions: Map.of_pairs([("cavity", cavity)]) } }
fn last(length: Length) -> Part { Part { dimensions: Map.of_pairs([("length", length)]) } }

test "a gap exactly at a limit fits, and a micron past it doesn't" {
  fit = sole_on_last(0.1, 0.3)
  expect fit.try_on(sole(270.2), last(270.1)) == :fits
  expect fit.try_on(sole(270.4), last(270.1)) == :fits
  expect fit.try_on(sole(270.199), last(270.1)) == :too_small(0.099)
  expect fit.try_on(sole(270.401), last(270.1)) == :too_large(0.301)
}

test "a fit may have just one limit, which may be negative" {
  expect sole_on_last(-1, none).try_on(sole(900), last(270)) == :fits
  expect sole_on_last(-1, none).try_on(sole(268), last(270)) == :too_small(-2)
  expect sole_on_last(none, -1).try_on(sole(0), last(270)) == :fits
  expect sole_on_last(none, -1).try_on(sole(270), last(270)) == :too_large(0)
}

test "a missing dimension is never taken for a fit" {
  expect sole_on_last(-500, 500).try_on(Part {}, last(270)) == :unmeasured
  expect sole_on_last(-500, 500).try_on(sole(270), sole(270)) == :unmeasured
}

test "no two lengths are too far apart to compare" (cavity: Length, length: Length) {
  outcome = sole_on_last(0, none).try_on(sole(cavity), last(length))
  expect (outcome is :fits) == (cavity >= length)
}
