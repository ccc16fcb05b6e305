import ./catalog { Style }
import ./parts { Part }
import ./positions { Position, Row }
import ./sizes { Scale }

// Size 8 is complete, and size 9 lacks both of its parts.
fn sample() -> Catalog {
  rows: List<Row> = [Row { first: 0, last: 0, widths: ["D"], part: "P" }]
  names: List<Text> = ["sole", "upper"]
  positions = Map.of(names, name => (name, Position { is_required: true, rows }))
  Catalog {
    scales: Map.of_pairs([("US", Scale { name: "US", labels: ["8", "9"] })]),
    styles: Map.of_pairs([("boot", Style { scale: "US", widths: ["D"], positions })]),
    parts: Map.of_pairs([("P", Part {})]),
    factories: Map.of_pairs([("Porto", Set())]),
  }
}

fn boot(size: Str) -> Shoe {
  Shoe { style: "boot", factory: "Porto", scale: "US", size, width: "D" }
}

test "a pair with several faults counts once, and repeated lines add up" {
  var order = Order()
  order.add(boot("9"), 30)
  order.add(boot("8"), 100)
  order.add(boot("9"), 12)
  failed = FailedShoe { shoe: boot("9"), pairs: 42, faults: [:no_part("sole"), :no_part("upper")] }
  expect order.check(sample())
    == Verdict { ordered_pairs: 142, affected_pairs: 42, failed: [failed] }
}

test "a line of 0 pairs doesn't order its shoe" {
  var order = Order()
  order.add(boot("9"), 0)
  expect order.check(sample()) == Verdict { ordered_pairs: 0, affected_pairs: 0, failed: [] }
}

test "a total that would overflow is refused" {
  var order = Order()
  order.add(boot("9"), Int.max_value())
  expect order.add(boot("8"), 1) fails TooManyPairs {}
  expect order.check(sample()).affected_pairs == Int.max_value()
}
