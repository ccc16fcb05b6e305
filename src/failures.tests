import ./example
import ./order_file
import ./sheets { Sheet }

fn failures_of(lines: [Str], additions: [(Str, Str)] = []) -> List<Failure> {
  catalog = example.catalog_with(additions)
  text = "style,factory,scale,size,width,pairs\n{lines.join("\n")}"
  order = order_file.read(Sheet { name: "order.csv", text })
  of(catalog, order.check(catalog).failed, proof_only(order))
}

fn summary(lines: [Str]) -> List<Text> {
  failures_of(lines)
    .map(f => "{f.width} {f.scale} {f.first_size}-{f.last_size} {f.kind.name} {f.pairs}")
}

test "neighboring sizes join in the order of their scale, and not of the order or the alphabet" {
  expect summary(["Clog,Porto,US,10,D,1", "Clog,Porto,US,9,D,20", "Clog,Porto,US,9.5,D,300"])
    == ["D US 9-10 unknown_style 321"]
}

test "a range runs over a size that wasn't ordered if that would have its fault" {
  expect summary(["Clog,Porto,US,10,D,1", "Clog,Porto,US,9,D,20", "Clog,Porto,US,9.5,D,0"])
    == ["D US 9-10 unknown_style 21"]
}

test "a size that wasn't ordered ends a range if it could be built" {
  found = failures_of(
    ["Trail,Hue,US,8,D,1", "Trail,Hue,US,10,D,2"],
    [("factories.csv", "Hue,MOLD-8;MOLD-9;MOLD-10;DIE-S;DIE-L;LAST-8.5-D;LAST-9-D;LAST-9.5-D")],
  )
  expect found.map(f => (f.first_size, f.last_size, f.pairs)) == [("8", "8", 1), ("10", "10", 2)]
  expect found.flat_map(f => f.details.map(d => d.text))
    == ["Hue lacks LAST-8-D", "Hue lacks LAST-10-D"]
}

test "an ordered size with only another fault ends a range" {
  found = failures_of(
    ["Trail,Hue,EU,43,D,1", "Trail,Hue,EU,43.5,D,2", "Trail,Hue,EU,44,D,4"],
    [("factories.csv", "Hue,")],
  )
  expect found.filter(f => f.subject == "outsole").map(f => (f.first_size, f.last_size, f.pairs))
    == [("43", "43", 1), ("44", "44", 4)]
}

test "widths and scales never share a range" {
  expect summary(["Clog,Porto,US,8,D,1", "Clog,Porto,US,8.5,2E,2", "Clog,Porto,EU,42,D,4"])
    == ["2E US 8.5-8.5 unknown_style 2", "D EU 42-42 unknown_style 4", "D US 8-8 unknown_style 1"]
}

test "sizes that are in no scale stand alone, after the others" {
  expect summary(["Clog,Porto,US,7,D,1", "Clog,Porto,US,6,D,2", "Clog,Porto,US,8,D,4"])
    == ["D US 8-8 unknown_style 4", "D US 6-6 unknown_style 2", "D US 7-7 unknown_style 1"]
}

test "a range lists each different detail, with the sizes that it was converted to" {
  found = failures_of(
    ["Trail,Hue,EU,41,D,1", "Trail,Hue,EU,42,D,2", "Trail,Hue,EU,42.5,D,4"],
    [("factories.csv", "Hue,")],
  )
  outsole = found.first_where(f => f.subject == "outsole") else panic("Hue has no molds")
  expect (outsole.first_size, outsole.last_size, outsole.pairs) == ("41", "42.5", 7)
  expect outsole.details == [
    Detail {
      first_size: "41",
      last_size: "42",
      built_sizes: ["US 8", "US 8.5"],
      text: "Hue lacks MOLD-8, for SOLE-8",
    },
    Detail {
      first_size: "42.5",
      last_size: "42.5",
      built_sizes: ["US 9"],
      text: "Hue lacks MOLD-9, for SOLE-9",
    },
  ]
}

test "a range of the most pairs that can be counted has them all" {
  expect summary(["Clog,Porto,US,8,D,{Int.max_value() - 1}", "Clog,Porto,US,8.5,D,1"])
    == ["D US 8-8.5 unknown_style {Int.max_value()}"]
}

test "a stray size never joins the smallest size of its scale" {
  expect summary(["Clog,Porto,US,7.5,D,1", "Clog,Porto,US,8,D,2", "Clog,Porto,US,8.5,D,4"])
    == ["D US 8-8.5 unknown_style 6", "D US 7.5-7.5 unknown_style 1"]
}
