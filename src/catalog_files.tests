const sample: Map<Text, Text> = Map.of_pairs([
  ("sizes.csv", "scale,sizes\nUS,13K; 1; 2\nEU,31;32"),
  ("conversions.csv", "from_scale,from_size,to_scale,to_size\nEU,32,US,1"),
  ("parts.csv", "part,mold,other_tools\nS,M,press;trimmer\nL,,"),
  ("dimensions.csv", "part,dimension,mm\nS,length,201.25"),
  ("factories.csv", "factory,tools\nPorto,M;press\nLeon,\nPorto,trimmer"),
  ("styles.csv", "style,scale,widths,required,optional\nboot,US,M;W,sole,last"),
  ("parts_lists.csv", "style,position,first_size,last_size,widths,part\nboot,sole,13K,1,*,S"),
  (
    "fits.csv",
    "style,fit,first_position,first_dimension,second_position,second_dimension,min_mm,max_mm\n"
      + "boot,seat,sole,length,last,bottom,-0.5,",
  ),
])

// Reads the sample with one more line in one of its files.
fn read_with(file: Str, line: Str) -> Catalog {
  read(name => Sheet {
    name,
    text: if name == file { "{sample[name]}\n{line}" } else { sample[name] },
  })
}

fn refusal(file: Str, line: Str) -> Text {
  _ = read_with(file, line) catch BadInput(e) {
    expect e.file == file and e.line == sample[file].lines().size + 1
    return e.message
  }

  "accepted"
}

test "each file fills its part of the catalog" {
  catalog = read_with("parts_lists.csv", "boot,last,2,2,W,unmade")
  expect catalog.scales["US"].labels == ["13K", "1", "2"]
  expect catalog.conversions[Lookup { from_scale: "EU", from_size: 1, to_scale: "US" }] == [1]
  expect catalog.parts["L"] == Part {}
  expect catalog.parts["S"] == Part {
    mold: "M",
    other_tools: ["press", "trimmer"],
    dimensions: Map.of_pairs([("length", 201.25)]),
  }

  expect catalog.factories["Porto"].keys() == ["M", "press", "trimmer"]
  expect catalog.factories["Leon"].is_empty()

  boot = catalog.styles["boot"]
  expect boot.positions["sole"].is_required and not boot.positions["last"].is_required
  expect boot.positions["sole"].rows == [Row { first: 0, last: 1, widths: ["M", "W"], part: "S" }]
  expect boot.positions["last"].rows == [Row { first: 2, last: 2, widths: ["W"], part: "unmade" }]
  expect boot.fits["seat"] == Fit {
    first: Measure { position: "sole", dimension: "length" },
    second: Measure { position: "last", dimension: "bottom" },
    min: -0.5,
    max: none,
  }
}

test "scales and conversions have to agree" {
  expect refusal("sizes.csv", "US,1") == "scale US is already on an earlier line"
  expect refusal("sizes.csv", "UK,1;2;1") == `the list "1;2;1" has 1 twice`
  expect refusal("sizes.csv", "UK,1;;2") == `the list "1;;2" has a blank entry`
  expect refusal("conversions.csv", "UK,1,US,1") == "scale UK isn't in sizes.csv"
  expect refusal("conversions.csv", "EU,31,US,1.0") == "size US 1.0 isn't in sizes.csv"
  expect refusal("conversions.csv", "US,1,US,2") == "US can't be converted to itself"
  expect refusal("conversions.csv", "EU,32,US,2") == "accepted"
}

test "a part is described once, and measured exactly" {
  expect refusal("parts.csv", "S,,") == "part S is already on an earlier line"
  expect refusal("dimensions.csv", "X,length,1") == "part X isn't in parts.csv"
  expect refusal("dimensions.csv", "S,length,1") == "S's length is already on an earlier line"
  expect refusal("dimensions.csv", "L,length,-1") == "mm: must be at least 0"
  expect refusal("dimensions.csv", "L,length,1.0005").starts_with("mm: ")
}

test "a style and its parts list have to agree" {
  expect refusal("styles.csv", "boot,US,M,sole,") == "style boot is already on an earlier line"
  expect refusal("styles.csv", "clog,UK,M,sole,") == "scale UK isn't in sizes.csv"
  expect refusal("styles.csv", "clog,US,M,,sole") == "required: can't be blank"
  expect refusal("styles.csv", "clog,US,M,sole,sole") == "sole is both required and optional"
  expect refusal("parts_lists.csv", "clog,sole,1,2,M,S") == "style clog isn't in styles.csv"
  expect refusal("parts_lists.csv", "boot,heel,1,2,M,S")
    == "boot has no position heel in styles.csv"
  expect refusal("parts_lists.csv", "boot,sole,1,3,M,S") == "size US 3 isn't in sizes.csv"
  expect refusal("parts_lists.csv", "boot,sole,1,13K,M,S") == "1 comes after 13K in US"
  expect refusal("parts_lists.csv", "boot,sole,1,2,M;XW,S") == "boot has no width XW in styles.csv"
}

test "a fit needs its own name, two positions and sensible limits" {
  expect refusal("fits.csv", "boot,seat,sole,a,last,b,0,1")
    == "fit seat is already on an earlier line"
  expect refusal("fits.csv", "boot,x,heel,a,last,b,0,1")
    == "boot has no position heel in styles.csv"
  expect refusal("fits.csv", "boot,x,sole,a,heel,b,0,1")
    == "boot has no position heel in styles.csv"
  expect refusal("fits.csv", "boot,x,sole,a,last,b,,") == "a fit needs min_mm, max_mm or both"
  expect refusal("fits.csv", "boot,x,sole,a,last,b,2,1") == "min_mm is more than max_mm"
  expect refusal("fits.csv", "boot,x,sole,a,last,b,1,1") == "accepted"
}

test "a name from another file has to match in case" {
  expect refusal("conversions.csv", "EU,31,US,13k") == "size US 13k isn't in sizes.csv"
  expect refusal("conversions.csv", "eu,31,US,1") == "scale eu isn't in sizes.csv"
  expect refusal("dimensions.csv", "s,girth,1") == "part s isn't in parts.csv"
  expect refusal("parts_lists.csv", "boot,sole,1,2,m,S") == "boot has no width m in styles.csv"
}

test "a list keeps every name, in order, however long it is" {
  tools = List.filled_by(1000, n => "die {1000 - n}")
  expect read_with("parts.csv", "U,,{tools.join(" ; ")}").parts["U"].other_tools == tools
}

test "a list of molds is refused, and isn't read as one mold that nobody has" {
  expect refusal("parts.csv", "U,M;press,")
    == "mold: can't be a list (use other_tools for the rest)"
}

table Piece | text: Str {
  letter    | "M"
  digit     | "1"
  semicolon | ";"
  comma     | ","
  star      | "*"
  space     | " "
}

type Cell = List<Piece> where it.size <= 4

fn quoted_cell(pieces: Cell) -> Text { "\"{pieces.map(piece => "{piece.text}").join("")}\"" }

test "a factory that copies a part's cells has all the tools for it" (mold: Cell, others: Cell) {
  added: Map<Text, Text> = Map.of_pairs([
    ("parts.csv", "U,{quoted_cell(mold)},{quoted_cell(others)}"),
    ("factories.csv", "Hue,{quoted_cell(mold)}\nHue,{quoted_cell(others)}"),
  ])

  catalog = read(name => Sheet {
    name,
    text: "{sample[name]}\n{added.get(name) else ""}",
  }) catch BadInput(e) {
    // Whatever a part may need, a factory may have.
    expect e.file == "parts.csv"
    return
  }

  expect catalog.parts["U"].missing_tools(catalog.factories["Hue"]) == []
}

test "a no-break space can't hide a second measurement, or name a mold" {
  expect refusal("dimensions.csv", "S,length\u{a0},1") == "S's length is already on an earlier line"
  expect read_with("parts.csv", "U,\u{a0},press;\u{a0}die").parts["U"]
    == Part { other_tools: ["press", "die"] }
}

test "a name that can't be seen is refused as blank" {
  expect refusal("parts.csv", "U,\u{200b},") == "mold: can't be blank"
  expect refusal("parts.csv", "U,,die;\u{200b}") == "the list \"die;\u{200b}\" has a blank entry"
}
