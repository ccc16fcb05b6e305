// A slow, plain model of the checker, on small random catalogs. It's written from README.md, and
// calls none of the program's code, so that it doesn't share the program's mistakes.
import random

// In the model, everything is a small number. Position 2 is optional, and part 5 doesn't exist.
const us_sizes: List<Text> = ["12K", "13K", "1", "1.5", "2"]
const eu_sizes: List<Text> = ["30", "31", "32", "33"]
const part_count = 5

data ListedPart { position: Int, first: Int, last: Int, widths: List<Int>, part: Int }
data MadePart { mold: Int?, die: Int?, length: Int? }
data Tolerance { first: Int, second: Int, min: Int, max: Int }
data Variant { factory: Int, is_eu: Bool, size: Int, width: Int }

pub type World {
  eu_to_us: List<(Int, Int)>,
  listed: List<ListedPart>,
  made: List<MadePart>,
  tolerances: List<Tolerance>,
  tools: List<List<Int>>,  // for each factory
  order: List<(Variant, Int)>,
}

fn usually(edit rng: random.Rng) -> Bool { rng.below(8) > 0 }

fn maybe_tool(edit rng: random.Rng) -> Int? {
  if rng.below(2) == 0 { rng.below(5) } else { none }
}

// Most of a world is in order, since one fault can hide the checks that come after it.
pub fn World.new(seed: u64) -> World {
  var rng = random.new(seed)
  var world = World {
    eu_to_us: [],
    listed: [],
    made: [],
    tolerances: [],
    tools: [[], []],
    order: [],
  }

  for size in 0..eu_sizes.size {
    if usually(edit rng) { world.eu_to_us.push((size, size + rng.below(2))) }
    if not usually(edit rng) { world.eu_to_us.push((size, size)) }
  }

  for position in 0..3 {
    var first = 0
    while first < us_sizes.size {
      last = min(first + rng.below(3), us_sizes.size - 1)
      widths: List<Int> = if usually(edit rng) { [0, 1] } else { [rng.below(2)] }
      part = if usually(edit rng) { rng.below(part_count) } else { rng.below(part_count + 1) }
      if usually(edit rng) {
        world.listed.push(ListedPart { position, first, last, widths, part })
      }

      first = if usually(edit rng) { last + 1 } else { last }
    }

    world.tolerances.push(Tolerance {
      first: position,
      second: (position + 1) % 3,
      min: -rng.below(4),
      max: rng.below(4),
    })
  }

  for tool in 0..part_count {
    length: Int? = if usually(edit rng) { rng.below(3) } else { none }
    world.made.push(MadePart { mold: maybe_tool(edit rng), die: maybe_tool(edit rng), length })
    for edit tools in world.tools {
      if usually(edit rng) { tools.push(tool) }
    }
  }

  for _ in 0..rng.below(60) {
    is_eu = rng.below(2) == 0
    size = rng.below(if is_eu { eu_sizes.size } else { us_sizes.size })
    variant = Variant { factory: rng.below(2), is_eu, size, width: rng.below(2) }
    world.order.push((variant, rng.below(20)))
  }

  world
}

fn tool_name(tool: Int?) -> Text {
  if tool is some(n) { "T{n}" } else { "" }
}

fn scale_name(variant: Variant) -> Text {
  if variant.is_eu { "EU" } else { "US" }
}

fn label(variant: Variant) -> Text {
  if variant.is_eu { eu_sizes[variant.size] } else { us_sizes[variant.size] }
}

pub fn World.file(self, name: Str) -> Text {
  var lines = List<Text>()
  match name {
    "sizes.csv" => lines = ["scale,sizes", "US,{us_sizes.join(";")}", "EU,{eu_sizes.join(";")}"]
    "styles.csv" => lines = ["style,scale,widths,required,optional", "S,US,W0;W1,X0;X1,X2"]
    "conversions.csv" => {
      lines.push("from_scale,from_size,to_scale,to_size")
      for (eu, us) in @eu_to_us { lines.push("EU,{eu_sizes[eu]},US,{us_sizes[us]}") }
    }
    "parts.csv" => {
      lines.push("part,mold,other_tools")
      for n, part in @made {
        lines.push("P{n},{tool_name(part.mold)},{tool_name(part.die)}")
      }
    }
    "dimensions.csv" => {
      lines.push("part,dimension,mm")
      for n, part in @made {
        if part.length is some(mm) { lines.push("P{n},length,27{mm}.1") }
      }
    }
    "factories.csv" => {
      lines.push("factory,tools")
      for n, tools in @tools { lines.push("F{n},{tools.map(tool => "T{tool}").join(";")}") }
    }
    "parts_lists.csv" => {
      lines.push("style,position,first_size,last_size,widths,part")
      for row in @listed {
        widths = if row.widths.size == 2 { "*" } else { "W{row.widths[0]}" }
        lines.push(
          "S,X{row.position},{us_sizes[row.first]},{us_sizes[row.last]},{widths},P{row.part}"
        )
      }
    }
    "fits.csv" => {
      lines.push(
        "style,fit,first_position,first_dimension,second_position,second_dimension,min_mm,max_mm"
      )
      for n, t in @tolerances {
        lines.push("S,J{n},X{t.first},length,X{t.second},length,{t.min},{t.max}")
      }
    }
    "order.csv" => {
      lines.push("style,factory,scale,size,width,pairs")
      for (v, pairs) in @order {
        lines.push("S,F{v.factory},{scale_name(v)},{label(v)},W{v.width},{pairs}")
      }
    }
    else => panic("the model has no such file")
  }

  lines.join("\n")
}

fn World.parts_at(self, position: Int, size: Int, width: Int) -> List<Int> {
  var found = List<Int>()
  for row in @listed {
    if row.position == position and row.first <= size <= row.last and row.widths.has(width) {
      found.push_unique(row.part)
    }
  }

  found
}

fn World.has_shared_mold(self, position: Int, part: Int) -> Bool {
  mold = @made[part].mold else return false
  var uses = 0
  for size in 0..us_sizes.size {
    for width in 0..2 {
      if @parts_at(position, size, width).any(p => p < part_count and @made[p].mold == mold) {
        uses += 1
      }
    }
  }

  uses > 1
}

fn World.problems(self, variant: Variant) -> List<Text> {
  var sizes = List<Int>()
  if not variant.is_eu { sizes.push(variant.size) }
  for (eu, us) in @eu_to_us {
    if variant.is_eu and eu == variant.size { sizes.push_unique(us) }
  }

  [size] = sizes else return ["unconverted "]

  var found = List<Text>(), filled = Map<Int, Int>()
  for position in 0..3 {
    match @parts_at(position, size, variant.width) {
      [] => if position != 2 { found.push("missing_part X{position}") }
      [part] if part == part_count => found.push("missing_part X{position}")
      [part] => filled[position] = part
      else => found.push("several_parts X{position}")
    }
  }

  for position, part in filled {
    for need in [@made[part].mold, @made[part].die] {
      if need is some(tool) and not @tools[variant.factory].has(tool) {
        found.push_unique("missing_tooling X{position}")
      }
    }
  }

  for n, t in @tolerances {
    a = filled.get(t.first) else continue
    b = filled.get(t.second) else continue
    if @made[a].length is some(x) and @made[b].length is some(y) {
      is_shared = @has_shared_mold(t.first, a) or @has_shared_mold(t.second, b)
      if not t.min <= x - y <= t.max {
        found.push("{if is_shared { "shared_mold" } else { "misfit" }} J{n}")
      }
    } else {
      found.push("unmeasured J{n}")
    }
  }

  found
}

pub fn World.ordered_pairs(self) -> Int { @order.sum(line => line.1) }

pub fn World.affected_pairs(self) -> Int {
  @order.filter(line => not @problems(line.0).is_empty()).sum(line => line.1)
}

fn World.pairs_with(self, variant: Variant, problem: Str) -> Int {
  pairs = @order.filter(line => line.0 == variant).sum(line => line.1)
  if pairs > 0 and @problems(variant).has(problem) { pairs } else { 0 }
}

// One line for each range, found by walking up from each size that starts one.
pub fn World.failures(self) -> List<Text> {
  var lines = List<Text>()
  for (first, _) in @order {
    for problem in @problems(first) {
      var pairs = @pairs_with(first, problem), last = first
      if pairs == 0 or @pairs_with(Variant { ..first, size: first.size - 1 }, problem) > 0 {
        continue
      }

      while @pairs_with(Variant { ..last, size: last.size + 1 }, problem) > 0 {
        last.size += 1
        pairs += @pairs_with(last, problem)
      }

      lines.push_unique(
        "F{first.factory} W{first.width} {scale_name(first)} {label(first)}-{label(last)} {problem} {pairs}"
      )
    }
  }

  lines.sorted()
}
