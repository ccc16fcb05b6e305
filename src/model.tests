// A slow, plain model of the checker and the planner, on small random catalogs. It's written from
// README.md and NOTES.md, and calls none of the program's code, so that it doesn't share the
// program's mistakes.
import random

// In the model, everything is a small number. Style 0 is built in scale 0, and style 1 in scale 1.
// Position 2 is optional, and part 5 doesn't exist. Nor does style, factory, scale or width 2.
const scale_names: List<Text> = ["US", "EU", "UK"]
const labels: List<List<Text>> = [["12K", "13K", "1", "1.5", "2"], ["30", "31", "32", "33"], []]
const dimension_names: List<Text> = ["length", "girth"]
const part_count = 5
const unknown = 2
const stray_size = 99  // This is in no scale.

data Entry { from_scale: Int, from: Int, to: Int }  // It converts to the other scale.
data ListedPart { style: Int, position: Int, first: Int, last: Int, widths: List<Int>, part: Int }
data MadePart { mold: Int?, dies: List<Int>, measures: List<Int?> }
data End { position: Int, dimension: Int }
data Tolerance { style: Int, number: Int, first: End, second: End, min: Int?, max: Int? }
data Variant { style: Int, factory: Int, scale: Int, size: Int, width: Int }

pub type World {
  entries: List<Entry> = [],
  listed: List<ListedPart> = [],
  made: List<MadePart> = [],
  tolerances: List<Tolerance> = [],
  tools: Map<Int, List<Int>> = Map.of_pairs([(0, []), (1, [])]),  // for each factory
  order: List<(Variant, Int)> = [],
  room: Map<Int, Int>? = none,
}

fn usually(edit rng: random.Rng) -> Bool { rng.below(8) > 0 }

fn maybe_tool(edit rng: random.Rng) -> Int? {
  if rng.below(2) == 0 { rng.below(5) } else { none }
}

fn usually_known(edit rng: random.Rng) -> Int {
  if rng.below(20) > 0 { rng.below(2) } else { unknown }
}

// Most of a world is in order, since one fault can hide the checks that come after it.
pub fn World.new(seed: u64) -> World {
  var rng = random.new(seed)
  var world = World {}
  for scale in 0..2 {
    world.add_entries(edit rng, scale)
    for position in 0..3 { world.add_position(edit rng, scale, position) }
  }

  for tool in 0..part_count {
    var part = MadePart { mold: maybe_tool(edit rng), dies: [], measures: [] }
    for _ in 0..2 {
      if maybe_tool(edit rng) is some(die) { part.dies.push_unique(die) }
      part.measures.push(if usually(edit rng) { rng.below(3) } else { none })
    }

    world.made.push(part)
    for _, edit tools in world.tools {
      if usually(edit rng) { tools.push(tool) }
    }
  }

  for _ in 0..rng.below(60) { world.add_order_lines(edit rng) }
  rng.shuffle(edit world.order)
  world
}

// To give a plan some choices, this has fewer misfits, and more factories, which have fewer tools.
// The catalog lists them in any sequence.
pub fn World.to_plan(seed: u64) -> World {
  var world = World(seed)
  var rng = random.new(~seed)
  world.tolerances.retain(_ => not usually(edit rng))

  var factories: List<Int> = [0, 1, 3, 4, 5]
  rng.shuffle(edit factories)
  world.tools =
    Map.of(factories, factory => (factory, [0, 1, 2, 3, 4].filter(_ => rng.below(3) > 0)))
  if usually(edit rng) {
    listed = factories.filter(_ => rng.below(3) > 0)
    world.room = Map.of(listed, factory => (factory, rng.below(80)))
  }

  world
}

fn World.add_entries(edit self, edit rng: random.Rng, from_scale: Int) {
  largest = labels[1 - from_scale].size - 1
  for from in 0..labels[from_scale].size {
    if usually(edit rng) {
      @entries.push(Entry { from_scale, from, to: min(from + rng.below(2), largest) })
    }

    if not usually(edit rng) {
      @entries.push(Entry { from_scale, from, to: min(from, largest) })
    }
  }
}

fn World.add_position(edit self, edit rng: random.Rng, style: Int, position: Int) {
  var first = 0
  while first < labels[style].size {
    last = min(first + rng.below(3), labels[style].size - 1)
    widths: List<Int> = if usually(edit rng) { [0, 1] } else { [rng.below(2)] }
    part = if usually(edit rng) { rng.below(part_count) } else { rng.below(part_count + 1) }
    if usually(edit rng) {
      @listed.push(ListedPart { style, position, first, last, widths, part })
    }

    first = if usually(edit rng) { last + 1 } else { last }
  }

  open_end = rng.below(6)
  @tolerances.push(Tolerance {
    style,
    number: position,
    first: End { position, dimension: rng.below(2) },
    second: End { position: (position + 1) % 3, dimension: rng.below(2) },
    min: if open_end == 0 { none } else { -rng.below(4) },
    max: if open_end == 1 { none } else { rng.below(4) },
  })
}

// Orders one size, or a few neighbors, so that there are ranges to find.
fn World.add_order_lines(edit self, edit rng: random.Rng) {
  var variant = Variant {
    style: usually_known(edit rng),
    factory: usually_known(edit rng),
    scale: usually_known(edit rng),
    size: rng.below(5),
    width: usually_known(edit rng),
  }

  for _ in 0..=rng.below(3) {
    if variant.size >= labels[variant.scale].size {
      if variant.scale == unknown or not usually(edit rng) {
        @order.push((Variant { ..variant, size: stray_size }, rng.below(20)))
      }

      return
    }

    @order.push((variant, rng.below(20)))
    variant.size += 1
  }
}

fn cell(prefix: Str, number: Int?) -> Text {
  if number is some(n) { "{prefix}{n}" } else { "" }
}

fn names(prefix: Str, numbers: [Int]) -> List<Text> { numbers.map(n => "{prefix}{n}") }

fn label(variant: Variant) -> Text {
  if variant.size == stray_size { "99" } else { labels[variant.scale][variant.size] }
}

fn order_cells(v: Variant) -> Text {
  "S{v.style},F{v.factory},{scale_names[v.scale]},{label(v)},W{v.width}"
}

pub fn World.file(self, name: Str) -> Text {
  var lines = List<Text>()
  match name {
    "sizes.csv" => lines = ["scale,sizes", "US,{labels[0].join(";")}", "EU,{labels[1].join(";")}"]
    "styles.csv" => lines = [
      "style,scale,widths,required,optional", "S0,US,W0;W1,X0;X1,X2", "S1,EU,W0;W1,X0;X1,X2",
    ]
    "conversions.csv" => {
      lines.push("from_scale,from_size,to_scale,to_size")
      for entry in @entries {
        (a, b) = (entry.from_scale, 1 - entry.from_scale)
        lines.push(
          "{scale_names[a]},{labels[a][entry.from]},{scale_names[b]},{labels[b][entry.to]}"
        )
      }
    }
    "parts.csv" => {
      lines.push("part,mold,other_tools")
      for n, part in @made {
        lines.push("P{n},{cell("T", part.mold)},{names("T", part.dies).join(";")}")
      }
    }
    "dimensions.csv" => {
      lines.push("part,dimension,mm")
      for n, part in @made {
        for dimension, measure in part.measures {
          if measure is some(mm) { lines.push("P{n},{dimension_names[dimension]},27{mm}.1") }
        }
      }
    }
    "factories.csv" => {
      lines.push("factory,tools")
      for n, tools in @tools {
        lines.push("F{n},")
        for few in tools.chunks(3) { lines.push("F{n},{names("T", few).join(";")}") }
      }
    }
    "parts_lists.csv" => {
      lines.push("style,position,first_size,last_size,widths,part")
      for row in @listed {
        sizes = "{labels[row.style][row.first]},{labels[row.style][row.last]}"
        widths = if row.widths.size == 2 { "*" } else { "W{row.widths[0]}" }
        lines.push("S{row.style},X{row.position},{sizes},{widths},P{row.part}")
      }
    }
    "fits.csv" => {
      lines.push(
        "style,fit,first_position,first_dimension,second_position,second_dimension,min_mm,max_mm"
      )
      for t in @tolerances {
        ends = [t.first, t.second].map(end => "X{end.position},{dimension_names[end.dimension]}")
        lines.push("S{t.style},J{t.number},{ends.join(",")},{cell("", t.min)},{cell("", t.max)}")
      }
    }
    "order.csv" => {
      lines.push("style,factory,scale,size,width,pairs")
      for (variant, pairs) in @order { lines.push("{order_cells(variant)},{pairs}") }
    }
    "room.csv" => {
      lines.push("factory,pairs")
      room = @room else panic("this world has no limit on room")
      for factory, pairs in room { lines.push("F{factory},{pairs}") }
    }
    else => panic("the model has no such file")
  }

  lines.join("\n")
}

// The sizes in the style's scale that the tables give for this one.
fn World.built_sizes(self, variant: Variant) -> List<Int> {
  if variant.scale == variant.style { return [variant.size] }
  var sizes = List<Int>()
  for entry in @entries {
    if entry.from_scale == variant.scale and entry.from == variant.size {
      sizes.push_unique(entry.to)
    }
  }

  sizes.sorted()
}

fn World.parts_at(self, style: Int, position: Int, size: Int, width: Int) -> List<Int> {
  var found = List<Int>()
  for row in @listed {
    if row.style == style
        and row.position == position
        and row.first <= size <= row.last
        and row.widths.has(width) {
      found.push_unique(row.part)
    }
  }

  found.sorted()
}

// Each size and width that the part's mold serves in this position.
fn World.mold_uses(self, style: Int, position: Int, part: Int) -> List<(Int, Int)> {
  mold = @made[part].mold else return []
  var uses = List<(Int, Int)>()
  for size in 0..labels[style].size {
    for width in 0..2 {
      if @parts_at(style, position, size, width)
          .any(p => p < part_count and @made[p].mold == mold) {
        uses.push((size, width))
      }
    }
  }

  uses
}

// In the order in which they're reported.
table Trouble     | title: Str {
  unknown_style   | "unknown style"
  unknown_size    | "unknown size"
  unknown_width   | "unknown width"
  unconverted     | "size not converted"
  missing_part    | "missing part"
  several_parts   | "more than one part"
  shared_mold     | "shared mold mismatch"
  misfit          | "parts don't fit"
  unmeasured      | "fit can't be tested"
  unknown_factory | "unknown factory"
  missing_tooling | "missing tooling"
}

data Finding { kind: Trouble, subject: Text = "", words: Text, notes: List<Text> = [] }

fn size_name(scale: Int, size: Int) -> Text { "{scale_names[scale]} {labels[scale][size]}" }

fn span(first: Variant, last: Variant) -> Text {
  start = "{scale_names[first.scale]} {label(first)}"
  if first == last { start } else { "{start} to {label(last)}" }
}

// Why the shoe has no place in a parts list, if it has none.
fn World.placement_problem(self, variant: Variant) -> Finding? {
  if variant.style == unknown {
    return Finding { kind: :unknown_style, words: "S2 isn't in styles.csv" }
  }

  if variant.size == stray_size {
    return Finding { kind: :unknown_size, words: "{span(variant, variant)} isn't in sizes.csv" }
  }

  if variant.width == unknown {
    return Finding { kind: :unknown_width, words: "S{variant.style} is only made in W0, W1" }
  }

  given = @built_sizes(variant).map(size => size_name(variant.style, size))
  if given.size == 1 { return none }
  what = if given.is_empty() { "no {scale_names[variant.style]} size" } else { given.join(" and ") }
  Finding { kind: :unconverted, words: "conversions.csv gives {what}" }
}

fn World.problems(self, variant: Variant) -> List<Finding> {
  if @placement_problem(variant) is some(problem) { return [problem] }
  size = @built_sizes(variant)[0]

  var found = List<Finding>(), filled = Map<Int, Int>()
  for position in 0..3 {
    subject = "X{position}"
    listed = @parts_at(variant.style, position, size, variant.width)
    words = "the parts list names {if listed.is_empty() { "none" } else { names("P", listed).join(" and ") }}"
    match listed {
      [] => if position != 2 { found.push(Finding { kind: :missing_part, subject, words }) }
      [part] if part == part_count =>
        found.push(Finding { kind: :missing_part, subject, words: "P5 isn't in parts.csv" })
      [part] => filled[position] = part
      else => found.push(Finding { kind: :several_parts, subject, words })
    }
  }

  for t in @tolerances.filter(t => t.style == variant.style) {
    a = filled.get(t.first.position) else continue
    b = filled.get(t.second.position) else continue
    if @fit_problem(t, a, b) is some(problem) { found.push(problem) }
  }

  if variant.factory == unknown {
    return found + [Finding { kind: :unknown_factory, words: "F2 isn't in factories.csv" }]
  }

  for position, part in filled {
    var needs = copy @made[part].dies
    if @made[part].mold is some(mold) and not needs.has(mold) { needs.insert(0, mold) }
    lacking = needs.filter(tool => not @tools[variant.factory].has(tool))
    if lacking.is_empty() { continue }
    words = "F{variant.factory} lacks {names("T", lacking).join(" and ")}, for P{part}"
    found.push(Finding { kind: :missing_tooling, subject: "X{position}", words })
  }

  found
}

fn World.fit_problem(self, t: Tolerance, a: Int, b: Int) -> Finding? {
  subject = "J{t.number}"
  var values = List<Int>(), measured = List<Text>(), lacking = List<Text>(), notes = List<Text>()
  for (end, part) in [(t.first, a), (t.second, b)] {
    dimension = dimension_names[end.dimension]
    if @made[part].measures[end.dimension] is some(mm) {
      values.push(mm)
      measured.push("P{part} {dimension} 27{mm}.1")
    } else {
      lacking.push("P{part} has no {dimension}")
    }

    if @sharing_note(t.style, end.position, part) is some(note) { notes.push_unique(note) }
  }

  [x, y] = values else return Finding { kind: :unmeasured, subject, words: lacking.join(", and ") }
  (least, most) = (t.min else -99, t.max else 99)
  if least <= x - y <= most { return none }
  allowed = if t.min is none {
    "at most {most}"
  } else if t.max is none {
    "at least {least}"
  } else {
    "{least} to {most}"
  }

  words = "{measured.join(" - ")} = {x - y} mm, but must be {allowed}"
  Finding { kind: if notes.is_empty() { :misfit } else { :shared_mold }, subject, words, notes }
}

fn World.sharing_note(self, style: Int, position: Int, part: Int) -> Text? {
  uses = @mold_uses(style, position, part)
  if uses.size < 2 { return none }
  [narrow, wide] = [0, 1].map(width => size_list(style, uses.filter(use => use.1 == width)))
    else panic("there are two widths")
  served = if narrow == wide {
    "{narrow} in W0, W1"
  } else if wide.is_empty() {
    "{narrow} in W0"
  } else if narrow.is_empty() {
    "{wide} in W1"
  } else {
    "{narrow} in W0; {wide} in W1"
  }

  "{cell("T", @made[part].mold)} serves {served}"
}

fn size_list(style: Int, uses: [(Int, Int)]) -> Text {
  sizes = uses.map(use => use.0)
  var spans = List<Text>()
  for size in sizes {
    if not sizes.has(size - 1) {
      spans.push(size_name(style, size))
    } else if not sizes.has(size + 1) {
      spans[spans.size - 1] += " to {labels[style][size]}"
    }
  }

  spans.join(", ")
}

pub fn World.ordered_pairs(self) -> Int { @order.sum(line => line.1) }

pub fn World.affected_pairs(self) -> Int {
  @order.filter(line => not @problems(line.0).is_empty()).sum(line => line.1)
}

fn World.pairs_of(self, variant: Variant) -> Int {
  @order.filter(line => line.0 == variant).sum(line => line.1)
}

// Each shoe that has any pairs, in the order in which it was first ordered.
fn World.shoes(self) -> List<Variant> {
  Set.of(@order.filter(line => line.1 > 0).map(line => line.0)).keys()
}

// The next size up (for a step of 1) or down (for -1) that has any pairs.
fn World.next_ordered(self, variant: Variant, step: Int) -> Variant? {
  var other = Variant { ..variant, size: variant.size + step }
  while 0 <= other.size < labels[variant.scale].size {
    if @pairs_of(other) > 0 { return other }
    other.size += step
  }

  none
}

// Two sizes of a shoe and all those between them, whether or not they were ordered.
fn sizes_between(a: Variant, b: Variant) -> List<Variant> {
  List.filled_by((a.size - b.size).abs() + 1, step => Variant {
    ..a,
    size: min(a.size, b.size) + step,
  })
}

// The problem of this kind and subject in the next ordered size, if each size up to that has one.
fn World.in_next_size(self, variant: Variant, step: Int, like: Finding) -> (Variant, Finding)? {
  other = try @next_ordered(variant, step)
  if sizes_between(variant, other).any(v => @problem_like(v, like) is none) { return none }
  (other, try @problem_like(other, like))
}

fn World.problem_like(self, variant: Variant, like: Finding) -> Finding? {
  @problems(variant).first_where(p => p.kind == like.kind and p.subject == like.subject)
}

// The ordered sizes of each range, found by walking up from each size that starts one.
fn World.runs(self) -> List<List<(Variant, Finding)>> {
  var runs = List<List<(Variant, Finding)>>()
  for first in @shoes()
      .sorted_by(v => ((v.style, v.factory, v.width), scale_names[v.scale], v.size)) {
    for problem in @problems(first).sorted_by(p => (Int(p.kind), p.subject[..])) {
      if @in_next_size(first, -1, problem) is not none { continue }
      var run: List<(Variant, Finding)> = [(first, problem)]
      while @in_next_size(run[run.size - 1].0, 1, problem) is some(next) { run.push(next) }
      runs.push(run)
    }
  }

  runs
}

// One line for each range.
pub fn World.failures(self) -> List<Text> {
  lines = @runs().map(run => {
    (first, problem) = run[0]
    group = "S{first.style} F{first.factory} W{first.width} {scale_names[first.scale]}"
    sizes = "{label(first)}-{label(run[run.size - 1].0)}"
    "{group} {sizes} {problem.kind.name} {problem.subject} {run.sum(each => @pairs_of(each.0))}"
  })

  lines.sorted()
}

// All that `check` prints.
pub fn World.report(self) -> Text {
  var text = "", last_heading = ""
  for run in @runs() {
    (first, problem) = run[0]
    heading = "S{first.style} at F{first.factory}, width W{first.width}\n"
    if heading != last_heading {
      text.add(if text.is_empty() { heading } else { "\n{heading}" })
    }

    last_heading = heading
    pairs = run.sum(each => @pairs_of(each.0)).with_noun("pair")
    subject = if problem.subject.is_empty() { "" } else { " ({problem.subject})" }
    text.add("  {span(first, run[run.size - 1].0)}, {pairs}: {problem.kind.title}{subject}\n")
    var start = 0
    for at, (variant, finding) in run {
      goes_on = run.get(at + 1) is some((next, _))
        and sizes_between(variant, next).all(v => @problems(v).has(finding))
      if goes_on { continue }
      text.add(@detail(run[start..at + 1], at + 1 - start == run.size))
      start = at + 1
    }
  }

  if not text.is_empty() { text.add("\n") }
  text + "Affected: {@affected_pairs().with_commas()} of {@ordered_pairs().with_noun("pair")}\n"
}

fn World.detail(self, alike: [(Variant, Finding)], is_whole_range: Bool) -> Text {
  (first, problem) = alike[0]
  var built = List<Text>()
  for (variant, _) in alike {
    if variant.scale != variant.style and @placement_problem(variant) is none {
      built.push_unique(size_name(variant.style, @built_sizes(variant)[0]))
    }
  }

  sizes = span(first, alike[alike.size - 1].0)
  lead = if not built.is_empty() {
    "{sizes}, built as {built.join(", ")}: "
  } else if is_whole_range {
    ""
  } else {
    "{sizes}: "
  }

  "      {lead}{problem.words}\n" + problem.notes.map(note => "        {note}\n").join("")
}

// The rows that `expand` prints, with no quotes.
pub fn World.expansion(self) -> List<Text> {
  var lines: List<Text> = ["style,factory,scale,size,width,pairs,built_size,position,part,status"]
  for variant in @shoes() {
    shoe = "{order_cells(variant)},{@pairs_of(variant)}"
    if @placement_problem(variant) is not none {
      lines.push("{shoe},,,,unresolved")
      continue
    }

    size = @built_sizes(variant)[0]
    for position in 0..3 {
      listed = @parts_at(variant.style, position, size, variant.width)
      status = match listed {
        [] => if position == 2 { "not_used" } else { "missing_part" }
        [part] => if part == part_count { "missing_part" } else { "ok" }
        else => "several_parts"
      }

      lines.push(
        "{shoe},{size_name(variant.style, size)},X{position},{names("P", listed).join(";")},{status}"
      )
    }
  }

  lines
}

pub fn World.has_room_file(self) -> Bool { @room is not none }

fn World.is_short(self, variant: Variant) -> Bool {
  found = @problems(variant)
  not found.is_empty() and found.all(problem => problem.kind == :missing_tooling)
}

fn World.builds_at(self, variant: Variant, factory: Int) -> Bool {
  @problems(Variant { ..variant, factory }).is_empty()
}

// The factory that each moved shoe goes to.
fn World.destinations(self) -> Map<Variant, Int> {
  short = @shoes().filter(variant => @is_short(variant))
  able = Map.of(short, variant => (variant, @tools.keys().filter(f => @builds_at(variant, f))))
  pairs = Map.of(short, variant => (variant, @pairs_of(variant)))
  var moved = Map<Variant, Int>()
  for variant in short {
    var best = 0
    for factory in able[variant] {
      taken = short.filter(other => moved.get(other) == factory).sum(other => pairs[other])
      if @room is some(room) and taken + pairs[variant] > (room.get(factory) else 0) { continue }
      score = short
        .filter(other => other.style == variant.style and able[other].has(factory))
        .sum(other => pairs[other])
      if score > best {
        best = score
        moved[variant] = factory
      }
    }
  }

  moved
}

fn World.fate(self, variant: Variant, moved: Map<Variant, Int>) -> Text {
  if @problems(variant).is_empty() { return "ready" }
  if not @is_short(variant) { return "blocked" }
  if moved.has(variant) { "moved" } else { "waiting" }
}

// One line for each shoe, with what becomes of it and where it ends up.
pub fn World.fates(self) -> List<Text> {
  moved = @destinations()
  @shoes().map(variant => {
    factory = moved.get(variant) else variant.factory
    "{order_cells(variant)},{@pairs_of(variant)}: {@fate(variant, moved)} at F{factory}"
  })
}

// The world in which a factory has got one more tool.
fn World.with_tool(self, factory: Int, tool: Int) -> World {
  var tools = copy @tools
  tools[factory].push(tool)
  World { ..self, tools }
}

// A shoe lacks a tool if it couldn't be built with all the others.
fn World.lacks(self, variant: Variant, tool: Int) -> Bool {
  var tools = copy @tools
  tools[variant.factory] = [0, 1, 2, 3, 4].filter(other => other != tool)
  not @tools[variant.factory].has(tool) and World { ..self, tools }.is_short(variant)
}

// The factory, the tool, the pairs that need it and the pairs that it frees, for each line. Those
// are found by getting each tool in turn, and checking the waiting shoes again.
pub fn World.purchases(self) -> List<(Text, Text, Int, Int)> {
  moved = @destinations()
  var waiting = @shoes().filter(variant => @fate(variant, moved) == "waiting")
  var wanted = List<(Int, Int, Int)>()
  for factory in @tools.keys() {
    for tool in 0..5 {
      needing = waiting.filter(variant => variant.factory == factory and @lacks(variant, tool))
      if not needing.is_empty() { wanted.push((factory, tool, needing.sum(v => @pairs_of(v)))) }
    }
  }

  var world = copy self, lines = List<(Text, Text, Int, Int)>()
  for (factory, tool, needed_by) in wanted.sorted_by(want => -want.2) {
    world = world.with_tool(factory, tool)
    frees = waiting.filter(v => world.problems(v).is_empty()).sum(v => @pairs_of(v))
    waiting.retain(v => not world.problems(v).is_empty())
    lines.push(("F{factory}", "T{tool}", needed_by, frees))
  }

  lines
}

// The next ordered size, if it makes this move and each size up to it could.
fn World.next_moved(self, variant: Variant, step: Int, moved: Map<Variant, Int>) -> Variant? {
  to = moved[variant]
  other = try @next_ordered(variant, step)
  could_all_move = sizes_between(variant, other).all(v => @is_short(v) and @builds_at(v, to))
  if moved.get(other) == to and could_all_move { other } else { none }
}

// One line for each range of moves, found by walking up from each size that starts one.
pub fn World.move_lines(self) -> List<Text> {
  moved = @destinations()
  var lines = List<Text>()
  for first in @shoes() {
    to = moved.get(first) else continue
    if @next_moved(first, -1, moved) is not none { continue }
    var last = copy first, pairs = @pairs_of(first)
    while @next_moved(last, 1, moved) is some(above) {
      last = above
      pairs += @pairs_of(last)
    }

    shoes = "S{first.style}, width W{first.width}, {span(first, last)}, {pairs.with_noun("pair")}"
    lines.push("Move {shoes}: F{first.factory} to F{to}")
  }

  lines
}

// All that `plan` prints.
pub fn World.plan(self) -> Text {
  moved = @destinations()
  totals = ["ready", "moved", "waiting", "blocked"].map(fate => {
    pairs = @shoes().filter(v => @fate(v, moved) == fate).sum(v => @pairs_of(v))
    "{pairs.with_commas()} {fate}"
  })

  tools = @purchases().map(((factory, tool, needed_by, frees)) => {
    "Get {tool} for {factory}: needed by {needed_by.with_noun("pair")}, frees {frees.with_commas()}"
  })

  last = "Of {@ordered_pairs().with_noun("pair")}: {totals.join(", ")}\n"
  (@move_lines() + tools + [last]).join("\n")
}

// All that `plan --revised` prints.
pub fn World.revised_order(self) -> Text {
  moved = @destinations()
  lines = @order.map(((variant, pairs)) => {
    factory = if pairs == 0 { variant.factory } else { moved.get(variant) else variant.factory }
    "{order_cells(Variant { ..variant, factory })},{pairs}\n"
  })

  "style,factory,scale,size,width,pairs\n" + lines.join("")
}
