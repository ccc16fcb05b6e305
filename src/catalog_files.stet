// Reads the catalog from its CSV files.
//
// A catalog that contradicts itself is refused here. One that only has gaps or overlaps, such as a
// size with no part or with two, is accepted, since finding those is the checker's job.
import csv
import unicode
import ./catalog { Catalog, Style }
import ./fits { Fit, Measure }
import ./parts { Length, Millimeters, Part }
import ./positions { Position, Row }
import ./sheets { BadInput, Mistake, Name, Sheet, repeated, unknown }
import ./sizes { Lookup, Rank, Scale }

// The files are read in this sequence, and each may refer to the ones before it.
table CatalogFile | file_name: Str {
  sizes           | "sizes.csv"
  conversions     | "conversions.csv"
  parts           | "parts.csv"
  dimensions      | "dimensions.csv"
  factories       | "factories.csv"
  styles          | "styles.csv"
  parts_lists     | "parts_lists.csv"
  fits            | "fits.csv"
}

// All the names that `read` passes to `open`.
pub const file_names: List<Text> = CatalogFile.all.map(file => "{file.file_name}")

pub fn read<E>(open: fn(Str) -> Sheet fails E) -> Catalog fails E | BadInput {
  var catalog = Catalog {}
  for file in CatalogFile.all {
    sheet = open(file.file_name)
    match file {
      :sizes => sheet.each_row<ScaleLine>(line => add_scale(edit catalog, line))
      :conversions => sheet.each_row<ConversionLine>(line => add_conversion(edit catalog, line))
      :parts => sheet.each_row<PartLine>(line => add_part(edit catalog, line))
      :dimensions => sheet.each_row<DimensionLine>(line => add_dimension(edit catalog, line))
      :factories => sheet.each_row<FactoryLine>(line => add_tools(edit catalog, line))
      :styles => sheet.each_row<StyleLine>(line => add_style(edit catalog, line))
      :parts_lists => sheet.each_row<PartsListLine>(line => add_row(edit catalog, line))
      :fits => sheet.each_row<FitLine>(line => add_fit(edit catalog, line))
    }
  }

  catalog
}

data ScaleLine is csv.Csv { scale: Name, sizes: Name }

fn add_scale(edit catalog: Catalog, line: ScaleLine) {
  if catalog.scales.has(line.scale) { fail repeated("scale", line.scale) }

  // allow(slow-guard): the labels are tested once for each scale, in a single pass
  catalog.scales[line.scale] = Scale { name: line.scale, labels: names_in(line.sizes) }
}

data ConversionLine is csv.Csv { from_scale: Name, from_size: Name, to_scale: Name, to_size: Name }

fn add_conversion(edit catalog: Catalog, line: ConversionLine) {
  from_size = rank_of(catalog, line.from_scale, line.from_size)
  to_size = rank_of(catalog, line.to_scale, line.to_size)
  if line.from_scale == line.to_scale {
    fail Mistake { message: "{line.from_scale} can't be converted to itself" }
  }

  lookup = Lookup { from_scale: line.from_scale, from_size, to_scale: line.to_scale }
  catalog.conversions.get_or_insert(lookup, []).push(to_size)
}

// Factories give their molds in lists, so none of them could have one with a semicolon in its name.
type Mold = Name where not it.contains(";"), "can't be a list (use other_tools for the rest)"

data PartLine is csv.Csv { part: Name, mold: Mold?, other_tools: Name? }

fn add_part(edit catalog: Catalog, line: PartLine) {
  if catalog.parts.has(line.part) { fail repeated("part", line.part) }
  catalog.parts[line.part] = Part {
    mold: line.mold,
    other_tools: names_in_optional(line.other_tools),
  }
}

data DimensionLine is csv.Csv { part: Name, dimension: Name, mm: Length }

fn add_dimension(edit catalog: Catalog, line: DimensionLine) {
  edit part = catalog.parts.get(line.part) else fail unknown("part", line.part, "parts.csv")
  if part.dimensions.has(line.dimension) { fail repeated("{line.part}'s", line.dimension) }
  part.dimensions[line.dimension] = line.mm
}

data FactoryLine is csv.Csv { factory: Name, tools: Name? }

// A factory's tools may be spread over many lines.
fn add_tools(edit catalog: Catalog, line: FactoryLine) {
  catalog.factories.get_or_insert(line.factory, Set()).extend(names_in_optional(line.tools))
}

data StyleLine is csv.Csv {
  style: Name,
  scale: Name,
  widths: Name,
  required: Name,
  optional: Name?,
}

fn add_style(edit catalog: Catalog, line: StyleLine) {
  if catalog.styles.has(line.style) { fail repeated("style", line.style) }
  if not catalog.scales.has(line.scale) { fail unknown("scale", line.scale, "sizes.csv") }
  var positions = Map.of(names_in(line.required), name => (name, Position { is_required: true }))
  for name in names_in_optional(line.optional) {
    if positions.has(name) {
      fail Mistake { message: "{name} is both required and optional" }
    }

    positions[name] = Position { is_required: false }
  }

  catalog.styles[line.style] = Style { scale: line.scale, widths: names_in(line.widths), positions }
}

data PartsListLine is csv.Csv {
  style: Name,
  position: Name,
  first_size: Name,
  last_size: Name,
  widths: Name,
  part: Name,
}

fn add_row(edit catalog: Catalog, line: PartsListLine) {
  style = style_with(catalog, line.style, [line.position])
  first = rank_of(catalog, style.scale, line.first_size)
  last = rank_of(catalog, style.scale, line.last_size)
  if first > last {
    fail Mistake { message: "{line.first_size} comes after {line.last_size} in {style.scale}" }
  }

  widths = if line.widths == "*" { style.widths } else { names_in(line.widths) }
  if widths.first_where(width => not style.widths.has(width)) is some(stray) {
    fail Mistake { message: "{line.style} has no width {stray} in styles.csv" }
  }

  row = Row { first, last, widths, part: line.part }

  // allow(slow-guard): a style has only a handful of fits to test again
  catalog.styles[line.style].positions[line.position].rows.push(row)
}

data FitLine is csv.Csv {
  style: Name,
  fit: Name,
  first_position: Name,
  first_dimension: Name,
  second_position: Name,
  second_dimension: Name,
  min_mm: Millimeters?,
  max_mm: Millimeters?,
}

fn add_fit(edit catalog: Catalog, line: FitLine) {
  style = style_with(catalog, line.style, [line.first_position, line.second_position])
  if style.fits.has(line.fit) { fail repeated("fit", line.fit) }
  if line.min_mm is none and line.max_mm is none {
    fail Mistake { message: "a fit needs min_mm, max_mm or both" }
  }

  if line.min_mm is some(least) and line.max_mm is some(most) and least > most {
    fail Mistake { message: "min_mm is more than max_mm" }
  }

  // allow(slow-guard): a style has only a handful of fits to test again
  catalog.styles[line.style].fits[line.fit] = Fit {
    first: Measure { position: line.first_position, dimension: line.first_dimension },
    second: Measure { position: line.second_position, dimension: line.second_dimension },
    min: line.min_mm,
    max: line.max_mm,
  }
}

// Finds a style, which has to have these positions.
fn style_with(catalog: Catalog, name: Str, positions: [Text]) -> read Style {
  style = catalog.styles.get(name) else fail unknown("style", name, "styles.csv")
  if positions.first_where(position => not style.positions.has(position)) is some(stray) {
    fail Mistake { message: "{name} has no position {stray} in styles.csv" }
  }

  style
}

fn rank_of(catalog: Catalog, scale_name: Str, label: Str) -> Rank {
  scale = catalog.scales.get(scale_name) else fail unknown("scale", scale_name, "sizes.csv")
  scale.labels.find(label) else fail unknown("size", "{scale_name} {label}", "sizes.csv")
}

// Splits a cell such as "D; 2E" into one or more different names.
fn names_in(cell: Str) -> List<Text> {
  var names = Set<Text>()
  for piece in cell.split(';') {
    name = unicode.trim(piece)
    if name.is_blank() {
      fail Mistake { message: "the list \"{cell}\" has a blank entry" }
    }

    if names.has(name) {
      fail Mistake { message: "the list \"{cell}\" has {name} twice" }
    }

    names.add(name)
  }

  names.keys()
}

fn names_in_optional(cell: Name?) -> List<Text> {
  if cell is some(text) { names_in(text) } else { [] }
}
