// Puts a fault into words.
import ./catalog { Catalog, Shoe, Style }
import ./faults { Fault, Joint }
import ./fits { Measure }
import ./molds { SharedMold }
import ./parts { Millimeters }
import ./sizes { Scale }

// The fault has to be one that was found for this shoe in this catalog.
pub fn of_fault(catalog: Catalog, shoe: Shoe, fault: Fault) -> Text {
  match fault {
    :unknown_style => "{shoe.style} isn't in styles.csv"
    :unknown_factory => "{shoe.factory} isn't in factories.csv"
    :unknown_size => "{shoe.scale} {shoe.size} isn't in sizes.csv"
    :unknown_width => "{shoe.style} is only made in {catalog.styles[shoe.style].widths.join(", ")}"
    :no_conversion => "conversions.csv gives no {scale_of(catalog, shoe).name} size"
    :conflicting_conversions(candidates) => {
      names = candidates.map(size => scale_of(catalog, shoe).name_of(size))
      "conversions.csv gives {names.join(" and ")}"
    }
    :no_part(_) => "the parts list names none"
    :unknown_part(_, part) => "{part} isn't in parts.csv"
    :several_parts(_, names) => "the parts list names {names.join(" and ")}"
    :unmeasured(joint) => unmeasured(catalog, catalog.styles[shoe.style], joint)
    :gap_too_small(joint, gap) | :gap_too_large(joint, gap) =>
      out_of_limits(catalog, catalog.styles[shoe.style], joint, gap)
    :missing_tools(_, part, tools) => {
      lack = "{shoe.factory} lacks {tools.join(" and ")}"
      if tools == [part] { lack } else { "{lack}, for {part}" }
    }
  }
}

// Says what each of these molds serves in the shoe's style, without saying the same thing twice.
pub fn of_molds(catalog: Catalog, shoe: Shoe, shared: [SharedMold]) -> List<Text> {
  claim result.is_empty() == shared.is_empty()

  if shared.is_empty() { return [] }
  style = catalog.styles[shoe.style]
  scale = catalog.scales[style.scale]
  var notes = List<Text>()
  for mold in shared {
    blocks = mold.blocks(scale, style.widths).map(block => {
      spans = block.sizes.map(range => scale.span(range.first, range.last))
      "{spans.join(", ")} in {block.widths.join(", ")}"
    })

    notes.push_unique("{mold.name} serves {blocks.join("; ")}")
  }

  notes
}

fn scale_of(catalog: Catalog, shoe: Shoe) -> read Scale {
  catalog.scales[catalog.styles[shoe.style].scale]
}

// One of the two parts of a joint, and what the fit measures on it.
data Side { part: Str, measure: read Measure }

fn sides_of(style: Style, joint: Joint) -> List<Side> {
  fit = style.fits[joint.fit]
  [
    Side { part: joint.first_part, measure: fit.first },
    Side { part: joint.second_part, measure: fit.second },
  ]
}

fn unmeasured(catalog: Catalog, style: Style, joint: Joint) -> Text {
  lacking = sides_of(style, joint)
    .filter(side => not catalog.parts[side.part].dimensions.has(side.measure.dimension))
    .map(side => "{side.part} has no {side.measure.dimension}")
  lacking.join(", and ")
}

fn out_of_limits(catalog: Catalog, style: Style, joint: Joint, gap: Millimeters) -> Text {
  measured = sides_of(style, joint).map(side => {
    length = catalog.parts[side.part].dimensions[side.measure.dimension]
    "{side.part} {side.measure.dimension} {number(length)}"
  })

  fit = style.fits[joint.fit]
  allowed = match (fit.min, fit.max) {
    (some(least), some(most)) => "{number(least)} to {number(most)}"
    (some(least), none) => "at least {number(least)}"
    (none, some(most)) => "at most {number(most)}"
    (none, none) => panic("a fit with no limits can't fail")
  }

  "{measured.join(" - ")} = {number(gap)} mm, but must be {allowed}"
}

fn number(length: Millimeters) -> Text { length.text().without_trailing_zeros() }
