// Puts a fault into words.
import ./catalog { Catalog, Shoe, Style }
import ./faults { Concern, Fault, Joint }
import ./fits { Measure }
import ./molds { Sharing, has_shared_mold }
import ./parts { Millimeters }
import ./sizes { Scale }
import ./specs/faults_spec { are_faults_of, concern_of, has_fault }

// Problems that start at the same size are reported in this order.
pub table Kind    | title: Str {
  unknown_style   | "unknown style"
  unknown_size    | "unknown size"
  unknown_width   | "unknown width"
  unconverted     | "size not converted"
  missing_part    | "missing part"
  several_parts   | "more than one part"
  shared_mold     | "shared mold mismatch"
  misfit          | "parts don't fit"
  unmeasured      | "fit can't be tested"
  unknown_factory | "unknown factory"
  missing_tooling | "missing tooling"
}

// Neighboring sizes with the same kind and subject are one failure, even if their details differ.
pub data Problem {
  kind: Kind,
  subject: Text? = none,  // the position or the fit
  detail: Text,
  notes: List<Text> = [],  // background to the detail, such as what a shared mold serves
}

// That one shoe has one kind of problem, in one position or fit.
pub data Complaint { shoe: Shoe, kind: Kind, subject: Text? }

pub spec fn is_justified(catalog: Catalog, complaint: Complaint) -> Bool {
  any fault: Fault {
    has_fault(catalog, complaint.shoe, fault)
      and complaint_of(catalog, complaint.shoe, fault) == complaint
  }
}

pub spec fn complaint_of(catalog: Catalog, shoe: Shoe, fault: Fault) -> Complaint {
  Complaint { shoe, kind: kind_of(catalog, shoe, fault), subject: subject_of(fault) }
}

spec fn kind_of(catalog: Catalog, shoe: Shoe, fault: Fault) -> Kind {
  match fault {
    :unknown_style => :unknown_style
    :unknown_factory => :unknown_factory
    :unknown_size => :unknown_size
    :unknown_width => :unknown_width
    :no_conversion | :conflicting_conversions(_) => :unconverted
    :no_part(_) | :unknown_part(_, _) => :missing_part
    :several_parts(_, _) => :several_parts
    :unmeasured(_) => :unmeasured
    :gap_too_small(joint, _) | :gap_too_large(joint, _) => {
      is_shared =
        catalog.styles.get(shoe.style) is some(style) and meets_shared_mold(catalog, style, joint)
      if is_shared { :shared_mold } else { :misfit }
    }
    :missing_tools(_, _, _) => :missing_tooling
  }
}

spec fn subject_of(fault: Fault) -> Text? {
  match concern_of(fault) {
    :placement | :factory => none
    :part(name) | :fit(name) | :tools(name) => name
  }
}

// Whether either part of the joint comes from a mold that's shared in its position.
spec fn meets_shared_mold(catalog: Catalog, style: Style, joint: Joint) -> Bool {
  fit = style.fits.get(joint.fit) else return false
  has_shared_mold(catalog, style.positions[fit.first.position], joint.first_part)
    or has_shared_mold(catalog, style.positions[fit.second.position], joint.second_part)
}

// Whether the shoe has that problem, or would have if it were ordered.
pub fn Complaint.holds(self, catalog: Catalog) -> Bool {
  claim result == is_justified(catalog, self)

  fault = @fault(catalog) else return false
  kind: Kind = match fault {
    // Describing a gap is slow, and a range may run over many sizes.
    :gap_too_small(joint, _) | :gap_too_large(joint, _) => {
      style = catalog.styles[@shoe.style]
      fit = style.fits[joint.fit]
      is_shared = molds.is_shared(catalog, style.positions[fit.first.position], joint.first_part)
        or molds.is_shared(catalog, style.positions[fit.second.position], joint.second_part)
      if is_shared { :shared_mold } else { :misfit }
    }
    else => describe(catalog, @shoe, fault).kind
  }

  kind == @kind
}

// The words for what's wrong with the shoe in the complaint's position or fit, if anything is.
pub fn Complaint.detail(self, catalog: Catalog) -> Text? {
  describe(catalog, @shoe, try @fault(catalog)).detail
}

// The one fault of the shoe that could justify the complaint.
fn Complaint.fault(self, catalog: Catalog) -> Fault? {
  concern: Concern = match (@kind, @subject) {
    (:unknown_style | :unknown_size | :unknown_width | :unconverted, none) => :placement
    (:unknown_factory, none) => :factory
    (:missing_part | :several_parts, some(position)) => :part(position)
    (:shared_mold | :misfit | :unmeasured, some(fit)) => :fit(fit)
    (:missing_tooling, some(position)) => :tools(position)
    else => return none
  }

  faults.about(catalog, @shoe, concern)
}

// The fault has to be one that was found for this shoe in this catalog.
pub fn describe(catalog: Catalog, shoe: Shoe, fault: Fault) -> Problem {
  claim result.kind == kind_of(catalog, shoe, fault) and result.subject == subject_of(fault)

  match fault {
    :unknown_style => Problem { kind: :unknown_style, detail: "{shoe.style} isn't in styles.csv" }
    :unknown_factory => Problem {
      kind: :unknown_factory,
      detail: "{shoe.factory} isn't in factories.csv",
    }
    :unknown_size => Problem {
      kind: :unknown_size,
      detail: "{shoe.scale} {shoe.size} isn't in sizes.csv",
    }
    :unknown_width => {
      widths = catalog.styles[shoe.style].widths.join(", ")
      Problem { kind: :unknown_width, detail: "{shoe.style} is only made in {widths}" }
    }
    :no_conversion => {
      scale = scale_of(catalog, shoe)
      Problem { kind: :unconverted, detail: "conversions.csv gives no {scale.name} size" }
    }
    :conflicting_conversions(candidates) => {
      names = candidates.map(size => scale_of(catalog, shoe).name_of(size)).join(" and ")
      Problem { kind: :unconverted, detail: "conversions.csv gives {names}" }
    }
    :no_part(position) => Problem {
      kind: :missing_part,
      subject: position,
      detail: "the parts list names none",
    }
    :unknown_part(position, part) => Problem {
      kind: :missing_part,
      subject: position,
      detail: "{part} isn't in parts.csv",
    }
    :several_parts(position, names) => {
      detail = "the parts list names {names.join(" and ")}"
      Problem { kind: :several_parts, subject: position, detail }
    }
    :unmeasured(joint) => unmeasured(catalog, catalog.styles[shoe.style], joint)
    :gap_too_small(joint, gap) | :gap_too_large(joint, gap) =>
      misfit(catalog, catalog.styles[shoe.style], joint, gap)
    :missing_tools(position, part, tools) => {
      detail = "{shoe.factory} lacks {tools.join(" and ")}"
      Problem {
        kind: :missing_tooling,
        subject: position,
        detail: if tools == [part] { detail } else { "{detail}, for {part}" },
      }
    }
  }
}

fn scale_of(catalog: Catalog, shoe: Shoe) -> read Scale {
  catalog.scales[catalog.styles[shoe.style].scale]
}

// One of the two parts of a joint, and what the fit measures on it.
data Side { part: Text, measure: Measure }

fn sides_of(style: Style, joint: Joint) -> List<Side> {
  fit = style.fits[joint.fit]
  [
    Side { part: joint.first_part, measure: fit.first },
    Side { part: joint.second_part, measure: fit.second },
  ]
}

fn unmeasured(catalog: Catalog, style: Style, joint: Joint) -> Problem {
  lacking = sides_of(style, joint)
    .filter(side => not catalog.parts[side.part].dimensions.has(side.measure.dimension))
    .map(side => "{side.part} has no {side.measure.dimension}")
  Problem { kind: :unmeasured, subject: joint.fit, detail: lacking.join(", and ") }
}

fn misfit(catalog: Catalog, style: Style, joint: Joint, gap: Millimeters) -> Problem {
  measured = sides_of(style, joint).map(side => {
    length = catalog.parts[side.part].dimensions[side.measure.dimension]
    "{side.part} {side.measure.dimension} {number(length)}"
  })

  fit = style.fits[joint.fit]
  allowed = match (fit.min, fit.max) {
    (some(least), some(most)) => "{number(least)} to {number(most)}"
    (some(least), none) => "at least {number(least)}"
    (none, some(most)) => "at most {number(most)}"
    (none, none) => panic("a fit with no limits can't fail")
  }

  detail = "{measured.join(" - ")} = {number(gap)} mm, but must be {allowed}"
  shared = shared_molds(catalog, style, joint)
  Problem {
    kind: if shared.is_empty() { :misfit } else { :shared_mold },
    subject: joint.fit,
    detail,
    notes: shared,
  }
}

fn shared_molds(catalog: Catalog, style: Style, joint: Joint) -> List<Text> {
  claim result.is_empty() == not meets_shared_mold(catalog, style, joint)

  var notes = List<Text>()
  sides = sides_of(style, joint)
  for at, side in sides {
    invariant notes.is_empty() == every done in sides[..at] {
      not has_shared_mold(catalog, style.positions[done.measure.position], done.part)
    }

    position = style.positions[side.measure.position]
    sharing = molds.sharing(catalog, style, position, side.part) else continue
    notes.push_unique(sharing_note(catalog.scales[style.scale], sharing))
  }

  notes
}

fn sharing_note(scale: Scale, sharing: Sharing) -> Text {
  blocks = sharing.blocks.map(block => {
    spans = block.sizes.map(range => scale.span(range.first, range.last))
    "{spans.join(", ")} in {block.widths.join(", ")}"
  })

  "{sharing.mold} serves {blocks.join("; ")}"
}

fn number(length: Millimeters) -> Text { length.text().without_trailing_zeros() }

// A shoe's faults make each complaint that's justified, and make it just once.
pub proof fn faults_make_complaints(catalog: Catalog, shoe: Shoe, found: [Fault]) {
  require are_faults_of(catalog, shoe, found)
  claim found.all_distinct(fault => complaint_of(catalog, shoe, fault))
  claim every complaint: Complaint {
    (complaint.shoe == shoe and is_justified(catalog, complaint))
      == any fault in found { complaint_of(catalog, shoe, fault) == complaint }
  }

  prove every a: Fault {
    every b in found {
      if has_fault(catalog, shoe, a) and concern_of(a) == concern_of(b) {
        complaint_of(catalog, shoe, a) == complaint_of(catalog, shoe, b)
      }
    }
  } by {
    one_kind_for_each_concern(catalog, shoe, a, b)
  }
}

proof fn one_kind_for_each_concern(catalog: Catalog, shoe: Shoe, a: Fault, b: Fault) {
  claim if has_fault(catalog, shoe, a)
      and has_fault(catalog, shoe, b)
      and concern_of(a) == concern_of(b) {
    kind_of(catalog, shoe, a) == kind_of(catalog, shoe, b)
  }
}

pub proof fn buildable_has_no_complaint(catalog: Catalog, complaint: Complaint) {
  claim not (faults_spec.is_buildable(catalog, complaint.shoe) and is_justified(catalog, complaint))

  prove every fault: Fault {
    not (faults_spec.is_buildable(catalog, complaint.shoe)
      and has_fault(catalog, complaint.shoe, fault))
  } by {
    faults.buildable_has_no_fault(catalog, complaint.shoe, fault)
  }
}
