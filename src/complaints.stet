// Says what kind of trouble a fault is, and whether a shoe has trouble of a given kind.
part proofs/complaints

import ./catalog { Catalog, Shoe, Style }
import ./faults { Concern, Fault, Joint }
import ./molds { SharedMold }
import ./specs/complaints_spec {
  complaint_of, is_justified, kind_of, meets_shared_mold, subject_of,
}
import ./specs/faults_spec { are_faults_of, concern_of, has_fault, is_buildable }

// Failures that start at the same size are reported in this order.
pub table Kind    | title: Str {
  unknown_style   | "unknown style"
  unknown_size    | "unknown size"
  unknown_width   | "unknown width"
  unconverted     | "size not converted"
  missing_part    | "missing part"
  several_parts   | "more than one part"
  shared_mold     | "shared mold mismatch"
  misfit          | "parts don't fit"
  unmeasured      | "fit can't be tested"
  unknown_factory | "unknown factory"
  missing_tooling | "missing tooling"
}

// A statement that one shoe has a fault of one kind, in one position or fit. It may not be true.
pub data Complaint { shoe: Shoe, kind: Kind, subject: Text? }

// What a fault is reported as.
pub data Diagnosis {
  kind: Kind,
  subject: Text? = none,  // the position or the fit
  shared_molds: List<SharedMold> = [],
}

// The fault has to be one that was found for this shoe in this catalog. Shared molds are slow to
// find, so a caller that only wants the kind can ask for just the first.
pub fn diagnose(
  catalog: Catalog,
  shoe: Shoe,
  fault: Fault,
  finds_all_molds: Bool = true,
) -> Diagnosis {
  claim result.kind == kind_of(catalog, shoe, fault) and result.subject == subject_of(fault)
  claim result.shared_molds.is_empty() == (result.kind is not :shared_mold)

  match fault {
    :unknown_style => Diagnosis { kind: :unknown_style }
    :unknown_factory => Diagnosis { kind: :unknown_factory }
    :unknown_size => Diagnosis { kind: :unknown_size }
    :unknown_width => Diagnosis { kind: :unknown_width }
    :no_conversion | :conflicting_conversions(_) => Diagnosis { kind: :unconverted }
    :no_part(position) | :unknown_part(position, _) => Diagnosis {
      kind: :missing_part,
      subject: position,
    }
    :several_parts(position, _) => Diagnosis { kind: :several_parts, subject: position }
    :unmeasured(joint) => Diagnosis { kind: :unmeasured, subject: joint.fit }
    :gap_too_small(joint, _) | :gap_too_large(joint, _) => {
      shared_molds = molds_at(catalog, catalog.styles[shoe.style], joint, finds_all_molds)
      kind: Kind = if shared_molds.is_empty() { :misfit } else { :shared_mold }
      Diagnosis { kind, subject: joint.fit, shared_molds }
    }
    :missing_tools(position, _, _) => Diagnosis { kind: :missing_tooling, subject: position }
  }
}

// The shared molds that the joint's two parts come from.
fn molds_at(catalog: Catalog, style: Style, joint: Joint, finds_all: Bool) -> List<SharedMold> {
  claim result.is_empty() == not meets_shared_mold(catalog, style, joint)

  fit = style.fits[joint.fit]
  var found = List<SharedMold>()
  if molds.shared(catalog, style.positions[fit.first.position], joint.first_part) is some(mold) {
    found.push(mold)
    if not finds_all { return found }
  }

  if molds.shared(catalog, style.positions[fit.second.position], joint.second_part) is some(mold) {
    found.push(mold)
  }

  found
}

// Whether the shoe has such a fault, or would have if it were ordered.
pub fn Complaint.holds(self, catalog: Catalog) -> Bool {
  claim result == is_justified(catalog, self)

  fault = @fault(catalog) else return false
  diagnose(catalog, @shoe, fault, finds_all_molds: false).kind == @kind
}

// The one fault of the shoe that could justify the complaint.
pub fn Complaint.fault(self, catalog: Catalog) -> Fault? {
  concern: Concern = match (@kind, @subject) {
    (:unknown_style | :unknown_size | :unknown_width | :unconverted, none) => :placement
    (:unknown_factory, none) => :factory
    (:missing_part | :several_parts, some(position)) => :part(position)
    (:shared_mold | :misfit | :unmeasured, some(fit)) => :fit(fit)
    (:missing_tooling, some(position)) => :tools(position)
    else => return none
  }

  faults.about(catalog, @shoe, concern)
}
