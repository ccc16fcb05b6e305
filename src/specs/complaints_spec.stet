// What it means for a complaint to be true of a shoe. None of this runs. The code in
// complaints.stet is proved against it.
import ../catalog { Catalog, Shoe, Style }
import ../complaints { Complaint, Kind }
import ../faults { Fault, Joint }
import ../molds { has_shared_mold }
import ./faults_spec { concern_of, has_fault }

pub spec fn is_justified(catalog: Catalog, complaint: Complaint) -> Bool {
  any fault: Fault {
    has_fault(catalog, complaint.shoe, fault)
      and complaint_of(catalog, complaint.shoe, fault) == complaint
  }
}

pub spec fn complaint_of(catalog: Catalog, shoe: Shoe, fault: Fault) -> Complaint {
  Complaint { shoe, kind: kind_of(catalog, shoe, fault), subject: subject_of(fault) }
}

pub spec fn kind_of(catalog: Catalog, shoe: Shoe, fault: Fault) -> Kind {
  match fault {
    :unknown_style => :unknown_style
    :unknown_factory => :unknown_factory
    :unknown_size => :unknown_size
    :unknown_width => :unknown_width
    :no_conversion | :conflicting_conversions(_) => :unconverted
    :no_part(_) | :unknown_part(_, _) => :missing_part
    :several_parts(_, _) => :several_parts
    :unmeasured(_) => :unmeasured
    :gap_too_small(joint, _) | :gap_too_large(joint, _) => {
      is_shared =
        catalog.styles.get(shoe.style) is some(style) and meets_shared_mold(catalog, style, joint)
      if is_shared { :shared_mold } else { :misfit }
    }
    :missing_tools(_, _, _) => :missing_tooling
  }
}

pub spec fn subject_of(fault: Fault) -> Text? {
  match concern_of(fault) {
    :placement | :factory => none
    :part(name) | :fit(name) | :tools(name) => name
  }
}

// Whether either part of the joint comes from a mold that's shared in its position.
pub spec fn meets_shared_mold(catalog: Catalog, style: Style, joint: Joint) -> Bool {
  fit = style.fits.get(joint.fit) else return false
  has_shared_mold(catalog, style.positions[fit.first.position], joint.first_part)
    or has_shared_mold(catalog, style.positions[fit.second.position], joint.second_part)
}
