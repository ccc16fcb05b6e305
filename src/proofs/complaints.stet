// Why a shoe's faults and its complaints match one for one. None of this runs.
part of complaints

// A shoe's faults make each complaint that's justified, and make it just once.
pub proof fn faults_make_complaints(catalog: Catalog, shoe: Shoe, found: [Fault]) {
  require are_faults_of(catalog, shoe, found)
  claim found.all_distinct(fault => complaint_of(catalog, shoe, fault))
  claim every complaint: Complaint {
    (complaint.shoe == shoe and is_justified(catalog, complaint))
      == any fault in found { complaint_of(catalog, shoe, fault) == complaint }
  }

  prove every a: Fault {
    every b in found {
      if has_fault(catalog, shoe, a) and concern_of(a) == concern_of(b) {
        complaint_of(catalog, shoe, a) == complaint_of(catalog, shoe, b)
      }
    }
  } by {
    one_kind_for_each_concern(catalog, shoe, a, b)
  }
}

proof fn one_kind_for_each_concern(catalog: Catalog, shoe: Shoe, a: Fault, b: Fault) {
  claim if has_fault(catalog, shoe, a)
      and has_fault(catalog, shoe, b)
      and concern_of(a) == concern_of(b) {
    kind_of(catalog, shoe, a) == kind_of(catalog, shoe, b)
  }
}

pub proof fn buildable_has_no_complaint(catalog: Catalog, complaint: Complaint) {
  claim not (is_buildable(catalog, complaint.shoe) and is_justified(catalog, complaint))

  prove every fault: Fault {
    not (is_buildable(catalog, complaint.shoe) and has_fault(catalog, complaint.shoe, fault))
  } by {
    faults.buildable_has_no_fault(catalog, complaint.shoe, fault)
  }
}
