// Why a true account names just the shoes that can't be built. None of this runs.
part of report

pub proof fn names_the_failed(
  catalog: Catalog,
  order: Order,
  failed: [FailedShoe],
  listed: [Failure],
) {
  require order.fails_as(catalog, failed), is_true_account(catalog, order, listed)
  claim every shoe: Shoe {
    not (is_buildable(catalog, shoe) and is_named(catalog, listed, shoe))
  }

  claim every shoe, _ in order.shoes {
    is_buildable(catalog, shoe) or is_named(catalog, listed, shoe)
  }

  prove every complaint: Complaint {
    not (is_buildable(catalog, complaint.shoe) and is_justified(catalog, complaint))
  } by {
    complaints.buildable_has_no_complaint(catalog, complaint)
  }

  prove every each in failed { is_named(catalog, listed, each.shoe) } by {
    prove is_reported(catalog, order, listed, complaint_of(catalog, each.shoe, each.faults[0]))
  }
}
