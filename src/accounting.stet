// What it means for a list of failures to be a true account of an order. None of this runs. The
// code in failures.stet is proved against it.
import ./buildable { is_buildable }
import ./catalog { Catalog, Shoe }
import ./failures { Failure }
import ./orders { FailedShoe, Order }
import ./problems { Complaint, is_justified }

pub spec fn is_true_account(catalog: Catalog, order: Order, listed: [Failure]) -> Bool {
  are_true_and_apart(catalog, order, listed) and every complaint: Complaint {
    is_reported(catalog, listed, complaint) == is_due(catalog, order, complaint)
  }
}

pub spec fn are_true_and_apart(catalog: Catalog, order: Order, listed: [Failure]) -> Bool {
  every failure in listed { is_true_range(catalog, order, failure) } and every i, a in listed {
    every j, b in listed { i == j or not overlap(catalog, a, b) }
  }
}

pub spec fn is_reported(catalog: Catalog, listed: [Failure], complaint: Complaint) -> Bool {
  any failure in listed { makes(catalog, failure, complaint) }
}

// Whether some range takes in this shoe, for any reason.
pub spec fn is_named(catalog: Catalog, listed: [Failure], shoe: Shoe) -> Bool {
  any failure in listed {
    sizes_of(catalog, failure).has(shoe.size) and complaint_in(failure, shoe.size).shoe == shoe
  }
}

// The shoe was ordered, and has that problem.
pub spec fn is_due(catalog: Catalog, order: Order, complaint: Complaint) -> Bool {
  order.shoes.has(complaint.shoe) and is_justified(catalog, complaint)
}

// Each size was ordered and has the problem, and the pairs are those that were ordered in them.
pub spec fn is_true_range(catalog: Catalog, order: Order, failure: Failure) -> Bool {
  sizes = sizes_of(catalog, failure)
  sizes.size > 0
    and every size in sizes { is_due(catalog, order, complaint_in(failure, size)) }
    and failure.pairs == sizes.sum(size => order.shoes.get(complaint_in(failure, size).shoe) else 0)
    and not could_grow(catalog, order, failure)
}

// The size just below the range, or the one just above it, belongs in it too.
pub spec fn could_grow(catalog: Catalog, order: Order, failure: Failure) -> Bool {
  scale = catalog.scales.get(failure.scale) else return false
  any rank, size in scale.labels {
    (scale.labels.get(rank + 1) == failure.first_size
        or scale.labels.get(rank - 1) == failure.last_size)
      and is_due(catalog, order, complaint_in(failure, size))
  }
}

spec fn overlap(catalog: Catalog, a: Failure, b: Failure) -> Bool {
  any complaint: Complaint {
    makes(catalog, a, complaint) and makes(catalog, b, complaint)
  }
}

pub spec fn makes(catalog: Catalog, failure: Failure, complaint: Complaint) -> Bool {
  sizes_of(catalog, failure).has(complaint.shoe.size)
    and complaint_in(failure, complaint.shoe.size) == complaint
}

// The sizes that a reader takes the range to mean.
pub spec fn sizes_of(catalog: Catalog, failure: Failure) -> [Text] {
  if failure.first_size == failure.last_size { return [failure.first_size] }
  scale = catalog.scales.get(failure.scale) else return []
  first = scale.labels.find(failure.first_size) else return []
  last = scale.labels.find(failure.last_size) else return []
  if first <= last { scale.labels[first..last + 1] } else { [] }
}

// What the failure says of one of its sizes.
pub spec fn complaint_in(failure: Failure, size: Text) -> Complaint {
  Failure { style, factory, scale, width, kind, subject, .. } = failure
  Complaint { shoe: Shoe { style, factory, scale, size, width }, kind, subject }
}

pub proof fn join(catalog: Catalog, order: Order, a: [Failure], b: [Failure]) {
  require are_true_and_apart(catalog, order, a), are_true_and_apart(catalog, order, b)
  require every complaint: Complaint {
    not (is_reported(catalog, a, complaint) and is_reported(catalog, b, complaint))
  }

  claim are_true_and_apart(catalog, order, a + b)
  claim every complaint: Complaint {
    is_reported(catalog, a + b, complaint)
      == (is_reported(catalog, a, complaint) or is_reported(catalog, b, complaint))
  }
}

pub proof fn names_the_failed(
  catalog: Catalog,
  order: Order,
  failed: [FailedShoe],
  listed: [Failure],
) {
  require order.fails_as(catalog, failed), is_true_account(catalog, order, listed)
  claim every shoe: Shoe {
    is_named(catalog, listed, shoe) == (order.shoes.has(shoe) and not is_buildable(catalog, shoe))
  }

  prove every complaint: Complaint {
    not (is_buildable(catalog, complaint.shoe) and is_justified(catalog, complaint))
  } by {
    problems.buildable_has_no_complaint(catalog, complaint)
  }

  prove every each in failed { is_named(catalog, listed, each.shoe) } by {
    prove is_reported(catalog, listed, problems.complaint_of(catalog, each.shoe, each.faults[0]))
  }
}
