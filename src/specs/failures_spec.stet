// What it means for a list of failures to be a true account of an order. None of this runs. The
// code in failures.stet is proved against it.
import ../catalog { Catalog, Shoe }
import ../complaints { Complaint }
import ../failures { Failure }
import ../orders { Order }
import ./complaints_spec { is_justified }

pub spec fn is_true_account(catalog: Catalog, order: Order, listed: [Failure]) -> Bool {
  are_true_and_apart(catalog, order, listed) and every complaint: Complaint {
    is_reported(catalog, order, listed, complaint) == is_due(catalog, order, complaint)
  }
}

pub spec fn are_true_and_apart(catalog: Catalog, order: Order, listed: [Failure]) -> Bool {
  every failure in listed { is_true_range(catalog, order, failure) } and every i, a in listed {
    every j, b in listed { i == j or not overlap(catalog, order, a, b) }
  }
}

pub spec fn is_reported(
  catalog: Catalog,
  order: Order,
  listed: [Failure],
  complaint: Complaint,
) -> Bool {
  any failure in listed { makes(catalog, order, failure, complaint) }
}

// Whether some range takes the shoe in, for any reason, and whether or not it was ordered.
pub spec fn is_named(catalog: Catalog, listed: [Failure], shoe: Shoe) -> Bool {
  any failure in listed {
    sizes_of(catalog, failure).has(shoe.size) and complaint_in(failure, shoe.size).shoe == shoe
  }
}

// The shoe was ordered, and has such a fault.
pub spec fn is_due(catalog: Catalog, order: Order, complaint: Complaint) -> Bool {
  order.shoes.has(complaint.shoe) and is_justified(catalog, complaint)
}

// The first and last sizes were ordered, every size has the fault, ordered or not, and the pairs
// are those that were ordered in them.
pub spec fn is_true_range(catalog: Catalog, order: Order, failure: Failure) -> Bool {
  sizes = sizes_of(catalog, failure)
  sizes.size > 0
    and is_ordered(order, failure, failure.first_size)
    and is_ordered(order, failure, failure.last_size)
    and every size in sizes { is_justified(catalog, complaint_in(failure, size)) }
    and failure.pairs == sizes.sum(size => order.shoes.get(complaint_in(failure, size).shoe) else 0)
    and not could_grow(catalog, order, failure)
}

// Another ordered size has the fault, and so does every size between it and the range.
pub spec fn could_grow(catalog: Catalog, order: Order, failure: Failure) -> Bool {
  scale = catalog.scales.get(failure.scale) else return false
  first = scale.labels.find(failure.first_size) else return false
  last = scale.labels.find(failure.last_size) else return false
  any rank, size in scale.labels {
    not (first <= rank <= last)
      and is_due(catalog, order, complaint_in(failure, size))
      and every between, other in scale.labels {
        if rank < between < first or last < between < rank {
          is_justified(catalog, complaint_in(failure, other))
        }
      }
  }
}

spec fn is_ordered(order: Order, failure: Failure, size: Text) -> Bool {
  order.shoes.has(complaint_in(failure, size).shoe)
}

spec fn overlap(catalog: Catalog, order: Order, a: Failure, b: Failure) -> Bool {
  any complaint: Complaint {
    makes(catalog, order, a, complaint) and makes(catalog, order, b, complaint)
  }
}

// Whether the complaint is of an ordered shoe, and the range accounts for it.
pub spec fn makes(catalog: Catalog, order: Order, failure: Failure, complaint: Complaint) -> Bool {
  order.shoes.has(complaint.shoe)
    and sizes_of(catalog, failure).has(complaint.shoe.size)
    and complaint_in(failure, complaint.shoe.size) == complaint
}

// The sizes that the range runs over, ordered or not.
pub spec fn sizes_of(catalog: Catalog, failure: Failure) -> [Text] {
  if failure.first_size == failure.last_size { return [failure.first_size] }
  scale = catalog.scales.get(failure.scale) else return []
  first = scale.labels.find(failure.first_size) else return []
  last = scale.labels.find(failure.last_size) else return []
  if first <= last { scale.labels[first..last + 1] } else { [] }
}

// What the failure says of one of its sizes.
pub spec fn complaint_in(failure: Failure, size: Text) -> Complaint {
  Failure { style, factory, scale, width, kind, subject, .. } = failure
  Complaint { shoe: Shoe { style, factory, scale, size, width }, kind, subject }
}
