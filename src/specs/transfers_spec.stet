// What it means for a list of "Move" lines to be a true account of the moves. None of this runs.
// The code in transfers.stet is proved against it.
import ../catalog { Catalog, Shoe }
import ../moves { PlannedShoe }
import ../orders { Order }
import ../series { Series }
import ../transfers { Transfer }
import ./faults_spec { is_buildable }
import ./standings_spec { is_short }

// Each moved shoe is in exactly one line, and no other ordered shoe is in any.
pub spec fn are_lines_of(
  catalog: Catalog,
  order: Order,
  planned: [PlannedShoe],
  listed: [Transfer],
) -> Bool {
  every line in listed { is_true_line(catalog, order, planned, line) } and every each in planned {
    listed.count(line => takes_in(catalog, line, each.shoe))
      == if each.fate is :moved(_) { 1 } else { 0 }
  }
}

// The first and last sizes were ordered, each size that was ordered makes the move, every size
// could make it, ordered or not, and the pairs are those that were ordered in them.
pub spec fn is_true_line(
  catalog: Catalog,
  order: Order,
  planned: [PlannedShoe],
  line: Transfer,
) -> Bool {
  scale = catalog.scales.get(line.route.series.scale) else return false
  first = scale.labels.find(line.first_size) else return false
  last = scale.labels.find(line.last_size) else return false
  first <= last
    and order.shoes.has(shoe_in(line, line.first_size))
    and order.shoes.has(shoe_in(line, line.last_size))
    and every each in planned {
      if takes_in(catalog, line, each.shoe) { each.fate == :moved(line.route.to) }
    }
    and every size in scale.labels[first..last + 1] {
      could_move(catalog, shoe_in(line, size), line.route.to)
    }
    and line.pairs
      == scale.labels[first..last + 1].sum(size => order.shoes.get(shoe_in(line, size)) else 0)
}

// The shoe is short where it is, and can be built at the other factory. Room doesn't count.
pub spec fn could_move(catalog: Catalog, shoe: Shoe, to: Text) -> Bool {
  is_short(catalog, shoe) and is_buildable(catalog, Shoe { ..shoe, factory: to })
}

pub spec fn takes_in(catalog: Catalog, line: Transfer, shoe: Shoe) -> Bool {
  first = catalog.rank_of(shoe.scale, line.first_size) else return false
  last = catalog.rank_of(shoe.scale, line.last_size) else return false
  rank = catalog.rank_of(shoe.scale, shoe.size) else return false
  shoe == shoe_in(line, shoe.size) and first <= rank <= last
}

pub spec fn shoe_in(line: Transfer, size: Text) -> Shoe {
  Series { style, factory, width, scale } = line.route.series
  Shoe { style, factory, scale, size, width }
}
