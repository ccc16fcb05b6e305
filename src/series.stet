// Finds which sizes were ordered, since a range of moves may only run on over those that weren't.
import ./catalog { Catalog, Shoe }
import ./orders { Order }
import ./sizes { Rank }

// The shoes that differ only in size.
pub data Series { style: Text, factory: Text, width: Text, scale: Text }

pub fn of(shoe: Shoe) -> Series {
  Series { style: shoe.style, factory: shoe.factory, width: shoe.width, scale: shoe.scale }
}

// Of the sizes in the series' scale, `ranks` has just those that were ordered.
pub spec fn are_ordered_sizes(
  catalog: Catalog,
  order: Order,
  series: Series,
  ranks: Set<Rank>,
) -> Bool {
  every shoe: Shoe {
    if of(shoe) == series and catalog.rank_of(shoe.scale, shoe.size) is some(rank) {
      ranks.has(rank) == order.shoes.has(shoe)
    }
  }
}

// Each series of the order has an entry, even if none of its sizes is in its scale.
pub fn ordered_sizes(catalog: Catalog, order: Order) -> Map<Series, Set<Rank>> {
  claim every series, ranks in result { are_ordered_sizes(catalog, order, series, ranks) }

  var ordered = Map<Series, Set<Rank>>()
  for shoe, _ in order.shoes {
    invariant every other: Shoe {
      if catalog.rank_of(other.scale, other.size) is some(rank) {
        (ordered.get(of(other)) is some(found) and found.has(rank))
          == (order.shoes.has(other) and not _rest.has(other))
      }
    }

    edit ranks = ordered.get_or_insert(of(shoe), Set())
    if catalog.rank_of(shoe.scale, shoe.size) is some(rank) { ranks.add(rank) }
  }

  ordered
}
