// Finds which sizes were ordered, since a range runs on over those that weren't.
import ./catalog { Catalog, Shoe }
import ./orders { Order }
import ./sizes { Rank }

// The shoes that differ only in size.
pub data Series { style: Text, factory: Text, width: Text, scale: Text }

pub fn of(shoe: Shoe) -> Series {
  Series { style: shoe.style, factory: shoe.factory, width: shoe.width, scale: shoe.scale }
}

// Each series of the order has an entry, even if none of its sizes is in its scale.
pub fn ordered_sizes(catalog: Catalog, order: Order) -> Map<Series, Set<Rank>> {
  var ordered = Map<Series, Set<Rank>>()
  for shoe, _ in order.shoes {
    edit ranks = ordered.get_or_insert(of(shoe), Set())
    if catalog.rank_of(shoe.scale, shoe.size) is some(rank) { ranks.add(rank) }
  }

  ordered
}
