// What it means for each shoe of an order to have the right fate. None of this runs. The code in
// moves.stet is proved against it.
import ../catalog { Catalog, Shoe }
import ../moves { PlannedShoe }
import ../orders { Order }
import ../room_file { Room }
import ./faults_spec { is_buildable }
import ./standings_spec { is_short, lacks_just }

pub spec fn are_fates_of(
  catalog: Catalog,
  order: Order,
  room: Room?,
  planned: [PlannedShoe],
) -> Bool {
  are_shoes_of(order, planned)
    and every each in planned { is_true_fate(catalog, each) }
    and is_within_room(room, planned)
    and every at, each in planned { is_best_choice(catalog, order, room, planned[..at], each) }
}

// Each ordered shoe is there once, with all its pairs, in the order's sequence.
pub spec fn are_shoes_of(order: Order, planned: [PlannedShoe]) -> Bool {
  planned.size == order.shoes.size and every at, entry in order.shoes.entry_list() {
    planned[at].shoe == entry.key and planned[at].pairs == entry.value
  }
}

pub spec fn is_true_fate(catalog: Catalog, planned: PlannedShoe) -> Bool {
  shoe = planned.shoe
  match planned.fate {
    :ready => is_buildable(catalog, shoe)
    :moved(to) => is_short(catalog, shoe) and is_buildable(catalog, Shoe { ..shoe, factory: to })
    :waiting(lacking) => is_short(catalog, shoe) and lacks_just(catalog, shoe, lacking)
    :blocked => not is_buildable(catalog, shoe) and not is_short(catalog, shoe)
  }
}

pub spec fn pairs_moved_to(planned: [PlannedShoe], factory: Text) -> Int {
  planned.sum(each => if each.fate is :moved(to) and to == factory { each.pairs } else { 0 })
}

pub spec fn is_within_room(room: Room?, planned: [PlannedShoe]) -> Bool {
  room is not some(limits) or every factory: Text {
    pairs_moved_to(planned, factory) <= (limits.get(factory) else 0)
  }
}

// A shoe waits only if no factory could take it after the earlier moves. If it moves, no factory
// that could take it is better.
pub spec fn is_best_choice(
  catalog: Catalog,
  order: Order,
  room: Room?,
  earlier: [PlannedShoe],
  next: PlannedShoe,
) -> Bool {
  every factory, _ in catalog.factories {
    if could_take(catalog, room, earlier, next, factory) {
      match next.fate {
        :ready | :blocked => true
        :moved(to) => is_as_good(catalog, order, next.shoe.style, to, factory)
        :waiting(_) => false
      }
    }
  }
}

pub spec fn could_take(
  catalog: Catalog,
  room: Room?,
  earlier: [PlannedShoe],
  next: PlannedShoe,
  factory: Text,
) -> Bool {
  is_buildable(catalog, Shoe { ..next.shoe, factory })
    and (room is not some(limits)
      or pairs_moved_to(earlier, factory) + next.pairs <= (limits.get(factory) else 0))
}

// Factory `a` could build more of the style's short pairs than `b`, or as many and is listed no
// later.
pub spec fn is_as_good(catalog: Catalog, order: Order, style: Text, a: Text, b: Text) -> Bool {
  lead = pairs_within_reach(catalog, order, style, a) - pairs_within_reach(catalog, order, style, b)
  lead > 0
    or (lead == 0
      and (catalog.factories.position(a) else 0) <= (catalog.factories.position(b) else 0))
}

pub spec fn pairs_within_reach(catalog: Catalog, order: Order, style: Text, factory: Text) -> Int {
  order.shoes.entry_list()
    .sum(entry => if is_within_reach(catalog, entry.key, style, factory) { entry.value } else { 0 })
}

pub spec fn is_within_reach(catalog: Catalog, shoe: Shoe, style: Text, factory: Text) -> Bool {
  shoe.style == style
    and is_short(catalog, shoe)
    and is_buildable(catalog, Shoe { ..shoe, factory })
}
