// Why a run of moved sizes is a true "Move" line. None of this runs.
part of transfers

// Each ordered shoe is planned once, with its pairs.
spec fn is_plan_of(order: Order, planned: [PlannedShoe]) -> Bool {
  every each in planned { order.shoes.get(each.shoe) == each.pairs }
    and planned.all_distinct(each => each.shoe)
}

spec fn are_moves_possible(catalog: Catalog, planned: [PlannedShoe]) -> Bool {
  every each in planned {
    if each.fate is :moved(to) { could_move(catalog, each.shoe, to) }
  }
}

spec fn goes_by(each: PlannedShoe, route: Route) -> Bool {
  each.fate == :moved(route.to) and series.of(each.shoe) == route.series
}

spec fn route_of(shoe: Shoe, to: Text) -> Route { Route { series: series.of(shoe), to } }

spec fn shoe_at(route: Route, size: Text) -> Shoe {
  Series { style, factory, width, scale } = route.series
  Shoe { style, factory, scale, size, width }
}

spec fn are_in_place(
  catalog: Catalog,
  planned: [PlannedShoe],
  route: Route,
  places: Places,
) -> Bool {
  every rank, place in places {
    0 <= place < planned.size
      and goes_by(planned[place], route)
      and catalog.rank_of(route.series.scale, planned[place].shoe.size) == rank
  }
}

spec fn has_place(catalog: Catalog, places: Places, shoe: Shoe) -> Bool {
  catalog.rank_of(shoe.scale, shoe.size) is some(rank) and places.has(rank)
}

spec fn are_places_of(
  catalog: Catalog,
  planned: [PlannedShoe],
  route: Route,
  places: Places,
) -> Bool {
  are_in_place(catalog, planned, route, places) and every each in planned {
    if goes_by(each, route) { has_place(catalog, places, each.shoe) }
  }
}

// Each size has the pairs that go by the route in it.
spec fn are_pairs_of(
  order: Order,
  planned: [PlannedShoe],
  route: Route,
  scale: Scale,
  pairs: [Int],
) -> Bool {
  pairs.size == scale.labels.size
    and every rank, label in scale.labels {
      pairs[rank] == 0 or order.shoes.get(shoe_at(route, label)) == pairs[rank]
    }
    and every rank, label in scale.labels {
      pairs[rank] == 0
        or any each in planned { goes_by(each, route) and each.shoe == shoe_at(route, label) }
    }
    and every each in planned {
      if series.of(each.shoe) == route.series {
        goes_by(each, route)
          == (scale.labels.find(each.shoe.size) is some(rank) and pairs[rank] > 0)
      }
    }
}

spec fn are_bridges_of(
  catalog: Catalog,
  order: Order,
  route: Route,
  scale: Scale,
  bridges: Set<Rank>,
) -> Bool {
  every rank, label in scale.labels {
    if bridges.has(rank) {
      not order.shoes.has(shoe_at(route, label))
        and could_move(catalog, shoe_at(route, label), route.to)
    }
  }
}

spec fn is_within(scale: Scale, route: Route, range: Range, shoe: Shoe) -> Bool {
  series.of(shoe) == route.series
    and scale.labels.find(shoe.size) is some(rank)
    and range.first <= rank <= range.last
}

proof fn places_are_pairs(
  catalog: Catalog,
  order: Order,
  planned: [PlannedShoe],
  route: Route,
  places: Places,
  pairs: [Int],
) {
  require is_plan_of(order, planned), are_places_of(catalog, planned, route, places)
  require catalog.scales.has(route.series.scale),
    pairs.size == catalog.scales[route.series.scale].labels.size
  require every rank in 0..pairs.size {
    pairs[rank] == if places.has(rank) { planned[places[rank]].pairs } else { 0 }
  }

  claim are_pairs_of(order, planned, route, catalog.scales[route.series.scale], pairs)

  sizes.labels_have_their_ranks(catalog.scales[route.series.scale])
}

proof fn run_is_true_line(
  catalog: Catalog,
  order: Order,
  planned: [PlannedShoe],
  pairs: [Int],
  bridges: Set<Rank>,
  range: Range,
  line: Transfer,
) {
  require is_plan_of(order, planned), catalog.scales.has(line.route.series.scale)

  spec scale = catalog.scales[line.route.series.scale]

  require are_pairs_of(order, planned, line.route, scale, pairs)
  require are_moves_possible(catalog, planned),
    are_bridges_of(catalog, order, line.route, scale, bridges)
  require ranges.is_run(pairs, size => not bridges.has(size), range)
  require line.first_size == scale.labels[range.first], line.last_size == scale.labels[range.last]
  require line.pairs == range.pairs

  claim is_true_line(catalog, order, planned, line)
  claim every each in planned {
    takes_in(catalog, line, each.shoe)
      == (goes_by(each, line.route) and is_within(scale, line.route, range, each.shoe))
  }

  sizes.labels_have_their_ranks(scale)

  prove every rank in range.first..=range.last {
    pairs[rank] == (order.shoes.get(shoe_in(line, scale.labels[rank])) else 0)
  }

  prove scale.labels[range.first..range.last + 1].map(
    size => order.shoes.get(shoe_in(line, size)) else 0
  ) == pairs[range.first..range.last + 1]
}
