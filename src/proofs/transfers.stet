// Why a run of moved sizes is a true "Move" line. None of this runs.
part of transfers

// Each ordered shoe is planned once, with its pairs.
spec fn is_plan_of(order: Order, planned: [PlannedShoe]) -> Bool {
  every each in planned { order.shoes.get(each.shoe) == each.pairs }
    and planned.all_distinct(each => each.shoe)
}

spec fn are_moves_possible(catalog: Catalog, planned: [PlannedShoe]) -> Bool {
  every each in planned {
    if each.fate is :moved(to) { could_move(catalog, each.shoe, to) }
  }
}

spec fn goes_by(each: PlannedShoe, route: Route) -> Bool {
  each.fate == :moved(route.to) and series.of(each.shoe) == route.series
}

spec fn route_of(shoe: Shoe, to: Text) -> Route { Route { series: series.of(shoe), to } }

spec fn shoe_at(route: Route, size: Text) -> Shoe {
  Series { style, factory, width, scale } = route.series
  Shoe { style, factory, scale, size, width }
}

spec fn are_in_place(
  catalog: Catalog,
  planned: [PlannedShoe],
  route: Route,
  places: Places,
) -> Bool {
  every rank, place in places {
    0 <= place < planned.size
      and goes_by(planned[place], route)
      and catalog.rank_of(route.series.scale, planned[place].shoe.size) == rank
  }
}

spec fn has_place(catalog: Catalog, places: Places, shoe: Shoe) -> Bool {
  catalog.rank_of(shoe.scale, shoe.size) is some(rank) and places.has(rank)
}

spec fn are_places_of(
  catalog: Catalog,
  planned: [PlannedShoe],
  route: Route,
  places: Places,
) -> Bool {
  are_in_place(catalog, planned, route, places) and every each in planned {
    if goes_by(each, route) { has_place(catalog, places, each.shoe) }
  }
}

spec fn is_within(scale: Scale, route: Route, range: Range, shoe: Shoe) -> Bool {
  series.of(shoe) == route.series
    and scale.labels.find(shoe.size) is some(rank)
    and range.first <= rank <= range.last
}

spec fn is_spannable(catalog: Catalog, order: Order, route: Route, size: Text) -> Bool {
  not order.shoes.has(shoe_at(route, size)) and could_move(catalog, shoe_at(route, size), route.to)
}

spec fn pairs_at(planned: [PlannedShoe], places: Places, rank: Int) -> Int {
  if places.get(rank) is some(place) and planned.get(place) is some(each) { each.pairs } else { 0 }
}

proof fn run_is_true_line(
  catalog: Catalog,
  order: Order,
  planned: [PlannedShoe],
  places: Places,
  range: Range,
  line: Transfer,
) {
  require is_plan_of(order, planned), catalog.scales.has(line.route.series.scale)

  spec scale = catalog.scales[line.route.series.scale]

  require are_places_of(catalog, planned, line.route, places), are_moves_possible(catalog, planned)
  require ranges.is_run(
    rank => places.has(rank),
    rank => scale.labels.get(rank) is some(label)
      and is_spannable(catalog, order, line.route, label),
    range,
  )
  require line.first_size == scale.labels[range.first], line.last_size == scale.labels[range.last]
  require line.pairs
    == range_list(range.first, range.last + 1).sum(rank => pairs_at(planned, places, rank))

  claim is_true_line(catalog, order, planned, line)
  claim every each in planned {
    takes_in(catalog, line, each.shoe)
      == (goes_by(each, line.route) and is_within(scale, line.route, range, each.shoe))
  }

  sizes.labels_have_their_ranks(scale)
  prove every rank, place in places { planned[place].shoe == shoe_in(line, scale.labels[rank]) }
  prove every each in planned {
    takes_in(catalog, line, each.shoe) == is_within(scale, line.route, range, each.shoe)
  }

  prove every each in planned {
    if is_within(scale, line.route, range, each.shoe) { has_place(catalog, places, each.shoe) }
  }

  prove every each in planned {
    if is_within(scale, line.route, range, each.shoe) { goes_by(each, line.route) }
  }

  prove every rank, _ in places {
    could_move(catalog, shoe_in(line, scale.labels[rank]), line.route.to)
  }

  prove every rank in range.first..=range.last {
    could_move(catalog, shoe_in(line, scale.labels[rank]), line.route.to)
  }

  prove every rank in range.first..=range.last {
    pairs_at(planned, places, rank) == (order.shoes.get(shoe_in(line, scale.labels[rank])) else 0)
  }

  prove scale.labels[range.first..range.last + 1].map(
    size => order.shoes.get(shoe_in(line, size)) else 0
  ) == range_list(range.first, range.last + 1).map(rank => pairs_at(planned, places, rank))
}
