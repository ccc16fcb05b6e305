// Joins the moves of neighboring sizes into ranges.
part proofs/transfers

import ./catalog { Catalog, Shoe }
import ./moves { PlannedShoe }
import ./orders { Order, Pairs }
import ./ranges { Range }
import ./series { Series }
import ./sizes { Rank, Scale, span_name }
import ./specs/moves_spec { are_shoes_of }
import ./specs/transfers_spec { are_lines_of, could_move, is_true_line, shoe_in, takes_in }

// What the sizes of one range have in common. The series has the factory that they leave.
pub data Route { series: Series, to: Text }

// Sizes are in the scale of the order.
pub data Transfer { route: Route, first_size: Text, last_size: Text, pairs: Pairs }

// Where each moved size comes in the planned shoes.
type Places = Map<Rank, Int>

// The result is sorted by where each range's smallest size comes in `planned`.
pub fn of(catalog: Catalog, order: Order, planned: [PlannedShoe]) -> List<Transfer> {
  proved require are_shoes_of(order, planned), are_moves_possible(catalog, planned)
  claim are_lines_of(catalog, order, planned, result)

  prove is_plan_of(order, planned)
  var listed = List<(Int, Transfer)>()
  by_route = places_by_route(catalog, planned)
  for route, places in by_route {
    invariant every entry in listed { is_true_line(catalog, order, planned, entry.1) }
    invariant every each in planned {
      listed.count(entry => takes_in(catalog, entry.1, each.shoe))
        == if each.fate is :moved(to) and not _rest.has(route_of(each.shoe, to)) { 1 } else { 0 }
    }

    listed.append(of_route(catalog, order, planned, route, places))
  }

  listed.sort_by(each => each.0)
  listed.map(each => each.1)
}

// Each range comes with the place of its smallest size.
fn of_route(
  catalog: Catalog,
  order: Order,
  planned: [PlannedShoe],
  route: Route,
  places: Places,
) -> List<(Int, Transfer)> {
  proved require is_plan_of(order, planned), are_places_of(catalog, planned, route, places)
  proved require are_moves_possible(catalog, planned)
  claim every entry in result { is_true_line(catalog, order, planned, entry.1) }
  claim every each in planned {
    result.count(entry => takes_in(catalog, entry.1, each.shoe))
      == if goes_by(each, route) { 1 } else { 0 }
  }

  scale = catalog.scales[route.series.scale]
  runs = ranges.of(places, size => may_span(catalog, order, route, scale.labels[size]))
  var listed = List<(Int, Transfer)>()
  for at, range in runs {
    invariant every entry in listed { is_true_line(catalog, order, planned, entry.1) }
    invariant every each in planned {
      listed.count(entry => takes_in(catalog, entry.1, each.shoe))
        == if goes_by(each, route)
            and any done in runs[..at] { is_within(scale, route, done, each.shoe) } {
              1
            } else {
              0
            }
    }

    (first_size, last_size) = (scale.labels[range.first], scale.labels[range.last])
    pairs = range.pairs(places, place => planned[place].pairs)
    transfer = Transfer { route, first_size, last_size, pairs }
    proof run_is_true_line(catalog, order, planned, places, range, transfer)
    listed.push((places[range.first], transfer))
  }

  listed
}

// A line may run over a size that doesn't make its move only if that wasn't ordered, and could.
fn may_span(catalog: Catalog, order: Order, route: Route, size: Str) -> Bool {
  shoe = route.series.shoe(size)
  not order.shoes.has(shoe) and moves.is_movable(catalog, shoe, route.to)
}

fn places_by_route(catalog: Catalog, planned: [PlannedShoe]) -> Map<Route, Places> {
  claim every route, found in result { are_places_of(catalog, planned, route, found) }
  claim every each in planned {
    if each.fate is :moved(to) { result.has(route_of(each.shoe, to)) }
  }

  var places = Map<Route, Places>()
  for place, each in planned {
    invariant every route, found in places { are_in_place(catalog, planned, route, found) }
    invariant every done in planned[..place] {
      if done.fate is :moved(host) {
        places.get(route_of(done.shoe, host)) is some(found)
          and has_place(catalog, found, done.shoe)
      }
    }

    :moved(to) = each.fate else continue
    rank = catalog.rank_of(each.shoe.scale, each.shoe.size)
      else panic("a shoe of an unknown size is blocked, and doesn't move")
    places.get_or_insert(Route { series: series.of(each.shoe), to }, Map())[rank] = place
  }

  places
}

pub fn Transfer.line(self) -> Text {
  Series { style, factory, width, scale } = @route.series
  span = span_name(scale, @first_size, @last_size)
  "Move {style}, width {width}, {span}, {@pairs.with_noun("pair")}: {factory} to {@route.to}"
}
