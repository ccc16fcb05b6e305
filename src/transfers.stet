// Joins the moves of neighboring ordered sizes into ranges.
import ./catalog { Catalog, Shoe }
import ./moves { PlannedShoe }
import ./orders { Order, Pairs }
import ./ranges
import ./series { Series }
import ./sizes { Rank, span_name }

// What the sizes of one range have in common.
pub data Route { style: Text, width: Text, scale: Text, from: Text, to: Text }

fn Route.series(self) -> Series {
  Series { style: @style, factory: @from, width: @width, scale: @scale }
}

// Sizes are in the scale of the order.
pub data Transfer { route: Route, first_size: Text, last_size: Text, pairs: Pairs }

// The result is sorted by where each range's smallest size comes in `planned`.
pub fn of(catalog: Catalog, order: Order, planned: [PlannedShoe]) -> List<Transfer> {
  ordered_sizes = series.ordered_sizes(catalog, order)
  var listed = List<(Int, Transfer)>()
  for route, places in places_by_route(catalog, planned) {
    labels = catalog.scales[route.scale].labels
    var pairs = List.filled(labels.size, 0)
    for size, place in places { pairs[size] = planned[place].pairs }
    ordered = ordered_sizes[route.series()]
    for range in ranges.of(pairs, size => ordered.has(size)) {
      (first_size, last_size) = (labels[range.first], labels[range.last])
      listed.push(
        (places[range.first], Transfer { route, first_size, last_size, pairs: range.pairs })
      )
    }
  }

  listed.sort_by(each => each.0)
  listed.map(each => each.1)
}

// Where each moved size comes in `planned`.
fn places_by_route(catalog: Catalog, planned: [PlannedShoe]) -> Map<Route, Map<Rank, Int>> {
  var places = Map<Route, Map<Rank, Int>>()
  for place, each in planned {
    :moved(to) = each.fate else continue
    Shoe { style, factory, scale, size, width } = each.shoe
    rank = catalog.rank_of(scale, size)
      else panic("a shoe of an unknown size is blocked, and doesn't move")
    places.get_or_insert(Route { style, width, scale, from: factory, to }, Map())[rank] = place
  }

  places
}

pub fn Transfer.line(self) -> Text {
  Route { style, width, scale, from, to } = @route
  span = span_name(scale, @first_size, @last_size)
  "Move {style}, width {width}, {span}, {@pairs.with_noun("pair")}: {from} to {to}"
}
