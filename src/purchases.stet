// The tools to get for the shoes that are waiting.
import ./catalog { Catalog }
import ./moves { PlannedShoe }
import ./orders { Pairs }

// A tool that a factory lacks.
pub data Want { factory: Text, tool: Text }

// `frees` is the waiting pairs that can be built with this tool, once those before it are got.
pub data Purchase { want: Want, needed_by: Pairs, frees: Pairs = 0 }

pub fn of(catalog: Catalog, planned: [PlannedShoe]) -> List<Purchase> {
  var listed = demand(planned).map((want, needed_by) => Purchase { want, needed_by })
  listed.sort_by(each => {
    place = catalog.factories.position(each.want.factory)
      else panic("a shoe at an unknown factory is blocked, and doesn't wait")
    (-each.needed_by, place, each.want.tool[..])
  })

  // A shoe is freed by the last line that it needs.
  var lines = Map<Want, Int>()
  for at, each in listed { lines[each.want] = at }
  for each in planned {
    last = wants_of(each).map(want => lines[want]).max() else continue
    listed[last].frees += each.pairs
  }

  listed
}

fn demand(planned: [PlannedShoe]) -> Map<Want, Pairs> {
  var pairs = Map<Want, Pairs>()
  for each in planned {
    for want in wants_of(each) { pairs.get_or_insert(want, 0) += each.pairs }
  }

  pairs
}

fn wants_of(planned: PlannedShoe) -> List<Want> {
  :waiting(lacking) = planned.fate else return []
  lacking.map(tool => Want { factory: planned.shoe.factory, tool })
}
