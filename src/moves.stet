// Decides which short shoes move to another factory, and which wait for tools.
import ./catalog { Catalog, Shoe }
import ./orders { Order, Pairs }
import ./parts { Tooling }
import ./room_file { Room }
import ./standings { Standing }

// A waiting shoe comes with the tools that it lacks where it was ordered.
pub type Fate = ready | moved(to: Text) | waiting(lacking: List<Text>) | blocked

pub data PlannedShoe { shoe: Shoe, pairs: Pairs, fate: Fate }

// The shoe as it's ordered once the moves are made.
pub fn PlannedShoe.revised(self) -> Shoe {
  if @fate is :moved(to) { Shoe { ..@shoe, factory: to } } else { @shoe }
}

data AssessedShoe { shoe: Shoe, pairs: Pairs, standing: Standing }

// The result is in the order's sequence. If `room` is none, there's no limit.
pub fn of(catalog: Catalog, order: Order, room: Room?) -> List<PlannedShoe> {
  assessed = order.shoes.map((shoe, pairs) => AssessedShoe {
    shoe,
    pairs,
    standing: standings.of(catalog, shoe),
  })

  var preferences = Map<Text, List<Text>>()
  for style, shoes in assessed.group_by(each => each.shoe.style) {
    preferences[style] = ranked_factories(catalog, shoes)
  }

  var planned = List<PlannedShoe>(), taken_in = Map<Text, Pairs>()
  for each in assessed {
    AssessedShoe { shoe, pairs, standing } = each
    fate: Fate = match standing {
      :ready => :ready
      :blocked => :blocked
      :short(tools) => {
        host = preferences[shoe.style].first_where(factory => {
          has_room(room, factory, (taken_in.get(factory) else 0) + pairs)
            and has_all(catalog.factories[factory], tools)
        })

        if host is some(to) {
          :moved(to)
        } else {
          :waiting(tools.filter(tool => not catalog.factories[shoe.factory].has(tool)))
        }
      }
    }

    if fate is :moved(to) { taken_in.get_or_insert(to, 0) += pairs }
    planned.push(PlannedShoe { shoe, pairs, fate })
  }

  planned
}

// Every factory, starting with the one that has all the tools for the most short pairs of these
// shoes. The sort is stable, so ties stay in the catalog's sequence.
fn ranked_factories(catalog: Catalog, shoes: [AssessedShoe]) -> List<Text> {
  scores = catalog.factories.map((factory, tooling) => (factory, pairs_tooled(tooling, shoes)))
  scores.sorted_by(score => -score.1).map(score => score.0)
}

fn pairs_tooled(tooling: Tooling, shoes: [AssessedShoe]) -> Int {
  shoes.sum(each => if each.standing is :short(tools) and has_all(tooling, tools) {
    each.pairs
  } else {
    0
  })
}

fn has_all(tooling: Tooling, tools: [Text]) -> Bool { tools.all(tool => tooling.has(tool)) }

fn has_room(room: Room?, factory: Str, pairs: Int) -> Bool {
  room is not some(limits) or pairs <= (limits.get(factory) else 0)
}
