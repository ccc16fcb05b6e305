// Decides which short shoes move to another factory, and which wait for tools.
part proofs/moves

import ./catalog { Catalog, Shoe }
import ./orders { Order, Pairs }
import ./parts { Tooling }
import ./room_file { Room }
import ./specs/faults_spec { is_buildable }
import ./specs/moves_spec {
  are_fates_of, could_take, is_as_good, is_best_choice, is_true_fate, is_within_reach,
  is_within_room, pairs_moved_to, pairs_within_reach,
}
import ./specs/transfers_spec
import ./standings { Standing, is_standing_of }

// A waiting shoe comes with the tools that it lacks where it was ordered.
pub type Fate = ready | moved(to: Text) | waiting(lacking: List<Text>) | blocked

pub data PlannedShoe { shoe: Shoe, pairs: Pairs, fate: Fate }

// The shoe as it's ordered once the moves are made.
pub fn PlannedShoe.revised(self) -> Shoe {
  if @fate is :moved(to) { Shoe { ..@shoe, factory: to } } else { @shoe }
}

data AssessedShoe { shoe: Shoe, pairs: Pairs, standing: Standing }

// If `room` is none, there's no limit.
pub fn of(catalog: Catalog, order: Order, room: Room?) -> List<PlannedShoe> {
  claim are_fates_of(catalog, order, room, result)

  assessed = order.shoes.map((shoe, pairs) => AssessedShoe {
    shoe,
    pairs,
    standing: standings.of(catalog, shoe),
  })

  rankings = rankings_by_style(catalog, assessed, proof_only(order))
  var planned = List<PlannedShoe>(), taken_in = Map<Text, Pairs>()
  for at, each in assessed {
    invariant planned.size == at and every i, done in planned {
      done.shoe == assessed[i].shoe and done.pairs == assessed[i].pairs
    }

    invariant every done in planned { is_true_fate(catalog, done) }
    invariant every factory: Text {
      (taken_in.get(factory) else 0) == pairs_moved_to(planned, factory)
    }

    invariant is_within_room(room, planned)
    invariant every i, done in planned { is_best_choice(catalog, order, room, planned[..i], done) }

    fate = fate_of(
      catalog,
      each,
      rankings[each.shoe.style],
      room,
      taken_in,
      proof_only(order),
      proof_only(planned),
    )
    if fate is :moved(to) { taken_in.get_or_insert(to, 0) += each.pairs }
    planned.push(PlannedShoe { shoe: each.shoe, pairs: each.pairs, fate })
  }

  planned
}

fn fate_of(
  catalog: Catalog,
  assessed: AssessedShoe,
  ranking: [Text],
  room: Room?,
  taken_in: Map<Text, Pairs>,
  order: ProofOnly<Order>,
  earlier: ProofOnly<List<PlannedShoe>>,
) -> Fate {
  proved require is_standing_of(catalog, assessed.shoe, assessed.standing),
    is_ranking(catalog, order, assessed.shoe.style, ranking)
  proved require every factory: Text {
    (taken_in.get(factory) else 0) == pairs_moved_to(earlier, factory)
  }

  spec next = PlannedShoe { shoe: assessed.shoe, pairs: assessed.pairs, fate: result }
  claim is_true_fate(catalog, next)
  claim if result is :moved(to) { could_take(catalog, room, earlier, next, to) }
  claim is_best_choice(catalog, order, room, earlier, next)

  AssessedShoe { shoe, pairs, standing } = assessed
  tools = match standing {
    :ready => return :ready
    :blocked => return :blocked
    :short(needed) => needed
  }

  prove every factory: Text {
    is_buildable(catalog, Shoe { ..shoe, factory })
      == (catalog.factories.get(factory) is some(tooling)
        and every tool in tools { tooling.has(tool) })
  } by {
    standings.only_tools_matter(catalog, shoe, factory)
  }

  host = ranking.first_where(factory => {
    has_room(room, factory, (taken_in.get(factory) else 0) + pairs)
      and has_all(catalog.factories[factory], tools)
  })

  if host is some(to) { return :moved(to) }
  own = catalog.factories[shoe.factory]
  :waiting(tools.filter(tool => not own.has(tool)))
}

fn rankings_by_style(
  catalog: Catalog,
  assessed: [AssessedShoe],
  order: ProofOnly<Order>,
) -> Map<Text, List<Text>> {
  proved require are_assessed(catalog, order, assessed)
  claim every style, ranking in result { is_ranking(catalog, order, style, ranking) }

  var rankings = Map<Text, List<Text>>()
  for style, shoes in assessed.group_by(each => each.shoe.style) {
    invariant every done, ranking in rankings { is_ranking(catalog, order, done, ranking) }

    var scores = List<Int>()
    for factory, tooling in catalog.factories {
      invariant scores.size + _rest.size() == catalog.factories.size
      invariant every at, score in scores {
        score == pairs_within_reach(catalog, order, style, catalog.factories.key_at(at))
      }

      proof tooled_is_within_reach(catalog, order, assessed, style, factory)
      scores.push(pairs_tooled(tooling, shoes))
    }

    rankings[style] = ranked(catalog, scores, order, proof_only(style))
  }

  rankings
}

// Takes a score for each factory. Ties stay in the catalog's sequence.
fn ranked(
  catalog: Catalog,
  scores: [Int],
  order: ProofOnly<Order>,
  style: ProofOnly<Text>,
) -> List<Text> {
  proved require scores.size == catalog.factories.size,
    every at, score in scores {
      score == pairs_within_reach(catalog, order, style, catalog.factories.key_at(at))
    }

  claim is_ranking(catalog, order, style, result)

  places = List.filled_by(scores.size, at => at).sorted_by(at => (-scores[at], at))
  places.map(at => "{catalog.factories.key_at(at)}")
}

fn pairs_tooled(tooling: Tooling, shoes: [AssessedShoe]) -> Int {
  claim result == shoes.sum(each => counted(tooling, each))

  shoes.sum(each => if each.standing is :short(tools) and has_all(tooling, tools) {
    each.pairs
  } else {
    0
  })
}

// Whether the shoe is short where it is, and `to` could build it if it had room.
pub fn is_movable(catalog: Catalog, shoe: Shoe, to: Text) -> Bool {
  claim result == transfers_spec.could_move(catalog, shoe, to)

  :short(tools) = standings.of(catalog, shoe) else return false
  catalog.factories.get(to) is some(tooling) and has_all(tooling, tools)
}

fn has_all(tooling: Tooling, tools: [Text]) -> Bool { tools.all(tool => tooling.has(tool)) }

fn has_room(room: Room?, factory: Str, pairs: Int) -> Bool {
  room is not some(limits) or pairs <= (limits.get(factory) else 0)
}
