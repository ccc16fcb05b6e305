// The tools to get for the shoes that are waiting.
part proofs/purchases

import ./catalog { Catalog }
import ./moves { PlannedShoe }
import ./orders { Pairs }
import ./parts { Tooling }
import ./specs/faults_spec { is_buildable }
import ./specs/moves_spec { is_true_fate }
import ./specs/purchases_spec {
  are_needed_as_said, buildable_waiting_pairs, frees_as_said, have_got, is_listed, lacks,
  pairs_lacking, waiting_pairs,
}
import ./standings

// A tool that a factory lacks.
pub data Want { factory: Text, tool: Text }

// `frees` is the waiting pairs that can be built with this tool, once those before it are got.
pub data Purchase { want: Want, needed_by: Pairs, frees: Pairs = 0 }

pub fn of(catalog: Catalog, planned: [PlannedShoe]) -> List<Purchase> {
  proved require every each in planned { is_true_fate(catalog, each) }
  claim are_needed_as_said(planned, result)
  claim frees_as_said(catalog, planned, result)
  claim result.sum(line => line.frees) == waiting_pairs(planned)

  unfreed = by_demand(catalog, planned)
  listed = with_frees(unfreed, planned)
  proof covered_is_freed(catalog, planned, unfreed, listed)
  listed
}

fn by_demand(catalog: Catalog, planned: [PlannedShoe]) -> List<Purchase> {
  proved require every each in planned { is_true_fate(catalog, each) }
  claim are_needed_as_said(planned, result)
  claim every line in result { line.frees == 0 }

  var listed = demand(planned).map((want, needed_by) => Purchase { want, needed_by })
  prove are_needed_as_said(planned, listed)
  listed.sort_by(line => {
    place = catalog.factories.position(line.want.factory)
      else panic("a shoe at an unknown factory is blocked, and doesn't wait")
    (-line.needed_by, place, line.want.tool[..])
  })

  listed
}

fn demand(planned: [PlannedShoe]) -> Map<Want, Pairs> {
  proved require every each in planned { has_no_repeat(each) }
  claim every want: Want {
    result.has(want) == any each in planned { lacks(each, want) }
  }

  claim every want: Want { (result.get(want) else 0) == pairs_lacking(planned, want) }

  var pairs = Map<Want, Pairs>()
  for at, each in planned {
    invariant every want: Want {
      pairs.has(want) == any done in planned[..at] { lacks(done, want) }
    }

    invariant every want: Want {
      (pairs.get(want) else 0) == pairs_lacking(planned[..at], want)
    }

    spec before = pairs
    wants = wants_of(each)
    for i, want in wants {
      invariant every other: Want {
        pairs.has(other) == (before.has(other) or wants[..i].has(other))
      }

      invariant every other: Want {
        (pairs.get(other) else 0)
          == (before.get(other) else 0) + if wants[..i].has(other) { each.pairs } else { 0 }
      }

      pairs.get_or_insert(want, 0) += each.pairs
    }
  }

  pairs
}

// A shoe is freed by the last line that it needs.
fn with_frees(unfreed: [Purchase], planned: [PlannedShoe]) -> List<Purchase> {
  proved require are_needed_as_said(planned, unfreed), every line in unfreed { line.frees == 0 }
  proved require every each in planned { each.fate is not :waiting(lacking) or lacking.size > 0 }
  claim are_same_lines(unfreed, result)
  claim every count in 0..=result.size {
    result[..count].sum(line => line.frees) == covered_pairs(planned, unfreed[..count])
  }

  var places = Map<Want, Int>()
  for at, line in unfreed {
    invariant every want, place in places { 0 <= place < at and unfreed[place].want == want }

    places[line.want] = at
  }

  var listed = copy unfreed
  for at, each in planned {
    invariant every count in 0..=listed.size {
      listed[..count].sum(line => line.frees) == covered_pairs(planned[..at], unfreed[..count])
    }

    last = last_needed(each, places, proof_only(unfreed)) else continue
    spec before = listed
    listed[last].frees += each.pairs
    prove every count in 0..=listed.size {
      listed[..count].sum(line => line.frees)
        == before[..count].sum(line => line.frees) + if last < count { each.pairs } else { 0 }
    }
  }

  listed
}

fn last_needed(
  planned: PlannedShoe,
  places: Map<Want, Int>,
  listed: ProofOnly<[Purchase]>,
) -> Int? {
  proved require listed.all_distinct(line => line.want),
    every want, place in places { 0 <= place < listed.size and listed[place].want == want }
  proved require planned.fate is not :waiting(lacking) or lacking.size > 0
  proved require every want: Want { not lacks(planned, want) or places.has(want) }
  claim every count in 0..=listed.size {
    is_covered(planned, listed[..count]) == (result is some(last) and last < count)
  }

  wants_of(planned).map(want => places[want]).max()
}

fn wants_of(planned: PlannedShoe) -> List<Want> {
  claim every want: Want { result.has(want) == lacks(planned, want) }
  claim if has_no_repeat(planned) { result.all_distinct(want => want) }

  :waiting(lacking) = planned.fate else return []
  lacking.map(tool => Want { factory: planned.shoe.factory, tool })
}
