// An order, and the count of its pairs that can't be built.
import ./catalog { Catalog, Shoe }
import ./faults { Fault }
import ./specs/faults_spec { are_faults_of, is_buildable }

pub type Pairs = Int where it >= 0

// Lines for the same shoe are added together, so each pair belongs to exactly one entry.
pub type Order { pub readonly shoes: Map<Shoe, Pairs> = Map(), pub readonly total: Pairs = 0 }
  claim @total == @shoes.values().sum()
  claim every _, pairs in @shoes { pairs > 0 }

pub data TooManyPairs {}

pub fn Order.new() -> Order { Order {} }

// A line of no pairs, as a size grid has at its ends, doesn't order its shoe.
pub fn Order.add(edit self, shoe: Shoe, pairs: Pairs) {
  claim fails == (old @total + pairs > Int.max_value())
  claim if succeeds { @total == old @total + pairs }
  claim if succeeds {
    (@shoes.get(shoe) else 0) == ((old @shoes).get(shoe) else 0) + pairs
  }

  claim every other: Shoe {
    other == shoe or @shoes.get(other) == (old @shoes).get(other)
  }

  if pairs == 0 { return }
  @total = @total.checked_add(pairs) else fail TooManyPairs {}
  @shoes.get_or_insert(shoe, 0) += pairs
}

pub spec fn Order.can_be_built(self, catalog: Catalog) -> Bool {
  every shoe, _ in @shoes { is_buildable(catalog, shoe) }
}

pub data FailedShoe { shoe: Shoe, pairs: Pairs, faults: List<Fault> }

pub data Verdict { ordered_pairs: Pairs, affected_pairs: Pairs, failed: List<FailedShoe> }

// Each ordered shoe that can't be built is listed once, with its own pairs and faults. No other is.
pub spec fn Order.fails_as(self, catalog: Catalog, failed: [FailedShoe]) -> Bool {
  every each in failed {
    @shoes.get(each.shoe) == each.pairs
      and not is_buildable(catalog, each.shoe)
      and each.faults.size > 0
      and are_faults_of(catalog, each.shoe, each.faults)
  }
    and every shoe, _ in @shoes {
      is_buildable(catalog, shoe) or any each in failed { each.shoe == shoe }
    }
    and failed.all_distinct(each => each.shoe)
}

pub fn Order.check(self, catalog: Catalog) -> Verdict {
  claim result.ordered_pairs == @total
  claim result.affected_pairs
    == @shoes.entry_list()
      .sum(entry => if is_buildable(catalog, entry.key) { 0 } else { entry.value })

  // However many faults there are, no more pairs are affected than were ordered.
  claim result.affected_pairs <= result.ordered_pairs
  claim (result.affected_pairs == 0) == @can_be_built(catalog)

  // The shoes that are listed account for the total.
  claim result.affected_pairs == result.failed.sum(each => each.pairs)
  claim @fails_as(catalog, result.failed)

  var failed = List<FailedShoe>(), affected_pairs = 0
  for shoe, pairs in @shoes {
    invariant every each in failed { not _rest.has(each.shoe) }

    found = faults.of_shoe(catalog, shoe)
    if found.is_empty() { continue }
    failed.push(FailedShoe { shoe, pairs, faults: found })
    affected_pairs += pairs
  }

  Verdict { ordered_pairs: @total, affected_pairs, failed }
}
