// Where to move pairs and which tools to get, as it's printed.
import ./catalog { Catalog }
import ./moves { PlannedShoe }
import ./orders { Order, Pairs }
import ./purchases { Purchase }
import ./room_file { Room }
import ./specs/faults_spec { is_buildable }
import ./specs/moves_spec { are_fates_of }
import ./specs/purchases_spec { are_needed_as_said, frees_as_said, waiting_pairs }
import ./specs/transfers_spec { are_lines_of }
import ./transfers { Transfer }

pub data Totals { ready: Pairs = 0, moved: Pairs = 0, waiting: Pairs = 0, blocked: Pairs = 0 }

pub data Plan {
  shoes: List<PlannedShoe>,
  transfers: List<Transfer>,
  purchases: List<Purchase>,
  ordered_pairs: Pairs,
  totals: Totals,
}

pub fn of(catalog: Catalog, order: Order, room: Room?) -> Plan {
  spec totals = result.totals
  claim are_fates_of(catalog, order, room, result.shoes)
  claim are_lines_of(catalog, order, result.shoes, result.transfers)
  claim are_totals_of(result.shoes, totals) and result.ordered_pairs == order.total

  // No pair is lost, or counted twice.
  claim totals.ready + totals.moved + totals.waiting + totals.blocked == order.total

  // No good pair is disturbed, and the moves leave no surprise for `check` to find.
  claim every each in result.shoes {
    if is_buildable(catalog, each.shoe) { each.revised() == each.shoe }
  }

  claim totals.waiting + totals.blocked
    == result.shoes.sum(each => if is_buildable(catalog, each.revised()) { 0 } else { each.pairs })
  claim result.is_complete() == result.can_be_built(catalog)

  claim are_needed_as_said(result.shoes, result.purchases)
  claim frees_as_said(catalog, result.shoes, result.purchases)
  claim result.purchases.sum(line => line.frees) == totals.waiting

  shoes = moves.of(catalog, order, room)
  prove shoes.map(each => each.pairs) == order.shoes.values()
  prove every each in shoes {
    each.pairs > 0 and is_buildable(catalog, each.revised()) == (each.fate is :ready | :moved(_))
  }

  Plan {
    transfers: transfers.of(catalog, order, shoes),
    purchases: purchases.of(catalog, shoes),
    ordered_pairs: order.total,
    totals: totals_of(shoes),
    shoes,
  }
}

// Whether every shoe can be built once the moves are made.
pub spec fn Plan.can_be_built(self, catalog: Catalog) -> Bool {
  every each in @shoes { is_buildable(catalog, each.revised()) }
}

spec fn are_totals_of(shoes: [PlannedShoe], totals: Totals) -> Bool {
  totals.ready == shoes.sum(each => if each.fate is :ready { each.pairs } else { 0 })
    and totals.moved == shoes.sum(each => if each.fate is :moved(_) { each.pairs } else { 0 })
    and totals.waiting == waiting_pairs(shoes)
    and totals.blocked == shoes.sum(each => if each.fate is :blocked { each.pairs } else { 0 })
}

fn totals_of(shoes: [PlannedShoe]) -> Totals {
  claim are_totals_of(shoes, result)
  claim result.ready + result.moved + result.waiting + result.blocked
    == shoes.sum(each => each.pairs)

  var totals = Totals {}
  for each in shoes {
    match each.fate {
      :ready => totals.ready += each.pairs
      :moved(_) => totals.moved += each.pairs
      :waiting(_) => totals.waiting += each.pairs
      :blocked => totals.blocked += each.pairs
    }
  }

  totals
}

pub fn Plan.is_complete(self) -> Bool { @totals.waiting == 0 and @totals.blocked == 0 }

pub fn Plan.as_text(self) -> Text {
  var text = ""
  for transfer in @transfers { text.add("{transfer.line()}\n") }
  for Purchase { want, needed_by, frees } in @purchases {
    text.add("Get {want.tool} for {want.factory}: ")
    text.add("needed by {needed_by.with_noun("pair")}, frees {frees.with_commas()}\n")
  }

  Totals { ready, moved, waiting, blocked } = @totals
  text.add("Of {@ordered_pairs.with_noun("pair")}: ")
  text.add("{ready.with_commas()} ready, {moved.with_commas()} moved, ")
  text + "{waiting.with_commas()} waiting, {blocked.with_commas()} blocked\n"
}
