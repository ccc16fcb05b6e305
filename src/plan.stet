// Where to move pairs and which tools to get, as it's printed.
import csv
import ./catalog { Catalog, Shoe }
import ./moves { PlannedShoe }
import ./orders { Order, Pairs }
import ./purchases { Purchase }
import ./room_file { Room }
import ./transfers { Transfer }

pub data Totals { ready: Pairs = 0, moved: Pairs = 0, waiting: Pairs = 0, blocked: Pairs = 0 }

pub data Plan {
  shoes: List<PlannedShoe>,
  transfers: List<Transfer>,
  purchases: List<Purchase>,
  ordered_pairs: Pairs,
  totals: Totals,
}

pub fn of(catalog: Catalog, order: Order, room: Room?) -> Plan {
  shoes = moves.of(catalog, order, room)
  Plan {
    transfers: transfers.of(catalog, shoes),
    purchases: purchases.of(catalog, shoes),
    ordered_pairs: order.total,
    totals: totals_of(shoes),
    shoes,
  }
}

fn totals_of(shoes: [PlannedShoe]) -> Totals {
  var totals = Totals {}
  for each in shoes {
    match each.fate {
      :ready => totals.ready += each.pairs
      :moved(_) => totals.moved += each.pairs
      :waiting(_) => totals.waiting += each.pairs
      :blocked => totals.blocked += each.pairs
    }
  }

  totals
}

pub fn Plan.is_complete(self) -> Bool { @totals.waiting == 0 and @totals.blocked == 0 }

pub fn Plan.as_text(self) -> Text {
  var text = ""
  for transfer in @transfers { text.add("{transfer.line()}\n") }
  for Purchase { want, needed_by, frees } in @purchases {
    text.add("Get {want.tool} for {want.factory}: ")
    text.add("needed by {needed_by.with_noun("pair")}, frees {frees.with_commas()}\n")
  }

  Totals { ready, moved, waiting, blocked } = @totals
  text.add("Of {@ordered_pairs.with_noun("pair")}: {ready.with_commas()} ready, ")
  text
    + "{moved.with_commas()} moved, {waiting.with_commas()} waiting, {blocked.with_commas()} blocked\n"
}

// Unlike `expand`, this puts no mark before a formula, since `check` has to read the names back.
pub fn Plan.as_revised_order(self) -> Text {
  var out = csv.Writer.for_programs(',', line_ending: :lf)
  out.write_row(["style", "factory", "scale", "size", "width", "pairs"])
  for each in @shoes {
    Shoe { style, factory, scale, size, width } = each.revised()
    out.write_row([style, factory, scale, size, width, "{each.pairs}"])
  }

  out.take_text()
}
