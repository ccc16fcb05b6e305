// What it means for a list of tools to free the pairs that it says. None of this runs. The code in
// purchases.stet is proved against it.
import ../catalog { Catalog }
import ../moves { PlannedShoe }
import ../parts { Tooling }
import ../purchases { Purchase, Want }
import ./faults_spec { is_buildable }

// Getting the tools down to any line frees as many pairs as those lines say.
pub spec fn frees_as_said(catalog: Catalog, planned: [PlannedShoe], listed: [Purchase]) -> Bool {
  every count in 0..=listed.size {
    every factories: Map<Text, Tooling> {
      if have_got(catalog, factories, listed[..count]) {
        buildable_waiting_pairs(Catalog { ..catalog, factories }, planned)
          == listed[..count].sum(line => line.frees)
      }
    }
  }
}

// Each of the catalog's factories has its own tools and those that are listed for it, and no
// others.
pub spec fn have_got(catalog: Catalog, factories: Map<Text, Tooling>, listed: [Purchase]) -> Bool {
  every factory, own in catalog.factories {
    factories.get(factory) is some(tooling) and every tool: Text {
      tooling.has(tool) == (own.has(tool) or is_listed(listed, Want { factory, tool }))
    }
  }
}

pub spec fn is_listed(listed: [Purchase], want: Want) -> Bool {
  any line in listed { line.want == want }
}

pub spec fn buildable_waiting_pairs(catalog: Catalog, planned: [PlannedShoe]) -> Int {
  planned.sum(each => if each.fate is :waiting(_) and is_buildable(catalog, each.shoe) {
    each.pairs
  } else {
    0
  })
}

pub spec fn waiting_pairs(planned: [PlannedShoe]) -> Int {
  planned.sum(each => if each.fate is :waiting(_) { each.pairs } else { 0 })
}

// There's one line for each factory and tool that waiting shoes lack, with the pairs of those
// shoes.
pub spec fn are_needed_as_said(planned: [PlannedShoe], listed: [Purchase]) -> Bool {
  listed.all_distinct(line => line.want)
    and every want: Want {
      is_listed(listed, want) == any each in planned { lacks(each, want) }
    }
    and every line in listed { line.needed_by == pairs_lacking(planned, line.want) }
}

pub spec fn pairs_lacking(planned: [PlannedShoe], want: Want) -> Int {
  planned.sum(each => if lacks(each, want) { each.pairs } else { 0 })
}

pub spec fn lacks(planned: PlannedShoe, want: Want) -> Bool {
  planned.fate is :waiting(lacking)
    and want.factory == planned.shoe.factory
    and lacking.has(want.tool)
}
