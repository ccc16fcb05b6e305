// What it means for a shoe to be short, and to need some tools. None of this runs. The code in
// standings.stet is proved against it.
import ../catalog { Catalog, Shoe }
import ../faults { Fault }
import ../parts { Tooling }
import ../positions { Fitting }
import ./faults_spec { has_fault, is_buildable, is_built_as, is_filled, is_met, is_tooled }

// Missing tooling is the shoe's only kind of fault.
pub spec fn is_short(catalog: Catalog, shoe: Shoe) -> Bool {
  not is_buildable(catalog, shoe) and every fault: Fault {
    if has_fault(catalog, shoe, fault) { fault is :missing_tools(_, _, _) }
  }
}

// Whether a factory that had this tooling could build the shoe.
pub spec fn is_buildable_with(catalog: Catalog, shoe: Shoe, tooling: Tooling) -> Bool {
  style = catalog.styles.get(shoe.style) else return false
  any fitting: Fitting {
    is_built_as(catalog, style, shoe, fitting)
      and every _, position in style.positions { is_filled(catalog, position, fitting) }
      and every _, fit in style.fits { is_met(catalog, style, fit, fitting) }
      and every _, position in style.positions { is_tooled(catalog, tooling, position, fitting) }
  }
}

// These tools are enough to build the shoe, and it can't do without any of them.
pub spec fn needs_just(catalog: Catalog, shoe: Shoe, tools: [Text]) -> Bool {
  tools.all_distinct(tool => tool) and every tooling: Tooling {
    is_buildable_with(catalog, shoe, tooling) == every tool in tools { tooling.has(tool) }
  }
}

// The shoe's factory lacks each of these tools, and could build it exactly if it got them all.
pub spec fn lacks_just(catalog: Catalog, shoe: Shoe, lacking: [Text]) -> Bool {
  own = catalog.factories.get(shoe.factory) else return false
  lacking.size > 0
    and lacking.all_distinct(tool => tool)
    and every tool in lacking { not own.has(tool) }
    and every tooling: Tooling {
      if every tool in own { tooling.has(tool) } {
        is_buildable_with(catalog, shoe, tooling) == every tool in lacking { tooling.has(tool) }
      }
    }
}
