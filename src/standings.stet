// Whether a shoe can be built as it was ordered, only lacks tools, or has some other fault.
part proofs/standings

import ./catalog { Catalog, Shoe, Style }
import ./faults
import ./parts { Tooling }
import ./positions { Fitting }
import ./specs/faults_spec { is_buildable, is_built_as, is_filled, is_met, is_tooled }
import ./specs/standings_spec { is_buildable_with, is_short, needs_just }

// A short shoe comes with all the tools that it needs, including those that its factory has.
pub type Standing = ready | short(tools: List<Text>) | blocked

pub spec fn is_standing_of(catalog: Catalog, shoe: Shoe, standing: Standing) -> Bool {
  match standing {
    :ready => is_buildable(catalog, shoe)
    :short(tools) => is_short(catalog, shoe)
      and catalog.factories.has(shoe.factory)
      and needs_just(catalog, shoe, tools)
    :blocked => not is_buildable(catalog, shoe) and not is_short(catalog, shoe)
  }
}

pub fn of(catalog: Catalog, shoe: Shoe) -> Standing {
  claim is_standing_of(catalog, shoe, result)

  found = faults.of_shoe(catalog, shoe)
  if found.is_empty() { return :ready }
  if found.any(fault => fault is not :missing_tools(_, _, _)) { return :blocked }

  style = catalog.styles[shoe.style]
  :placed(fitting) =
    faults.place(catalog, style, shoe) else panic("only a shoe that has a place can lack tools")
  proof lacks_only_tools(catalog, style, shoe, fitting)
  :short(tools_for(catalog, style, fitting))
}

// Each tool is named once, however many parts need it.
fn tools_for(catalog: Catalog, style: Style, fitting: Fitting) -> List<Text> {
  claim result.all_distinct(tool => tool)
  claim every tooling: Tooling {
    (every tool in result { tooling.has(tool) })
      == every _, position in style.positions { is_tooled(catalog, tooling, position, fitting) }
  }

  var tools = Set<Text>()
  for _, position in style.positions {
    invariant every tooling: Tooling {
      (every tool in tools { tooling.has(tool) }) == every key, done in style.positions {
        _rest.has(key) or is_tooled(catalog, tooling, done, fitting)
      }
    }

    :one(name) = position.resolve(fitting) else continue
    part = catalog.parts[name]
    if part.mold is some(mold) { tools.add(mold) }
    tools.extend(part.other_tools)
  }

  tools.keys()
}
