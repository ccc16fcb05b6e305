// Whether a shoe can be built as it was ordered, only lacks tools, or has some other fault.
import ./catalog { Catalog, Shoe, Style }
import ./faults
import ./positions { Fitting }

// A short shoe comes with all the tools that it needs, including those that its factory has.
pub type Standing = ready | short(tools: List<Text>) | blocked

pub fn of(catalog: Catalog, shoe: Shoe) -> Standing {
  found = faults.of_shoe(catalog, shoe)
  if found.is_empty() { return :ready }
  if found.any(fault => fault is not :missing_tools(_, _, _)) { return :blocked }

  style = catalog.styles[shoe.style]
  :placed(fitting) =
    faults.place(catalog, style, shoe) else panic("only a shoe that has a place can lack tools")
  :short(tools_for(catalog, style, fitting))
}

// Each tool is named once, however many parts need it.
fn tools_for(catalog: Catalog, style: Style, fitting: Fitting) -> List<Text> {
  var tools = Set<Text>()
  for _, position in style.positions {
    :one(name) = position.resolve(fitting) else continue
    part = catalog.parts[name]
    if part.mold is some(mold) { tools.add(mold) }
    tools.extend(part.other_tools)
  }

  tools.keys()
}
