// Why only tools decide where a short shoe can be built. None of this runs.
part of standings

// Where a shoe is built makes no difference, apart from the tools that are there.
pub proof fn only_tools_matter(catalog: Catalog, shoe: Shoe, factory: Text) {
  claim is_buildable(catalog, Shoe { ..shoe, factory })
    == (catalog.factories.get(factory) is some(tooling)
      and is_buildable_with(catalog, shoe, tooling))
}

// The same is true once factories have got more tools.
pub proof fn only_tools_change(catalog: Catalog, factories: Map<Text, Tooling>, shoe: Shoe) {
  claim is_buildable(Catalog { ..catalog, factories }, shoe)
    == (factories.get(shoe.factory) is some(tooling) and is_buildable_with(catalog, shoe, tooling))
}

pub proof fn lacks_only_tools(catalog: Catalog, style: Style, shoe: Shoe, fitting: Fitting) {
  require catalog.styles.get(shoe.style) is some(named) and identical(named, style),
    is_built_as(catalog, style, shoe, fitting)
  require every _, position in style.positions { is_filled(catalog, position, fitting) }
  require every _, fit in style.fits { is_met(catalog, style, fit, fitting) }
  claim every tooling: Tooling {
    is_buildable_with(catalog, shoe, tooling)
      == every _, position in style.positions { is_tooled(catalog, tooling, position, fitting) }
  }
}
