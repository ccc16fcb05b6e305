// Why a shoe that has a fault can't be built. None of this runs.
part of faults

// The two definitions agree: what a fault is about breaks that part of `is_buildable`.
pub proof fn breaks_its_rule(
  catalog: Catalog,
  style: Style,
  factory: Str,
  fitting: Fitting,
  fault: Fault,
) {
  require is_assembly_fault(catalog, style, factory, fitting, fault)
  claim match concern_of(fault) {
    :placement => false
    :factory => not catalog.factories.has(factory)
    :part(name) =>
      style.positions.get(name) is some(position) and not is_filled(catalog, position, fitting)
    :fit(name) => style.fits.get(name) is some(fit) and not is_met(catalog, style, fit, fitting)
    :tools(name) => catalog.factories.get(factory) is some(tooling)
      and style.positions.get(name) is some(position)
      and not is_tooled(catalog, tooling, position, fitting)
  }
}

pub proof fn buildable_has_no_fault(catalog: Catalog, shoe: Shoe, fault: Fault) {
  claim not (is_buildable(catalog, shoe) and has_fault(catalog, shoe, fault))

  if catalog.styles.get(shoe.style) is some(style) {
    prove every fitting: Fitting {
      if is_built_as(catalog, style, shoe, fitting)
          and is_assembly_fault(catalog, style, shoe.factory, fitting, fault) {
        not is_buildable(catalog, shoe)
      }
    } by {
      breaks_its_rule(catalog, style, shoe.factory, fitting, fault)
    }
  }
}
