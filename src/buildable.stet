// What it means for a shoe to be buildable, in the words of the spec. None of this runs. The code
// in faults.stet is proved to report a shoe exactly when this definition rejects it.
import ./catalog { Catalog, Shoe, Style }
import ./fits { Fit, fit_together }
import ./parts { Tooling, can_make }
import ./positions { Fitting, Position, lists_nothing, lists_only }
import ./sizes { Lookup, converts_to }

pub spec fn is_buildable(catalog: Catalog, shoe: Shoe) -> Bool {
  style = catalog.styles.get(shoe.style) else return false
  tooling = catalog.factories.get(shoe.factory) else return false
  any fitting: Fitting {
    is_built_as(catalog, style, shoe, fitting)
      and every _, position in style.positions { is_filled(catalog, position, fitting) }
      and every _, fit in style.fits { is_met(catalog, style, fit, fitting) }
      and every _, position in style.positions { is_tooled(catalog, tooling, position, fitting) }
  }
}

// The style is made in the ordered width, and the tables convert the ordered size to just this one.
pub spec fn is_built_as(catalog: Catalog, style: Style, shoe: Shoe, fitting: Fitting) -> Bool {
  scale = catalog.scales.get(shoe.scale) else return false
  from_size = scale.labels.find(shoe.size) else return false
  lookup = Lookup { from_scale: shoe.scale, from_size, to_scale: style.scale }
  converts_to(catalog.conversions, lookup, fitting.size)
    and fitting.width == shoe.width
    and style.widths.has(shoe.width)
}

// The position has exactly one part, which exists. One that's optional may have none instead.
pub spec fn is_filled(catalog: Catalog, position: Position, fitting: Fitting) -> Bool {
  if lists_nothing(position, fitting) { return not position.is_required }
  any part: Text {
    lists_only(position, fitting, part) and catalog.parts.has(part)
  }
}

// Whichever actual parts fill the fit's two positions, they fit together.
pub spec fn is_met(catalog: Catalog, style: Style, fit: Fit, fitting: Fitting) -> Bool {
  first_position = style.positions.get(fit.first.position) else return false
  second_position = style.positions.get(fit.second.position) else return false
  every first_name, first in catalog.parts {
    every second_name, second in catalog.parts {
      if lists_only(first_position, fitting, first_name)
          and lists_only(second_position, fitting, second_name) {
        fit_together(fit, first, second)
      }
    }
  }
}

// Whichever actual part fills the position, the factory can make it.
pub spec fn is_tooled(
  catalog: Catalog,
  tooling: Tooling,
  position: Position,
  fitting: Fitting,
) -> Bool {
  every name, part in catalog.parts {
    if lists_only(position, fitting, name) { can_make(tooling, part) }
  }
}
