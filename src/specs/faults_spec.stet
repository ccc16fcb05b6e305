// What it means for a shoe to be buildable, in the words of SPEC.md, and then for a fault to be
// true of it, down to the position, parts and tools that it names. None of this runs. faults.stet
// is proved to find just these faults, and to find none exactly when the shoe is buildable.
import ../catalog { Catalog, Shoe, Style }
import ../faults { Concern, Fault, Joint }
import ../fits { Fit, fit_together, is_outcome }
import ../parts { Tooling, are_lacking, can_make }
import ../positions { Fitting, Position, lists_nothing, lists_only, lists_several }
import ../sizes { Lookup, converts_to, has_conflict, has_no_entry }

pub spec fn is_buildable(catalog: Catalog, shoe: Shoe) -> Bool {
  style = catalog.styles.get(shoe.style) else return false
  tooling = catalog.factories.get(shoe.factory) else return false
  any fitting: Fitting {
    is_built_as(catalog, style, shoe, fitting)
      and every _, position in style.positions { is_filled(catalog, position, fitting) }
      and every _, fit in style.fits { is_met(catalog, style, fit, fitting) }
      and every _, position in style.positions { is_tooled(catalog, tooling, position, fitting) }
  }
}

// The style is made in the ordered width, and the tables convert the ordered size to just this one.
pub spec fn is_built_as(catalog: Catalog, style: Style, shoe: Shoe, fitting: Fitting) -> Bool {
  scale = catalog.scales.get(shoe.scale) else return false
  from_size = scale.labels.find(shoe.size) else return false
  lookup = Lookup { from_scale: shoe.scale, from_size, to_scale: style.scale }
  converts_to(catalog.conversions, lookup, fitting.size)
    and fitting.width == shoe.width
    and style.widths.has(shoe.width)
}

// The position has exactly one part, which exists. One that's optional may have none instead.
pub spec fn is_filled(catalog: Catalog, position: Position, fitting: Fitting) -> Bool {
  if lists_nothing(position, fitting) { return not position.is_required }
  any part: Text {
    lists_only(position, fitting, part) and catalog.parts.has(part)
  }
}

// Whichever actual parts fill the fit's two positions, they fit together.
pub spec fn is_met(catalog: Catalog, style: Style, fit: Fit, fitting: Fitting) -> Bool {
  first_position = style.positions.get(fit.first.position) else return false
  second_position = style.positions.get(fit.second.position) else return false
  every first_name, first in catalog.parts {
    every second_name, second in catalog.parts {
      if lists_only(first_position, fitting, first_name)
          and lists_only(second_position, fitting, second_name) {
        fit_together(fit, first, second)
      }
    }
  }
}

// Whichever actual part fills the position, the factory can make it.
pub spec fn is_tooled(
  catalog: Catalog,
  tooling: Tooling,
  position: Position,
  fitting: Fitting,
) -> Bool {
  every name, part in catalog.parts {
    if lists_only(position, fitting, name) { can_make(tooling, part) }
  }
}

pub spec fn concern_of(fault: Fault) -> Concern {
  match fault {
    :unknown_style | :unknown_size | :unknown_width => :placement
    :no_conversion | :conflicting_conversions(_) => :placement
    :unknown_factory => :factory
    :no_part(name) | :unknown_part(name, _) | :several_parts(name, _) => :part(name)
    :unmeasured(joint) | :gap_too_small(joint, _) | :gap_too_large(joint, _) => :fit(joint.fit)
    :missing_tools(name, _, _) => :tools(name)
  }
}

pub spec fn covers(found: [Fault], concern: Concern) -> Bool {
  any fault in found { concern_of(fault) == concern }
}

// Each of these faults is true of the shoe, none is left out, and none is repeated.
pub spec fn are_faults_of(catalog: Catalog, shoe: Shoe, found: [Fault]) -> Bool {
  every fault in found { has_fault(catalog, shoe, fault) }
    and every fault: Fault {
      if has_fault(catalog, shoe, fault) { covers(found, concern_of(fault)) }
    }
    and found.all_distinct(concern_of)
}

pub spec fn has_fault(catalog: Catalog, shoe: Shoe, fault: Fault) -> Bool {
  style = catalog.styles.get(shoe.style) else return fault is :unknown_style
  is_placement_fault(catalog, style, shoe, fault) or any fitting: Fitting {
    is_built_as(catalog, style, shoe, fitting)
      and is_assembly_fault(catalog, style, shoe.factory, fitting, fault)
  }
}

// The first reason why the shoe has no place in its style's parts list.
pub spec fn is_placement_fault(catalog: Catalog, style: Style, shoe: Shoe, fault: Fault) -> Bool {
  scale = catalog.scales.get(shoe.scale) else return fault is :unknown_size
  from_size = scale.labels.find(shoe.size) else return fault is :unknown_size
  if not style.widths.has(shoe.width) { return fault is :unknown_width }
  lookup = Lookup { from_scale: shoe.scale, from_size, to_scale: style.scale }
  match fault {
    :no_conversion => has_no_entry(catalog.conversions, lookup)
    :conflicting_conversions(candidates) => has_conflict(catalog.conversions, lookup, candidates)
    else => false
  }
}

pub spec fn is_assembly_fault(
  catalog: Catalog,
  style: Style,
  factory: Str,
  fitting: Fitting,
  fault: Fault,
) -> Bool {
  match fault {
    :no_part(name) | :unknown_part(name, _) | :several_parts(name, _) => style.positions.get(name)
        is some(position)
      and is_position_fault(catalog, name, position, fitting, fault)
    :unmeasured(joint) | :gap_too_small(joint, _) | :gap_too_large(joint, _) => style.fits.get(
      joint.fit
    ) is some(fit) and is_fit_fault(catalog, style, joint.fit, fit, fitting, fault)
    :unknown_factory => not catalog.factories.has(factory)
    :missing_tools(name, _, _) => catalog.factories.get(factory) is some(tooling)
      and style.positions.get(name) is some(position)
      and is_tooling_fault(catalog, tooling, name, position, fitting, fault)
    else => false
  }
}

pub spec fn is_position_fault(
  catalog: Catalog,
  name: Str,
  position: Position,
  fitting: Fitting,
  fault: Fault,
) -> Bool {
  match fault {
    :no_part(named) => named == name and position.is_required and lists_nothing(position, fitting)
    :unknown_part(named, part) =>
      named == name and lists_only(position, fitting, part) and not catalog.parts.has(part)
    :several_parts(named, listed) => named == name and lists_several(position, fitting, listed)
    else => false
  }
}

pub spec fn is_fit_fault(
  catalog: Catalog,
  style: Style,
  name: Str,
  fit: Fit,
  fitting: Fitting,
  fault: Fault,
) -> Bool {
  (joint, outcome): (Joint, fits.Outcome) = match fault {
    :unmeasured(named) => (named, :unmeasured)
    :gap_too_small(named, gap) => (named, :too_small(gap))
    :gap_too_large(named, gap) => (named, :too_large(gap))
    else => return false
  }

  first_position = style.positions.get(fit.first.position) else return false
  second_position = style.positions.get(fit.second.position) else return false
  first = catalog.parts.get(joint.first_part) else return false
  second = catalog.parts.get(joint.second_part) else return false
  joint.fit == name
    and lists_only(first_position, fitting, joint.first_part)
    and lists_only(second_position, fitting, joint.second_part)
    and is_outcome(fit, first, second, outcome)
}

pub spec fn is_tooling_fault(
  catalog: Catalog,
  tooling: Tooling,
  name: Str,
  position: Position,
  fitting: Fitting,
  fault: Fault,
) -> Bool {
  :missing_tools(named, part_name, tools) = fault else return false
  part = catalog.parts.get(part_name) else return false
  named == name
    and lists_only(position, fitting, part_name)
    and tools.size > 0
    and are_lacking(tooling, part, tools)
}
