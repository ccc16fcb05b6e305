// Finds every reason why one shoe can't be built.
part proofs/faults

import ./catalog { Catalog, Shoe, Style }
import ./fits { Fit }
import ./parts { Millimeters, Tooling }
import ./positions { Fitting, Position }
import ./sizes { Lookup, Rank }
import ./specs/faults_spec {
  are_faults_of, concern_of, covers, has_fault, is_assembly_fault, is_buildable, is_built_as,
  is_filled, is_fit_fault, is_met, is_placement_fault, is_position_fault, is_tooled,
  is_tooling_fault,
}

// One reason why one shoe can't be built, with the parts, gap or tools that are to blame.
pub type Fault =
  | unknown_style
  | unknown_factory
  | unknown_size
  | unknown_width
  | no_conversion
  | conflicting_conversions(sizes: List<Rank>)
  | no_part(position: Text)
  | unknown_part(position: Text, part: Text)
  | several_parts(position: Text, parts: List<Text>)
  | unmeasured(Joint)
  | gap_too_small(Joint, gap: Millimeters)
  | gap_too_large(Joint, gap: Millimeters)
  | missing_tools(position: Text, part: Text, tools: List<Text>)

// A fit of the style, with the two parts that meet there in this shoe.
pub data Joint { fit: Text, first_part: Text, second_part: Text }

// What a fault is about. A shoe has at most one fault for each concern.
pub type Concern = placement | factory | part(position: Text) | fit(Text) | tools(position: Text)

// Where a shoe falls in its style's parts list, or why it falls nowhere.
pub type Placement = placed(Fitting) | unplaced(Fault)

pub fn place(catalog: Catalog, style: Style, shoe: Shoe) -> Placement {
  claim every fitting: Fitting {
    (result is :placed(found) and found == fitting) == is_built_as(catalog, style, shoe, fitting)
  }

  claim if result is :unplaced(fault) { is_placement_fault(catalog, style, shoe, fault) }

  scale = catalog.scales.get(shoe.scale) else return :unplaced(:unknown_size)
  from_size = scale.labels.find(shoe.size) else return :unplaced(:unknown_size)
  if not style.widths.has(shoe.width) { return :unplaced(:unknown_width) }
  lookup = Lookup { from_scale: shoe.scale, from_size, to_scale: style.scale }
  match sizes.convert(catalog.conversions, lookup) {
    :exact(size) => :placed(Fitting { size, width: shoe.width })
    :no_entry => :unplaced(:no_conversion)
    :conflict(candidates) => :unplaced(:conflicting_conversions(candidates))
  }
}

fn position_fault(catalog: Catalog, name: Str, position: Position, fitting: Fitting) -> Fault? {
  claim (result is none) == is_filled(catalog, position, fitting)
  claim if result is some(fault) { is_position_fault(catalog, name, position, fitting, fault) }

  match position.resolve(fitting) {
    :one(part) => if catalog.parts.has(part) { none } else { :unknown_part(name, part) }
    :absent => if position.is_required { :no_part(name) } else { none }
    :several(parts) => :several_parts(name, parts)
  }
}

// A fit is only tested if both its positions have an actual part. If one has none, either that's
// already a fault or the position is optional.
fn fit_fault(catalog: Catalog, style: Style, name: Str, fit: Fit, fitting: Fitting) -> Fault? {
  require style.positions.has(fit.first.position), style.positions.has(fit.second.position)
  claim (result is none) == is_met(catalog, style, fit, fitting)
  claim if result is some(fault) {
    concern_of(fault) == :fit(name) and is_fit_fault(catalog, style, name, fit, fitting, fault)
  }

  :one(first_part) = style.positions[fit.first.position].resolve(fitting) else return none
  :one(second_part) = style.positions[fit.second.position].resolve(fitting) else return none
  outcome = fit.try_on(try catalog.parts.get(first_part), try catalog.parts.get(second_part))
  joint = Joint { fit: name, first_part, second_part }
  match outcome {
    :fits => none
    :unmeasured => :unmeasured(joint)
    :too_small(gap) => :gap_too_small(joint, gap)
    :too_large(gap) => :gap_too_large(joint, gap)
  }
}

// As with fits, only a position that has an actual part is tested.
fn tooling_fault(
  catalog: Catalog,
  tooling: Tooling,
  name: Str,
  position: Position,
  fitting: Fitting,
) -> Fault? {
  claim (result is none) == is_tooled(catalog, tooling, position, fitting)
  claim if result is some(fault) {
    is_tooling_fault(catalog, tooling, name, position, fitting, fault)
  }

  :one(part_name) = position.resolve(fitting) else return none
  part = try catalog.parts.get(part_name)
  tools = part.missing_tools(tooling)
  if tools.is_empty() { none } else { :missing_tools(name, part_name, tools) }
}

fn position_faults(catalog: Catalog, style: Style, fitting: Fitting) -> List<Fault> {
  claim every fault in result {
    concern_of(fault) is :part(name)
      and style.positions.get(name) is some(position)
      and is_position_fault(catalog, name, position, fitting, fault)
  }

  claim every name, position in style.positions {
    is_filled(catalog, position, fitting) or covers(result, :part(name))
  }

  claim result.all_distinct(concern_of)

  style.positions.filter_map((name, position) => position_fault(catalog, name, position, fitting))
}

fn fit_faults(catalog: Catalog, style: Style, fitting: Fitting) -> List<Fault> {
  claim every fault in result {
    concern_of(fault) is :fit(name)
      and style.fits.get(name) is some(fit)
      and is_fit_fault(catalog, style, name, fit, fitting, fault)
  }

  claim every name, fit in style.fits {
    is_met(catalog, style, fit, fitting) or covers(result, :fit(name))
  }

  claim result.all_distinct(concern_of)

  style.fits.filter_map((name, fit) => fit_fault(catalog, style, name, fit, fitting))
}

fn tooling_faults(
  catalog: Catalog,
  style: Style,
  tooling: Tooling,
  fitting: Fitting,
) -> List<Fault> {
  claim every fault in result {
    concern_of(fault) is :tools(name)
      and style.positions.get(name) is some(position)
      and is_tooling_fault(catalog, tooling, name, position, fitting, fault)
  }

  claim every name, position in style.positions {
    is_tooled(catalog, tooling, position, fitting) or covers(result, :tools(name))
  }

  claim result.all_distinct(concern_of)

  style.positions.filter_map(
    (name, position) => tooling_fault(catalog, tooling, name, position, fitting)
  )
}

// What `of_shoe` finds for a shoe that has a place in its parts list.
fn of_placed_shoe(catalog: Catalog, style: Style, factory: Str, fitting: Fitting) -> List<Fault> {
  claim result.is_empty()
    == (catalog.factories.get(factory) is some(tooling)
      and every _, position in style.positions { is_filled(catalog, position, fitting) }
      and every _, fit in style.fits { is_met(catalog, style, fit, fitting) }
      and every _, position in style.positions { is_tooled(catalog, tooling, position, fitting) })

  claim every fault in result { is_assembly_fault(catalog, style, factory, fitting, fault) }

  claim every fault: Fault {
    if is_assembly_fault(catalog, style, factory, fitting, fault) {
      covers(result, concern_of(fault))
    }
  } by {
    breaks_its_rule(catalog, style, factory, fitting, fault)
  }

  claim result.all_distinct(concern_of)

  of_parts = position_faults(catalog, style, fitting) + fit_faults(catalog, style, fitting)
  tooling = catalog.factories.get(factory) else return of_parts + [:unknown_factory]
  of_parts + tooling_faults(catalog, style, tooling, fitting)
}

pub fn of_shoe(catalog: Catalog, shoe: Shoe) -> List<Fault> {
  claim result.is_empty() == is_buildable(catalog, shoe)
  claim are_faults_of(catalog, shoe, result)

  style = catalog.styles.get(shoe.style) else return [:unknown_style]
  match place(catalog, style, shoe) {
    :placed(fitting) => of_placed_shoe(catalog, style, shoe.factory, fitting)
    :unplaced(fault) => [fault]
  }
}

// Finds the shoe's fault of one concern, without the cost of looking for its others.
pub fn about(catalog: Catalog, shoe: Shoe, concern: Concern) -> Fault? {
  claim if result is some(fault) {
    has_fault(catalog, shoe, fault) and concern_of(fault) == concern
  }

  claim every fault: Fault {
    if has_fault(catalog, shoe, fault) and concern_of(fault) == concern { result is not none }
  }

  style = catalog.styles.get(shoe.style)
    else return if concern is :placement { :unknown_style } else { none }
  match place(catalog, style, shoe) {
    :placed(fitting) => about_placed_shoe(catalog, style, shoe.factory, fitting, concern)
    :unplaced(fault) => if concern is :placement { fault } else { none }
  }
}

// What `about` finds for a shoe that has a place in its parts list.
fn about_placed_shoe(
  catalog: Catalog,
  style: Style,
  factory: Str,
  fitting: Fitting,
  concern: Concern,
) -> Fault? {
  claim if result is some(fault) {
    is_assembly_fault(catalog, style, factory, fitting, fault) and concern_of(fault) == concern
  }

  claim every fault: Fault {
    if is_assembly_fault(catalog, style, factory, fitting, fault) and concern_of(fault) == concern {
      result is not none
    }
  } by {
    breaks_its_rule(catalog, style, factory, fitting, fault)
  }

  match concern {
    :placement => none
    :factory => if catalog.factories.has(factory) { none } else { :unknown_factory }
    :part(name) => position_fault(catalog, name, try style.positions.get(name), fitting)
    :fit(name) => fit_fault(catalog, style, name, try style.fits.get(name), fitting)
    :tools(name) => {
      tooling = try catalog.factories.get(factory)
      tooling_fault(catalog, tooling, name, try style.positions.get(name), fitting)
    }
  }
}
