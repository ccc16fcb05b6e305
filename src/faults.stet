// Finds every reason why one shoe can't be built.
import ./buildable
import ./catalog { Catalog, Shoe, Style }
import ./positions { Fitting, Position }
import ./sizes { Lookup, Rank }

pub type Fault =
  | unknown_style
  | unknown_size
  | unknown_width
  | no_conversion
  | conflicting_conversions(sizes: List<Rank>)
  | no_part(position: Text)
  | unknown_part(position: Text, part: Text)
  | several_parts(position: Text, parts: List<Text>)

// Where a shoe falls in its style's parts list, or why it falls nowhere.
pub type Placement = placed(Fitting) | unplaced(Fault)

pub fn place(catalog: Catalog, style: Style, shoe: Shoe) -> Placement {
  claim every fitting: Fitting {
    (result is :placed(found) and found == fitting)
      == buildable.is_built_as(catalog, style, shoe, fitting)
  }

  scale = catalog.scales.get(shoe.scale) else return :unplaced(:unknown_size)
  from_size = scale.labels.find(shoe.size) else return :unplaced(:unknown_size)
  if not style.widths.has(shoe.width) { return :unplaced(:unknown_width) }
  lookup = Lookup { from_scale: shoe.scale, from_size, to_scale: style.scale }
  match sizes.convert(catalog.conversions, lookup) {
    :exact(size) => :placed(Fitting { size, width: shoe.width })
    :no_entry => :unplaced(:no_conversion)
    :conflict(candidates) => :unplaced(:conflicting_conversions(candidates))
  }
}

fn position_fault(catalog: Catalog, position: Position, fitting: Fitting) -> Fault? {
  claim (result is none) == buildable.is_filled(catalog, position, fitting)

  match position.resolve(fitting) {
    :one(part) => if catalog.parts.has(part) { none } else { :unknown_part(position.name, part) }
    :absent => if position.is_required { :no_part(position.name) } else { none }
    :several(parts) => :several_parts(position.name, parts)
  }
}

pub fn of_shoe(catalog: Catalog, shoe: Shoe) -> List<Fault> {
  claim result.is_empty() == buildable.is_buildable(catalog, shoe)

  style = catalog.styles.get(shoe.style) else return [:unknown_style]
  fitting = match place(catalog, style, shoe) {
    :placed(found) => found
    :unplaced(fault) => return [fault]
  }

  style.positions.filter_map((_, position) => position_fault(catalog, position, fitting))
}
