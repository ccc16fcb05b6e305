// The parts list, expanded over every shoe of an order.
import csv
import ./catalog { Catalog, Shoe }
import ./faults
import ./orders { Order }
import ./positions { Fitting, Position, lists_nothing, lists_only, lists_several }
import ./specs/faults_spec { is_built_as, is_filled }

// One position of one shoe. A shoe that has no place in a parts list gets one line with no
// position.
data Line { built_size: Text = "", position: Text = "", parts: List<Text> = [], status: Status }

type Status = ok | not_used | missing_part | several_parts | unresolved

const columns: List<Text> = [
  "style", "factory", "scale", "size", "width", "pairs", "built_size", "position", "part", "status",
]

pub fn as_csv(catalog: Catalog, order: Order) -> Text {
  var out = csv.Writer.for_people(',', line_ending: :lf)
  out.write_row(columns)
  for shoe, pairs in order.shoes {
    for line in lines_of(catalog, shoe) {
      out.write_row([
        shoe.style,
        shoe.factory,
        shoe.scale,
        shoe.size,
        shoe.width,
        "{pairs}",
        line.built_size,
        line.position,
        line.parts.join(";"),
        line.status.name,
      ])
    }
  }

  out.take_text()
}

// Whether the line has the position's parts, and the status that goes with them.
spec fn is_true_line(catalog: Catalog, position: Position, fitting: Fitting, line: Line) -> Bool {
  is_empty = line.parts.size == 0 and lists_nothing(position, fitting)
  has_one = line.parts.size == 1 and lists_only(position, fitting, line.parts[0])
  match line.status {
    :ok => has_one and catalog.parts.has(line.parts[0])
    :not_used => is_empty and not position.is_required
    :missing_part =>
      (is_empty and position.is_required) or (has_one and not catalog.parts.has(line.parts[0]))
    :several_parts => lists_several(position, fitting, line.parts)
    :unresolved => false
  }
}

spec fn is_placed(catalog: Catalog, shoe: Shoe) -> Bool {
  catalog.styles.get(shoe.style) is some(style)
    and any fitting: Fitting { is_built_as(catalog, style, shoe, fitting) }
}

fn lines_of(catalog: Catalog, shoe: Shoe) -> List<Line> {
  claim is_placed(catalog, shoe) or result == [Line { status: :unresolved }]
  claim if catalog.styles.get(shoe.style) is some(style) {
    every fitting: Fitting {
      if is_built_as(catalog, style, shoe, fitting) {
        result.map(line => line.position) == style.positions.keys() and every line in result {
          position = style.positions[line.position]
          is_true_line(catalog, position, fitting, line)
            // `expand` and `check` never disagree on whether a position is in order.
            and (line.status is :ok | :not_used) == is_filled(catalog, position, fitting)
        }
      }
    }
  }

  style = catalog.styles.get(shoe.style) else return [Line { status: :unresolved }]
  :placed(fitting) = faults.place(catalog, style, shoe) else return [Line { status: :unresolved }]
  built_size = catalog.scales[style.scale].name_of(fitting.size)
  style.positions.map((name, position) => {
    (parts, status) = contents(catalog, position, fitting)
    Line { built_size, position: name, parts, status }
  })
}

fn contents(catalog: Catalog, position: Position, fitting: Fitting) -> (List<Text>, Status) {
  match position.resolve(fitting) {
    :one(part) => ([part], if catalog.parts.has(part) { :ok } else { :missing_part })
    :absent => ([], if position.is_required { :missing_part } else { :not_used })
    :several(parts) => (parts, :several_parts)
  }
}
