// The parts list, expanded over every shoe of an order.
import csv
import ./catalog { Catalog, Shoe }
import ./faults
import ./orders { Order }
import ./positions { Fitting, Position }

// One position of one shoe. A shoe that has no place in a parts list gets one line with no
// position.
data Line { built_size: Text = "", position: Text = "", parts: List<Text> = [], status: Status }

type Status = ok | not_used | missing_part | several_parts | unresolved

const columns: List<Text> = [
  "style", "factory", "scale", "size", "width", "pairs", "built_size", "position", "part", "status",
]

pub fn as_csv(catalog: Catalog, order: Order) -> Text {
  var out = csv.Writer.for_people(',', line_ending: :lf)
  out.write_row(columns)
  for shoe, pairs in order.shoes {
    for line in lines_of(catalog, shoe) {
      out.write_row([
        shoe.style,
        shoe.factory,
        shoe.scale,
        shoe.size,
        shoe.width,
        "{pairs}",
        line.built_size,
        line.position,
        line.parts.join(";"),
        line.status.name,
      ])
    }
  }

  out.take_text()
}

fn lines_of(catalog: Catalog, shoe: Shoe) -> List<Line> {
  style = catalog.styles.get(shoe.style) else return [Line { status: :unresolved }]
  :placed(fitting) = faults.place(catalog, style, shoe) else return [Line { status: :unresolved }]
  built_size = catalog.scales[style.scale].name_of(fitting.size)
  style.positions.map((name, position) => {
    (parts, status) = contents(catalog, position, fitting)
    Line { built_size, position: name, parts, status }
  })
}

fn contents(catalog: Catalog, position: Position, fitting: Fitting) -> (List<Text>, Status) {
  match position.resolve(fitting) {
    :one(part) => ([part], if catalog.parts.has(part) { :ok } else { :missing_part })
    :absent => ([], if position.is_required { :missing_part } else { :not_used })
    :several(parts) => (parts, :several_parts)
  }
}
