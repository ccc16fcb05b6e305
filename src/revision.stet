// The order as it was written, with the moves made in it.
import csv
import ./catalog { Shoe }
import ./moves { PlannedShoe }
import ./order_file { Line, OrderCells }

// Unlike `expand`, this puts no mark before a formula, since every cell has to keep its text.
pub fn as_csv(written: OrderCells, planned: [PlannedShoe]) -> Text {
  var out = csv.Writer.for_programs(',', line_ending: :lf)
  for row in rows_of(written, planned) { out.write_row(row) }
  out.take_text()
}

spec fn is_moved_to(planned: [PlannedShoe], shoe: Shoe, factory: Text) -> Bool {
  any each in planned { each.shoe == shoe and each.fate == :moved(factory) }
}

// Whether the line has pairs of a moved shoe.
spec fn is_moved(planned: [PlannedShoe], line: Line) -> Bool {
  line.pairs > 0 and any each in planned { each.shoe == line.shoe and each.fate is :moved(_) }
}

// No cell changes but the factory of a moved shoe, which is then the one that it goes to.
spec fn is_revision(planned: [PlannedShoe], line: Line, factory_column: Int, row: [Text]) -> Bool {
  row.size == line.cells.size and every column, cell in row {
    if column == factory_column and is_moved(planned, line) {
      is_moved_to(planned, line.shoe, cell)
    } else {
      cell == line.cells[column]
    }
  }
}

fn rows_of(written: OrderCells, planned: [PlannedShoe]) -> List<List<Text>> {
  claim result.size == written.lines.size + 1 and result[0] == written.header
  claim every at, line in written.lines {
    is_revision(planned, line, written.factory_column, result[at + 1])
  }

  destinations = destinations_of(planned)
  var rows: List<List<Text>> = [written.header]
  for line in written.lines {
    var cells = copy line.cells
    if line.pairs > 0 and destinations.get(line.shoe) is some(to) {
      cells[written.factory_column] = to
    }

    rows.push(cells)
  }

  rows
}

fn destinations_of(planned: [PlannedShoe]) -> Map<Shoe, Text> {
  claim every shoe, to in result { is_moved_to(planned, shoe, to) }
  claim every each in planned { each.fate is not :moved(_) or result.has(each.shoe) }

  var destinations = Map<Shoe, Text>()
  for each in planned {
    if each.fate is :moved(to) { destinations[each.shoe] = to }
  }

  destinations
}
