// Reads an order from its CSV file.
import csv
import ./catalog { Shoe }
import ./orders { Order, Pairs }
import ./sheets { Mistake, Name, Sheet }

data OrderLine { style: Name, factory: Name, scale: Name, size: Name, width: Name, pairs: Pairs }
OrderLine is csv.Csv

fn OrderLine.shoe(self) -> Shoe {
  Shoe { style: @style, factory: @factory, scale: @scale, size: @size, width: @width }
}

// Names that the catalog doesn't know are accepted here, so that their pairs are reported.
pub fn read(sheet: Sheet) -> Order {
  var order = Order()
  sheet.each_row<OrderLine>(line => add_line(edit order, line))
  order
}

// Every cell of an order's file, apart from its blank rows.
pub data OrderCells { header: List<Text>, factory_column: Size, lines: List<Line> }
pub data Line { shoe: Shoe, pairs: Pairs, cells: List<Text> }

// Reads the order as `read` does, and also keeps its cells, which takes more time and memory.
pub fn read_with_cells(sheet: Sheet) -> (Order, OrderCells) {
  var order = Order(), lines = List<Line>()
  header = sheet.each_row_with_cells<OrderLine>((line, cells) => {
    add_line(edit order, line)
    lines.push(Line { shoe: line.shoe(), pairs: line.pairs, cells })
  })

  (order, OrderCells { header: header.cells, factory_column: header.places["factory"], lines })
}

fn add_line(edit order: Order, line: OrderLine) {
  order.add(line.shoe(), line.pairs) catch orders.TooManyPairs {} {
    fail Mistake { message: "the order has too many pairs to count" }
  }
}
