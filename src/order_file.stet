// Reads an order from its CSV file.
import csv
import ./catalog { Shoe }
import ./orders { Order, Pairs }
import ./sheets { Mistake, Name, Sheet }

data OrderLine { style: Name, factory: Name, scale: Name, size: Name, width: Name, pairs: Pairs }
OrderLine is csv.Csv

// Names that the catalog doesn't know are accepted here, so that their pairs are reported.
pub fn read(sheet: Sheet) -> Order {
  var order = Order()
  sheet.each_row<OrderLine>(line => {
    OrderLine { style, factory, scale, size, width, pairs } = line
    order.add(Shoe { style, factory, scale, size, width }, pairs) catch orders.TooManyPairs {} {
      fail Mistake { message: "the order has too many pairs to count" }
    }
  })

  order
}
