// Reads the CSV files that the footwear group supplies, and says where one is wrong.
import csv

// Names are printed in reports, so they can't hold anything that a terminal would act on.
pub type Name = Text
  where not it.is_empty(), "can't be blank",
    it.chars.all(c => not c.is_unsafe_to_print()), "can't hold a control character"

// A file's contents, and what to call it in a message.
pub data Sheet { name: Text, text: Text }

// What's wrong with a row, before it's known where that row is.
pub data Mistake { message: Text }

pub data BadInput { file: Text, line: Int, message: Text }

// Passes each row to `handle`. Columns are found by name, and those that T lacks are ignored.
pub fn Sheet.each_row<T: csv.Csv + Owned>(self, handle: fn(T) fails Mistake) {
  var line = 1
  {
    var reader = csv.named_reader(@text, ',')
    reader.rename_columns(name => name.trim().lower_ascii())
    for column in csv.column_names<T>() {
      if not reader.names.has(column) { fail Mistake { message: "there's no column {column}" } }
    }

    while reader.next() {
      line = reader.line
      if reader.row.all(cell => cell.is_blank()) { continue }  // A spreadsheet saves these as ",,".
      handle(reader.decode<T>(csv.RecordOptions { trim_cells: true }))
    }
  } catch failure {
    fail match failure {
      csv.ParseError(e) => BadInput { file: @name, line: e.line, message: "{e.kind.message()}" }
      csv.RecordError(e) => BadInput { file: @name, line, message: "{e.column}: {e.message}" }
      Mistake(e) => BadInput { file: @name, line, message: e.message }
    }
  }
}
