// Reads the CSV files that the footwear group supplies, and says where one is wrong.
import csv
import unicode

// Names are printed in reports, so they can't hold anything that a terminal would act on.
pub type Name = Text
  where not it.is_blank(), "can't be blank",
    it.chars.all(c => not c.is_unsafe_to_print()), "can't hold a control character"

// A file's contents, and what to call it in a message.
pub data Sheet { name: Text, text: Text }

// What's wrong with a row, before it's known where that row is.
pub data Mistake { message: Text }

pub fn unknown(kind: Str, name: Str, file: Str) -> Mistake {
  Mistake { message: "{kind} {name} isn't in {file}" }
}

pub fn repeated(kind: Str, name: Str) -> Mistake {
  Mistake { message: "{kind} {name} is already on an earlier line" }
}

pub data BadInput { file: Text, line: Int, message: Text }

// A file's first row as it was written, and where each column that was asked for is in it.
pub data Header { cells: List<Text>, places: Map<Text, Size> }

// Passes each row to `handle`. Columns are found by name, and those that T lacks are ignored.
pub fn Sheet.each_row<T: csv.Csv + Owned>(self, handle: fn(T) fails Mistake) {
  _ = @each_row_with_cells<T>((record, _) => handle(record))
}

// Also passes all of the row's cells as they were written, and returns the header.
pub fn Sheet.each_row_with_cells<T: csv.Csv + Owned>(
  self,
  handle: fn(T, [Text]) fails Mistake,
) -> Header {
  var reader = csv.reader(@text, ',')
  {
    header: List<Text> = if next_filled_row(edit reader) { reader.row } else { [] }
    columns = csv.column_names<T>()
    places = Map.of(columns, column => (column, place_of(column, header)))
    while next_filled_row(edit reader) {
      if reader.row.size != header.size {
        fail Mistake { message: "a row has a different number of cells than the header" }
      }

      cells = places.map((_, at) => "{unicode.trim(reader.row[at])}")
      handle(record_of<T>(columns, cells), reader.row)
    }

    Header { cells: header, places }
  } catch failure {
    line = reader.line
    fail match failure {
      csv.ParseError(e) => BadInput { file: @name, line: e.line, message: "{e.kind.message()}" }
      csv.RecordError(e) => BadInput { file: @name, line, message: "{e.column}: {e.message}" }
      Mistake(e) => BadInput { file: @name, line, message: e.message }
    }
  }
}

// Passes over blank rows, which a spreadsheet saves as ",,". Returns false at the end of the file.
fn next_filled_row(edit reader: csv.Reader) -> Bool {
  while reader.next() {
    if reader.row.any(cell => looks_like_dittos(cell)) {
      fail Mistake {
        message: "a cell of several lines begins with a line break or a comma "
          + `(is a lone " used as a ditto mark?)`,
      }
    }

    if not reader.row.all(cell => cell.is_blank()) { return true }
  }

  false
}

// To CSV, two lone quotes on different lines enclose one cell, which swallows the rows between
// them. That cell begins with whatever ended the first quote's own.
fn looks_like_dittos(cell: Str) -> Bool {
  if not cell.has('\n') and not cell.has('\r') { return false }
  for c in cell.chars {
    if c is '\n' | '\r' | ',' { return true }
    if not c.is_space() { break }
  }

  false
}

fn place_of(column: Text, header: [Text]) -> Size {
  place = find_column(column, header) else fail Mistake { message: "there's no column {column}" }
  if find_column(column, header[place + 1..]) is not none {
    fail Mistake { message: "two columns have the same name" }
  }

  place
}

fn find_column(column: Str, header: [Text]) -> Size? {
  header.find_where(name => unicode.trim(name).lower_ascii() == column)
}

// The csv module only decodes what it has read, so the cells go back through a file of one row.
fn record_of<T: csv.Csv + Owned>(columns: [Text], cells: [Text]) -> T {
  var text = ""
  csv.add_exact_row(edit text, columns, ',')
  csv.add_exact_row(edit text, cells, ',')
  var reader = csv.named_reader(text, ',')
  if not reader.next() { panic("a row was just written") }
  reader.decode<T>()
}
