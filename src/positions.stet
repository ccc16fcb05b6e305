// A style's parts list, and how one size and width picks a part from it.
import ./sizes { Rank }

// A size, in the style's own scale, together with a width.
pub data Fitting { size: Rank, width: Text }

// One row of a parts list: this part serves the sizes from `first` to `last` in these widths.
pub data Row { first: Rank, last: Rank, widths: List<Text>, part: Text }
  where first <= last, not widths.is_empty()

// A place in the shoe that a part fills, such as the outsole.
pub data Position { is_required: Bool, rows: List<Row> = [] }

pub type Resolution = one(Text) | absent | several(List<Text>)

// Whether some row of the position gives this part to this size and width.
pub spec fn lists(position: Position, fitting: Fitting, part: Str) -> Bool {
  any row in position.rows { applies(row, fitting) and row.part == part }
}

// Whether the position's rows give this part to this size and width, and give no other.
pub spec fn lists_only(position: Position, fitting: Fitting, part: Str) -> Bool {
  lists(position, fitting, part) and every row in position.rows {
    if applies(row, fitting) { row.part == part }
  }
}

pub spec fn lists_nothing(position: Position, fitting: Fitting) -> Bool {
  every row in position.rows { not applies(row, fitting) }
}

// Whether the rows give different parts, and `parts` has all of those and no others.
pub spec fn lists_several(position: Position, fitting: Fitting, parts: [Text]) -> Bool {
  any part in parts { part != parts[0] }
    and every part in parts { lists(position, fitting, part) }
    and every row in position.rows {
      if applies(row, fitting) { parts.has(row.part) }
    }
}

pub spec fn applies(row: Row, fitting: Fitting) -> Bool {
  fitting.size >= row.first
    and fitting.size <= row.last
    and any width in row.widths { width == fitting.width }
}

fn Row.covers(self, fitting: Fitting) -> Bool {
  claim result == applies(self, fitting)

  @first <= fitting.size <= @last and @widths.has(fitting.width)
}

// Rows that overlap are only a conflict if they name different parts.
pub fn Position.resolve(self, fitting: Fitting) -> Resolution {
  claim (result is :absent) == lists_nothing(self, fitting)
  claim every part: Text {
    (result is :one(found) and found == part) == lists_only(self, fitting, part)
  }

  claim if result is :several(parts) { lists_several(self, fitting, parts) }

  first = @rows.first_where(row => row.covers(fitting)) else return :absent
  if @rows.all(row => not row.covers(fitting) or row.part == first.part) { return :one(first.part) }
  parts = @rows.filter(row => row.covers(fitting)).map(row => row.part)
  prove every part in parts { lists(self, fitting, part) }
  prove every row in @rows {
    if applies(row, fitting) { parts.has(row.part) }
  }

  distinct = Set.of(parts).keys().sorted()
  prove every part in parts { distinct.has(part) }
  prove every part in distinct { parts.has(part) }
  :several(distinct)
}
