// Finds the molds that serve more than one size or width.
import ./catalog { Catalog }
import ./positions { Fitting, Position, Row, applies }
import ./ranges { Range }
import ./sizes { Scale }

// A mold that's shared in one position, with the rows there whose parts come from it.
pub data SharedMold { name: Text, rows: List<Row> }

// Each of these sizes, in each of these widths.
pub data Block { sizes: List<Range>, widths: List<Text> }

spec fn takes_in(blocks: [Block], fitting: Fitting) -> Bool {
  any block in blocks {
    block.widths.has(fitting.width)
      and any range in block.sizes { range.first <= fitting.size <= range.last }
  }
}

// A mold is shared by one part that serves several sizes or widths in a position, or by several
// parts that come from it.
pub spec fn has_shared_mold(catalog: Catalog, position: Position, part: Str) -> Bool {
  mold = catalog.parts.get(part)?.mold else return false
  any a: Fitting {
    any b: Fitting {
      a != b and serves(catalog, position, mold, a) and serves(catalog, position, mold, b)
    }
  }
}

spec fn serves(catalog: Catalog, position: Position, mold: Str, fitting: Fitting) -> Bool {
  any row in position.rows {
    applies(row, fitting) and catalog.parts.get(row.part)?.mold == mold
  }
}

// Returns none if the part has no mold, or its mold serves one size and width in this position.
pub fn shared(catalog: Catalog, position: Position, part: Str) -> SharedMold? {
  claim (result is not none) == has_shared_mold(catalog, position, part)
  claim if result is some(found) { catalog.parts.get(part)?.mold == found.name }
  claim if result is some(found) {
    every fitting: Fitting {
      is_covered(found.rows, fitting) == serves(catalog, position, found.name, fitting)
    }
  }

  name = try catalog.parts[part].mold
  rows = rows_from(catalog, position, name)
  if cover_several_fittings(rows) { SharedMold { name, rows } } else { none }
}

fn rows_from(catalog: Catalog, position: Position, mold: Str) -> List<Row> {
  position.rows.filter(row => catalog.parts.get(row.part) is some(other) and other.mold == mold)
}

// What the mold serves in these widths, whether or not it was ordered. Widths are put together only
// if it serves the same sizes in each.
pub fn SharedMold.blocks(self, scale: Scale, widths: [Text]) -> List<Block> {
  claim every fitting: Fitting {
    takes_in(result, fitting) == (widths.has(fitting.width) and is_covered(@rows, fitting))
  }

  grid = grid_of(@rows, scale)
  var blocks = List<Block>()
  for at, width in widths {
    invariant every fitting: Fitting {
      takes_in(blocks, fitting) == (widths[..at].has(fitting.width) and is_marked(grid, fitting))
    }

    // These ranges have no gaps, since the mold has to serve every size in them.
    sizes = ranges.of_marks(grid.get(width) else continue, _ => false)
    if blocks.find_where(block => block.sizes == sizes) is some(alike) {
      blocks[alike].widths.push(width)
    } else {
      blocks.push(Block { sizes, widths: [width] })
    }
  }

  blocks
}

// For each width that some row covers, whether each size is covered in it.
type Grid = Map<Text, List<Bool>>

spec fn is_marked(grid: Grid, fitting: Fitting) -> Bool {
  grid.get(fitting.width) is some(marks) and ranges.is_marked(marks, fitting.size)
}

fn grid_of(rows: [Row], scale: Scale) -> Grid {
  claim every fitting: Fitting { is_marked(result, fitting) == is_covered(rows, fitting) }

  var grid: Grid = Map()
  for row in rows { mark(edit grid, row, scale) }

  grid
}

fn mark(edit grid: Grid, row: Row, scale: Scale) {
  claim every fitting: Fitting {
    is_marked(grid, fitting) == (is_marked(old grid, fitting) or applies(row, fitting))
  }

  for at, width in row.widths {
    invariant every fitting: Fitting {
      is_marked(grid, fitting)
        == (is_marked(old grid, fitting)
          or (row.first <= fitting.size <= row.last and row.widths[..at].has(fitting.width)))
    }

    edit marks = grid.get_or_insert_by(width, () => List.filled(scale.labels.size, false))
    marks[row.first..row.last + 1].fill(true)
  }
}

spec fn is_covered(rows: [Row], fitting: Fitting) -> Bool {
  any row in rows { applies(row, fitting) }
}

fn cover_several_fittings(rows: [Row]) -> Bool {
  claim result == any a: Fitting {
    any b: Fitting { a != b and is_covered(rows, a) and is_covered(rows, b) }
  }

  head = rows.first() else return false
  one = Fitting { size: head.first, width: head.widths[0] }
  prove every row in rows {
    every width in row.widths {
      is_covered(rows, Fitting { size: row.first, width })
        and is_covered(rows, Fitting { size: row.last, width })
    }
  }

  rows.any(
    row => row.first != one.size
      or row.last != one.size
      or row.widths.any(width => width != one.width)
  )
}
