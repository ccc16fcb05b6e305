// Finds the molds that serve more than one size or width.
import ./catalog { Catalog, Style }
import ./positions { Position }
import ./ranges

// What a shared mold serves, whether or not it was ordered.
pub data Sharing { mold: Text, sizes: List<Text>, widths: List<Text> }

// Returns none if the part has no mold, or its mold serves one size and width in this position.
// A mold is shared by one part that serves several, or by several parts that come from it.
pub fn sharing(catalog: Catalog, style: Style, position: Position, part: Str) -> Sharing? {
  mold = try catalog.parts[part].mold
  rows =
    position.rows.filter(row => catalog.parts.get(row.part) is some(other) and other.mold == mold)
  scale = catalog.scales[style.scale]
  var served = List.filled(scale.labels.size, 0)  // 1 for each size that the mold serves
  for row in rows {
    for size in row.first..=row.last { served[size] = 1 }
  }

  widths = style.widths.filter(width => rows.any(row => row.widths.has(width)))
  if served.sum() == 1 and widths.size == 1 { return none }
  Sharing {
    mold,
    sizes: ranges.of(served).map(range => scale.span(range.first, range.last)),
    widths,
  }
}
