// Everything that the footwear group supplies, apart from the order.
import ./fits { Fit }
import ./parts { Part, Tooling }
import ./positions { Position }
import ./sizes { Conversions, Rank, Scale }

// A model of shoe. Its parts list is written in one scale, which ordered sizes are converted to.
pub data Style {
  scale: Text,
  widths: List<Text>,
  positions: Map<Text, Position> = Map(),
  fits: Map<Text, Fit> = Map(),
}
  where every _, fit in fits {
    positions.has(fit.first.position) and positions.has(fit.second.position)
  }

// Each map is keyed by name.
pub data Catalog {
  scales: Map<Text, Scale> = Map(),
  conversions: Conversions = Map(),
  styles: Map<Text, Style> = Map(),
  parts: Map<Text, Part> = Map(),
  factories: Map<Text, Tooling> = Map(),
}

// Returns none if the scale is unknown, or has no such size.
pub fn Catalog.rank_of(self, scale: Str, size: Str) -> Rank? {
  (try @scales.get(scale)).labels.find(size)
}

// One kind of shoe, in the words of the order. Any of these names may be unknown to the catalog.
pub data Shoe { style: Text, factory: Text, scale: Text, size: Text, width: Text }
