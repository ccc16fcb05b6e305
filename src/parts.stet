// The parts that actually exist, with their measurements and the tools that make them.

// Exact, so that a fit right at its limit is never decided by a rounding error.
pub type Millimeters = Decimal(3)
pub type Length = Millimeters where it >= 0

pub data Part {
  mold: Text? = none,
  other_tools: List<Text> = [],  // such as cutting dies, or the last itself
  dimensions: Map<Text, Length> = Map(),
}

// The names of the tools that a factory has.
pub type Tooling = Set<Text>

pub spec fn can_make(tooling: Tooling, part: Part) -> Bool {
  (part.mold is not some(mold) or tooling.has(mold))
    and every tool in part.other_tools { tooling.has(tool) }
}

pub fn Part.missing_tools(self, tooling: Tooling) -> List<Text> {
  claim result.is_empty() == can_make(tooling, self)

  var missing = @other_tools.filter(tool => not tooling.has(tool))
  if @mold is some(mold) and not tooling.has(mold) and not missing.has(mold) {
    missing.insert(0, mold)
  }

  missing
}
