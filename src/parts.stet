// The parts that actually exist, with their measurements and the tools that make them.

// Exact, so that a fit right at its limit is never decided by a rounding error.
pub type Millimeters = Decimal(3)
pub type Length = Millimeters where it >= 0

pub data Part {
  mold: Text? = none,
  other_tools: List<Text> = [],  // such as cutting dies, or the last itself
  dimensions: Map<Text, Length> = Map(),
}

// The names of the tools that a factory has.
pub type Tooling = Set<Text>

pub spec fn can_make(tooling: Tooling, part: Part) -> Bool {
  (part.mold is not some(mold) or tooling.has(mold))
    and every tool in part.other_tools { tooling.has(tool) }
}

// Whether `tools` has all that the part needs and the factory lacks, and nothing else.
pub spec fn are_lacking(tooling: Tooling, part: Part, tools: [Text]) -> Bool {
  every tool in tools {
    (part.mold == tool or part.other_tools.has(tool)) and not tooling.has(tool)
  }
    and (part.mold is not some(mold) or tooling.has(mold) or tools.has(mold))
    and every tool in part.other_tools { tooling.has(tool) or tools.has(tool) }
}

pub fn Part.missing_tools(self, tooling: Tooling) -> List<Text> {
  claim result.is_empty() == can_make(tooling, self)
  claim are_lacking(tooling, self, result)

  var missing = @other_tools.filter(tool => not tooling.has(tool))
  if @mold is some(mold) and not tooling.has(mold) and not missing.has(mold) {
    missing.insert(0, mold)
  }

  missing
}
