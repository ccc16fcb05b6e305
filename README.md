# Shoe Parts Across Sizes

Expands a shoe's parts list over every ordered size and width, and finds missing parts, mismatched
shared molds and factories that lack the right tooling. SPEC.md has the brief.
