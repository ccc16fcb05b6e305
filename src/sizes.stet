// Size scales, and the tables that convert between them. A size is a label and not a number, so
// there's nothing to round or interpolate, and scales such as 12K, 13K, 1, 2 work like any other.
part proofs/sizes

// A size's place in its scale, where the smallest is 0.
pub type Rank = Size

pub data Scale {
  name: Text,
  labels: List<Text>,  // from the smallest size to the largest
} where Set.of(labels).size == labels.size

pub fn Scale.name_of(self, size: Rank) -> Text { "{@name} {@labels[size]}" }

pub fn Scale.span(self, first: Rank, last: Rank) -> Text {
  span_name(@name, @labels[first], @labels[last])
}

// This spells out "to", since a label may have a dash of its own.
pub fn span_name(scale: Str, first: Str, last: Str) -> Text {
  if first == last { "{scale} {first}" } else { "{scale} {first} to {last}" }
}

// What a conversion table is asked: which size of `to_scale` is this one?
pub data Lookup { from_scale: Text, from_size: Rank, to_scale: Text }

// The answers that the supplied tables give. Tables can repeat or contradict each other.
pub type Conversions = Map<Lookup, List<Rank>>

pub type Conversion = exact(Rank) | no_entry | conflict(List<Rank>)

// Whether the tables give `size` as the answer, and give no other.
pub spec fn converts_to(tables: Conversions, lookup: Lookup, size: Int) -> Bool {
  if lookup.from_scale == lookup.to_scale { return size == lookup.from_size }
  tables.get(lookup) is some(entries)
    and entries.size > 0
    and every entry in entries { entry == size }
}

pub spec fn has_no_entry(tables: Conversions, lookup: Lookup) -> Bool {
  lookup.from_scale != lookup.to_scale
    and (tables.get(lookup) is not some(entries) or entries.size == 0)
}

// Whether the tables give different answers, and `answers` has all of those and no others.
pub spec fn has_conflict(tables: Conversions, lookup: Lookup, answers: [Rank]) -> Bool {
  entries = tables.get(lookup) else return false
  lookup.from_scale != lookup.to_scale
    and any entry in entries { entry != entries[0] }
    and every entry in entries { answers.has(entry) }
    and every answer in answers { entries.has(answer) }
}

pub fn convert(tables: Conversions, lookup: Lookup) -> Conversion {
  claim every size: Int {
    (result is :exact(found) and found == size) == converts_to(tables, lookup, size)
  }

  claim (result is :no_entry) == has_no_entry(tables, lookup)
  claim if result is :conflict(answers) { has_conflict(tables, lookup, answers) }

  if lookup.from_scale == lookup.to_scale { return :exact(lookup.from_size) }
  entries = tables.get(lookup) else return :no_entry
  first = entries.first() else return :no_entry
  if entries.all(entry => entry == first) { return :exact(first) }
  :conflict(Set.of(entries).keys().sorted())
}
