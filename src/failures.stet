// Gathers the faults of single shoes into failures that span a range of sizes.
import ./catalog { Catalog, Shoe }
import ./faults
import ./orders { FailedShoe, Pairs }
import ./problems { Kind, Problem }
import ./ranges { Range }
import ./sizes { Rank }

// One problem, in every size from the first to the last. Sizes are in the scale of the order.
pub data Failure {
  style: Text,
  factory: Text,
  width: Text,
  scale: Text,
  first_size: Text,
  last_size: Text,
  pairs: Pairs,
  kind: Kind,
  subject: Text?,
  details: List<Detail>,
}

// What's wrong in part of a failure's range. Each last, say, is a different missing tool.
pub data Detail {
  first_size: Text,
  last_size: Text,
  built_sizes: List<Text>,  // what these sizes convert to, if they were converted
  text: Text,
  notes: List<Text> = [],
}

// What the sizes of one range have in common.
data Topic {
  style: Text,
  factory: Text,
  width: Text,
  scale: Text,
  stray_size: Text?,  // A size that's in no scale has no neighbors, so it's a topic of its own.
  kind: Kind,
  subject: Text?,
}

// A topic in one size. A shoe has at most one fault for each kind and subject.
data Hit { pairs: Pairs, built_size: Text?, problem: Problem }

// The result is sorted, so it doesn't depend on the order of the lines that were ordered.
pub fn of(catalog: Catalog, failed: [FailedShoe]) -> List<Failure> {
  var placed = List<(Rank?, Failure)>()
  for topic, hits in hits_by_topic(catalog, failed) {
    labels: List<Text> = if topic.stray_size is some(label) {
      [label]
    } else {
      catalog.scales[topic.scale].labels
    }

    var pairs = List.filled(labels.size, 0)
    for size, hit in hits { pairs[size] = hit.pairs }
    for range in ranges.of(pairs) {
      rank: Rank? = if topic.stray_size is none { range.first } else { none }
      placed.push((rank, failure(topic, labels, hits, range)))
    }
  }

  // Stray sizes go after those that have a rank.
  placed.sort_by(
    ((rank, f)) => (
      (f.style[..], f.factory[..], f.width[..], f.scale[..]),
      (rank is none, rank else 0, f.first_size[..]),
      (Int(f.kind), (f.subject else "")),
    )
  )

  placed.map(((_, each)) => each)
}

fn hits_by_topic(catalog: Catalog, failed: [FailedShoe]) -> Map<Topic, Map<Rank, Hit>> {
  var by_topic = Map<Topic, Map<Rank, Hit>>()
  for each in failed {
    Shoe { style, factory, scale, size, width } = each.shoe
    rank = if catalog.scales.get(scale) is some(known) { known.labels.find(size) } else { none }
    stray_size: Text? = if rank is none { size } else { none }
    built_size = converted_size(catalog, each.shoe)
    for fault in each.faults {
      problem = problems.describe(catalog, each.shoe, fault)
      topic = Topic {
        style,
        factory,
        width,
        scale,
        stray_size,
        kind: problem.kind,
        subject: problem.subject,
      }

      edit hits = by_topic.get_or_insert(topic, Map())
      hits[rank else 0] = Hit { pairs: each.pairs, built_size, problem }
    }
  }

  by_topic
}

fn converted_size(catalog: Catalog, shoe: Shoe) -> Text? {
  style = try catalog.styles.get(shoe.style)
  if style.scale == shoe.scale { return none }
  :placed(fitting) = faults.place(catalog, style, shoe) else return none
  catalog.scales[style.scale].name_of(fitting.size)
}

fn failure(topic: Topic, labels: [Text], hits: Map<Rank, Hit>, range: Range) -> Failure {
  var details = List<Detail>()
  for size in range.first..=range.last {
    hit = hits[size]
    if details.last()?.text != hit.problem.detail {
      details.push(Detail {
        first_size: labels[size],
        last_size: labels[size],
        built_sizes: [],
        text: hit.problem.detail,
        notes: hit.problem.notes,
      })
    }

    edit detail = details[details.size - 1]
    detail.last_size = labels[size]
    if hit.built_size is some(built) { detail.built_sizes.push_unique(built) }
  }

  Failure {
    style: topic.style,
    factory: topic.factory,
    width: topic.width,
    scale: topic.scale,
    first_size: labels[range.first],
    last_size: labels[range.last],
    pairs: range.pairs,
    kind: topic.kind,
    subject: topic.subject,
    details,
  }
}
