// Gathers the faults of single shoes into failures that span a range of sizes.
import ./catalog { Catalog }
import ./hits { Hits, Topic }
import ./orders { FailedShoe, Order, Pairs }
import ./problems { Kind }
import ./ranges { Range }
import ./sizes { Rank }

// One problem, in every size from the first to the last. Sizes are in the scale of the order.
pub data Failure {
  style: Text,
  factory: Text,
  width: Text,
  scale: Text,
  first_size: Text,
  last_size: Text,
  pairs: Pairs,
  kind: Kind,
  subject: Text?,
  details: List<Detail>,
}

// What's wrong in part of a failure's range. Each last, say, is a different missing tool.
pub data Detail {
  first_size: Text,
  last_size: Text,
  built_sizes: List<Text>,  // what these sizes convert to, if they were converted
  text: Text,
  notes: List<Text> = [],
}

// The result is sorted, so it doesn't depend on the order of the lines that were ordered.
pub fn of(catalog: Catalog, failed: [FailedShoe], order: ProofOnly<Order>) -> List<Failure> {
  proved require order.fails_as(catalog, failed)

  var placed = List<(Rank?, Failure)>()
  for topic, sizes in hits.by_topic(catalog, failed, order) {
    labels: List<Text> = if topic.stray_size is some(label) {
      [label]
    } else {
      catalog.scales[topic.scale].labels
    }

    var pairs = List.filled(labels.size, 0)
    for size, hit in sizes { pairs[size] = hit.pairs }
    for range in ranges.of(pairs) {
      rank: Rank? = if topic.stray_size is none { range.first } else { none }
      placed.push((rank, failure(topic, labels, sizes, range)))
    }
  }

  // Stray sizes go after those that have a rank.
  placed.sort_by(
    ((rank, f)) => (
      (f.style[..], f.factory[..], f.width[..], f.scale[..]),
      (rank is none, rank else 0, f.first_size[..]),
      (Int(f.kind), (f.subject else "")),
    )
  )

  placed.map(((_, each)) => each)
}

fn failure(topic: Topic, labels: [Text], sizes: Hits, range: Range) -> Failure {
  var details = List<Detail>()
  for size in range.first..=range.last {
    hit = sizes[size]
    if details.last()?.text != hit.problem.detail {
      details.push(Detail {
        first_size: labels[size],
        last_size: labels[size],
        built_sizes: [],
        text: hit.problem.detail,
        notes: hit.problem.notes,
      })
    }

    edit detail = details[details.size - 1]
    detail.last_size = labels[size]
    if hit.built_size is some(built) { detail.built_sizes.push_unique(built) }
  }

  Failure {
    style: topic.style,
    factory: topic.factory,
    width: topic.width,
    scale: topic.scale,
    first_size: labels[range.first],
    last_size: labels[range.last],
    pairs: range.pairs,
    kind: topic.kind,
    subject: topic.subject,
    details,
  }
}
