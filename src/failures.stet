// Gathers the faults of single shoes into failures that span a range of sizes.
//
// Say that Leon lacks the mold for Trail's outsole, in US 10 to 10.5 and width D. Then:
// - A Fault (faults.stet) is what's found for one shoe, with all its particulars: SOLE-10 needs
//   MOLD-10. wording.stet puts it into words.
// - A Diagnosis (complaints.stet) is the kind and subject that it's reported under: missing
//   tooling, in the outsole.
// - A Complaint (complaints.stet) says that one shoe has a fault of that kind and subject. It can
//   be tried on a size that wasn't ordered, to see whether a range may run over it.
// - A Topic (hits.stet) is a complaint without its size, so US 10 and 10.5 have the same one.
// - A Hit (hits.stet) is a topic in one ordered size, with its pairs and its fault's words.
// - A Failure is a topic in a range of sizes, which is one entry of the report.
part proofs/failures

import ./catalog { Catalog, Shoe }
import ./complaints { Complaint, Kind }
import ./hits { Hits, Topic, is_in_place, key_of, topic_of }
import ./orders { FailedShoe, Order, Pairs }
import ./ranges { Range }
import ./series { Series }
import ./sizes
import ./specs/complaints_spec { is_justified }
import ./specs/failures_spec {
  are_true_and_apart, complaint_in, could_grow, is_due, is_reported, is_true_account, is_true_range,
  makes, sizes_of,
}
import ./wording

// One topic, in every size from the first to the last. Sizes are in the scale of the order.
pub data Failure {
  style: Text,
  factory: Text,
  width: Text,
  scale: Text,
  first_size: Text,
  last_size: Text,
  pairs: Pairs,
  kind: Kind,
  subject: Text?,
  details: List<Detail>,
}

// What's wrong in part of a failure's range. Each last, say, is a different missing tool.
pub data Detail {
  first_size: Text,
  last_size: Text,
  built_sizes: List<Text>,  // what these sizes convert to, if they were converted
  text: Text,
  notes: List<Text> = [],
}

// The result is sorted, so it doesn't depend on the order of the lines that were ordered.
pub fn of(catalog: Catalog, failed: [FailedShoe], order: ProofOnly<Order>) -> List<Failure> {
  proved require order.fails_as(catalog, failed)
  claim is_true_account(catalog, order, result)

  var listed = List<Failure>()
  by_topic = hits.by_topic(catalog, failed, order)
  for topic, found in by_topic {
    invariant are_true_and_apart(catalog, order, listed)
    invariant every complaint: Complaint {
      is_reported(catalog, order, listed, complaint)
        == (is_due(catalog, order, complaint) and not _rest.has(topic_of(catalog, complaint)))
    }

    more = of_topic(catalog, topic, found, order)
    proof join(catalog, order, listed, more)
    listed.append(more)
  }

  // Stray sizes go after those that have a rank.
  listed.sort_by(f => {
    rank = catalog.rank_of(f.scale, f.first_size)
    (
      (f.style[..], f.factory[..], f.width[..], f.scale[..]),
      (rank is none, rank else 0, f.first_size[..]),
      (Int(f.kind), (f.subject else "")),
    )
  })

  listed
}

fn of_topic(catalog: Catalog, topic: Topic, found: Hits, order: ProofOnly<Order>) -> List<Failure> {
  proved require are_hits_of(catalog, order, topic, found)
  claim are_true_and_apart(catalog, order, result)
  claim every complaint: Complaint {
    is_reported(catalog, order, result, complaint)
      == (is_due(catalog, order, complaint) and topic_of(catalog, complaint) == topic)
  }

  labels: List<Text> = if topic.stray_size is some(label) {
    [label]
  } else {
    catalog.scales[topic.series.scale].labels
  }

  runs = ranges.of(found, size => topic.complaint(labels[size]).holds(catalog))

  // `holds` answers as the definition does, so these are also the definition's runs.
  prove every range in runs {
    ranges.is_run(size => found.has(size), size => is_justified_at(catalog, topic, size), range)
  }

  prove every range in runs {
    ranges.is_whole(size => found.has(size), size => is_justified_at(catalog, topic, size), range)
  }

  listed = runs.map(range => failure(catalog, topic, labels, found, range))
  proof runs_are_topic(catalog, order, topic, found, runs, listed)
  listed
}

fn failure(catalog: Catalog, topic: Topic, labels: [Text], found: Hits, range: Range) -> Failure {
  claim is_made_from(topic, labels, found, range, result)

  Failure {
    style: topic.series.style,
    factory: topic.series.factory,
    width: topic.series.width,
    scale: topic.series.scale,
    first_size: labels[range.first],
    last_size: labels[range.last],
    pairs: range.pairs(found, hit => hit.pairs),
    kind: topic.kind,
    subject: topic.subject,
    details: details_of(catalog, topic, labels, found, range),
  }
}

fn details_of(
  catalog: Catalog,
  topic: Topic,
  labels: [Text],
  found: Hits,
  range: Range,
) -> List<Detail> {
  var details = List<Detail>(), previous = range.first
  for size in range.first..=range.last {
    hit = found.get(size) else continue  // That size wasn't ordered.
    words = hit.words
    goes_on = details.last()?.text == words
      and labels[previous + 1..size].all(
        label => words_for(catalog, topic.complaint(label)) == words
      )
    previous = size
    if not goes_on {
      details.push(Detail {
        first_size: labels[size],
        last_size: labels[size],
        built_sizes: [],
        text: words,
        notes: hit.notes,
      })
    }

    edit detail = details[details.size - 1]
    detail.last_size = labels[size]
    if hit.built_size is some(built) { detail.built_sizes.push_unique(built) }
  }

  details
}

// The words for what's wrong with the shoe in the complaint's position or fit, if anything is.
fn words_for(catalog: Catalog, complaint: Complaint) -> Text? {
  wording.of_fault(catalog, complaint.shoe, try complaint.fault(catalog))
}
