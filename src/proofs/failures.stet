// Why a run of sizes with hits is a true range. None of this runs.
part of failures

spec fn labels_of(catalog: Catalog, topic: Topic) -> [Text] {
  if topic.stray_size is some(label) { return [label] }
  if catalog.scales.get(topic.series.scale) is some(scale) { scale.labels } else { [] }
}

spec fn complaint_at(topic: Topic, size: Text) -> Complaint {
  Series { style, factory, width, scale } = topic.series
  shoe = Shoe { style, factory, scale, size, width }
  Complaint { shoe, kind: topic.kind, subject: topic.subject }
}

spec fn is_justified_at(catalog: Catalog, topic: Topic, key: Int) -> Bool {
  labels_of(catalog, topic).get(key) is some(label)
    and is_justified(catalog, complaint_at(topic, label))
}

// Only a size that's in no scale is a stray.
spec fn is_possible(catalog: Catalog, topic: Topic) -> Bool {
  topic.stray_size is not some(label) or catalog.rank_of(topic.series.scale, label) is none
}

spec fn are_hits_of(catalog: Catalog, order: Order, topic: Topic, found: Hits) -> Bool {
  is_possible(catalog, topic)
    and every key, hit in found { is_in_place(catalog, order, topic, key, hit.pairs) }
    and every complaint: Complaint {
      if topic_of(catalog, complaint) == topic {
        found.has(key_of(catalog, complaint.shoe)) == is_due(catalog, order, complaint)
      }
    }
}

spec fn is_within(
  catalog: Catalog,
  order: Order,
  topic: Topic,
  range: Range,
  complaint: Complaint,
) -> Bool {
  order.shoes.has(complaint.shoe)
    and topic_of(catalog, complaint) == topic
    and range.first <= key_of(catalog, complaint.shoe) <= range.last
}

spec fn pairs_at(found: Hits, key: Int) -> Int {
  if found.get(key) is some(hit) { hit.pairs } else { 0 }
}

spec fn is_made_from(
  topic: Topic,
  labels: [Text],
  found: Hits,
  range: Range,
  made: Failure,
) -> Bool {
  made.style == topic.series.style
    and made.factory == topic.series.factory
    and made.width == topic.series.width
    and made.scale == topic.series.scale
    and made.kind == topic.kind
    and made.subject == topic.subject
    and labels.get(range.first) == made.first_size
    and labels.get(range.last) == made.last_size
    and made.pairs == range_list(range.first, range.last + 1).sum(key => pairs_at(found, key))
}

// A topic's labels and its complaints match one for one.
proof fn keys_are_labels(catalog: Catalog, topic: Topic) {
  require is_possible(catalog, topic)
  claim every key, label in labels_of(catalog, topic) {
    topic_of(catalog, complaint_at(topic, label)) == topic
      and key_of(catalog, complaint_at(topic, label).shoe) == key
  }

  claim every complaint: Complaint {
    if topic_of(catalog, complaint) == topic {
      labels_of(catalog, topic).get(key_of(catalog, complaint.shoe)) == complaint.shoe.size
        and complaint_at(topic, complaint.shoe.size) == complaint
    }
  }
}

proof fn hits_are_due(catalog: Catalog, order: Order, topic: Topic, found: Hits) {
  require are_hits_of(catalog, order, topic, found)
  claim every key, _ in found { key < labels_of(catalog, topic).size }
  claim every key, label in labels_of(catalog, topic) {
    complaint = complaint_at(topic, label)
    found.has(key) == is_due(catalog, order, complaint)
      and (not found.has(key) or order.shoes.get(complaint.shoe) == found[key].pairs)
  }

  keys_are_labels(catalog, topic)
}

proof fn sizes_are_labels(
  catalog: Catalog,
  topic: Topic,
  found: Hits,
  range: Range,
  made: Failure,
) {
  require is_made_from(topic, labels_of(catalog, topic), found, range, made),
    range.first <= range.last
  claim sizes_of(catalog, made) == labels_of(catalog, topic)[range.first..range.last + 1]
}

proof fn whole_run_cannot_grow(
  catalog: Catalog,
  order: Order,
  topic: Topic,
  found: Hits,
  range: Range,
  made: Failure,
) {
  require are_hits_of(catalog, order, topic, found)
  require ranges.is_whole(
    size => found.has(size),
    size => is_justified_at(catalog, topic, size),
    range,
  )
  require is_made_from(topic, labels_of(catalog, topic), found, range, made)
  claim not could_grow(catalog, order, made)

  hits_are_due(catalog, order, topic, found)
  if topic.stray_size is none and catalog.scales.get(topic.series.scale) is some(scale) {
    prove scale.labels.find(made.first_size) == range.first
    prove scale.labels.find(made.last_size) == range.last
    prove every key, label in scale.labels {
      is_justified_at(catalog, topic, key) == is_justified(catalog, complaint_in(made, label))
    }

    prove every key, label in scale.labels {
      found.has(key) == is_due(catalog, order, complaint_in(made, label))
    }

    prove every key in 0..scale.labels.size {
      not found.has(key) or range.first <= key <= range.last or any gap in 0..scale.labels.size {
        (key < gap < range.first or range.last < gap < key)
          and not is_justified_at(catalog, topic, gap)
      }
    }
  }
}

proof fn run_is_true_range(
  catalog: Catalog,
  order: Order,
  topic: Topic,
  found: Hits,
  range: Range,
  made: Failure,
) {
  require are_hits_of(catalog, order, topic, found)
  require ranges.is_run(
    size => found.has(size),
    size => is_justified_at(catalog, topic, size),
    range,
  )
  require ranges.is_whole(
    size => found.has(size),
    size => is_justified_at(catalog, topic, size),
    range,
  )
  require is_made_from(topic, labels_of(catalog, topic), found, range, made)
  claim is_true_range(catalog, order, made)
  claim every complaint: Complaint {
    makes(catalog, order, made, complaint) == is_within(catalog, order, topic, range, complaint)
  }

  keys_are_labels(catalog, topic)
  hits_are_due(catalog, order, topic, found)
  sizes_are_labels(catalog, topic, found, range, made)
  if catalog.scales.get(topic.series.scale) is some(scale) { sizes.labels_have_their_ranks(scale) }
  prove every size: Text { complaint_in(made, size) == complaint_at(topic, size) }
  whole_run_cannot_grow(catalog, order, topic, found, range, made)
  prove every key in range.first..=range.last {
    pairs_at(found, key)
      == (order.shoes.get(complaint_at(topic, labels_of(catalog, topic)[key]).shoe) else 0)
  }

  prove sizes_of(catalog, made).map(size => order.shoes.get(complaint_in(made, size).shoe) else 0)
    == range_list(range.first, range.last + 1).map(key => pairs_at(found, key))
}

proof fn runs_are_topic(
  catalog: Catalog,
  order: Order,
  topic: Topic,
  found: Hits,
  runs: [Range],
  listed: [Failure],
) {
  require are_hits_of(catalog, order, topic, found)
  require ranges.are_runs_of(
    size => found.has(size),
    size => is_justified_at(catalog, topic, size),
    runs,
  ),
    listed.size == runs.size
  require every i, made in listed {
    is_made_from(topic, labels_of(catalog, topic), found, runs[i], made)
  }

  claim are_true_and_apart(catalog, order, listed)
  claim every complaint: Complaint {
    is_reported(catalog, order, listed, complaint)
      == (is_due(catalog, order, complaint) and topic_of(catalog, complaint) == topic)
  }

  prove every i, made in listed {
    is_true_range(catalog, order, made) and every complaint: Complaint {
      makes(catalog, order, made, complaint) == is_within(catalog, order, topic, runs[i], complaint)
    }
  } by {
    run_is_true_range(catalog, order, topic, found, runs[i], made)
  }
}

pub proof fn join(catalog: Catalog, order: Order, a: [Failure], b: [Failure]) {
  require are_true_and_apart(catalog, order, a), are_true_and_apart(catalog, order, b)
  require every complaint: Complaint {
    not (is_reported(catalog, order, a, complaint) and is_reported(catalog, order, b, complaint))
  }

  claim are_true_and_apart(catalog, order, a + b)
  claim every complaint: Complaint {
    is_reported(catalog, order, a + b, complaint)
      == (is_reported(catalog, order, a, complaint) or is_reported(catalog, order, b, complaint))
  }
}
