// Sorts the faults of single shoes by what they have in common, ready to be joined into ranges.
import ./catalog { Catalog, Shoe }
import ./complaints { Complaint, Diagnosis, Kind }
import ./faults
import ./orders { FailedShoe, Order, Pairs }
import ./series { Series }
import ./sizes { Rank }
import ./specs/complaints_spec { complaint_of, is_justified }
import ./specs/faults_spec
import ./wording

// A complaint without its size, which is what the sizes of one range have in common.
pub data Topic {
  series: Series,
  stray_size: Text?,  // A size that's in no scale has no neighbors, so it's a topic of its own.
  kind: Kind,
  subject: Text?,
}

pub fn Topic.complaint(self, size: Str) -> Complaint {
  Complaint { shoe: @series.shoe(size), kind: @kind, subject: @subject }
}

// One fault of one ordered shoe, in words. Its notes say what any shared molds serve.
pub data Hit { pairs: Pairs, built_size: Text?, words: Text, notes: List<Text> }

// Keyed by the size's rank, or by 0 for a stray size.
pub type Hits = Map<Rank, Hit>

pub spec fn topic_of(catalog: Catalog, complaint: Complaint) -> Topic {
  Complaint { shoe, kind, subject } = complaint
  stray_size: Text? = if catalog.rank_of(shoe.scale, shoe.size) is none { shoe.size } else { none }
  Topic { series: series.of(shoe), stray_size, kind, subject }
}

pub spec fn key_of(catalog: Catalog, shoe: Shoe) -> Rank {
  catalog.rank_of(shoe.scale, shoe.size) else 0
}

pub spec fn has_hit(catalog: Catalog, found: Map<Topic, Hits>, complaint: Complaint) -> Bool {
  found.get(topic_of(catalog, complaint)) is some(hits)
    and hits.has(key_of(catalog, complaint.shoe))
}

// Each hit is where some ordered shoe's complaint belongs, and has that shoe's pairs.
pub spec fn are_in_place(catalog: Catalog, order: Order, found: Map<Topic, Hits>) -> Bool {
  every topic, hits in found {
    not hits.is_empty()
      and every key, hit in hits { is_in_place(catalog, order, topic, key, hit.pairs) }
  }
}

pub spec fn is_in_place(
  catalog: Catalog,
  order: Order,
  topic: Topic,
  key: Rank,
  pairs: Int,
) -> Bool {
  any complaint: Complaint {
    topic_of(catalog, complaint) == topic
      and key_of(catalog, complaint.shoe) == key
      and order.shoes.get(complaint.shoe) is some(ordered)
      and ordered == pairs
  }
}

pub fn by_topic(
  catalog: Catalog,
  failed: [FailedShoe],
  order: ProofOnly<Order>,
) -> Map<Topic, Hits> {
  proved require order.fails_as(catalog, failed)
  claim are_in_place(catalog, order, result)
  claim every complaint: Complaint {
    has_hit(catalog, result, complaint)
      == (order.shoes.has(complaint.shoe) and is_justified(catalog, complaint))
  }

  prove every complaint: Complaint {
    if is_justified(catalog, complaint) { not faults_spec.is_buildable(catalog, complaint.shoe) }
  } by {
    complaints.buildable_has_no_complaint(catalog, complaint)
  }

  var found = Map<Topic, Hits>()
  for at, each in failed {
    invariant every complaint: Complaint {
      has_hit(catalog, found, complaint)
        == (any done in failed[..at] { done.shoe == complaint.shoe }
          and is_justified(catalog, complaint))
    }

    add_shoe(edit found, catalog, each, order)
  }

  found
}

fn add_shoe(
  edit found: Map<Topic, Hits>,
  catalog: Catalog,
  failed: FailedShoe,
  order: ProofOnly<Order>,
) {
  proved require order.shoes.get(failed.shoe) == failed.pairs,
    faults_spec.are_faults_of(catalog, failed.shoe, failed.faults)
  proved require every complaint: Complaint {
    complaint.shoe != failed.shoe or not has_hit(catalog, found, complaint)
  }

  proved require are_in_place(catalog, order, found)
  claim are_in_place(catalog, order, found)
  claim every complaint: Complaint {
    has_hit(catalog, found, complaint)
      == (has_hit(catalog, old found, complaint)
        or (complaint.shoe == failed.shoe and is_justified(catalog, complaint)))
  }

  proof complaints.faults_make_complaints(catalog, failed.shoe, failed.faults)
  shoe_series = series.of(failed.shoe)
  rank = catalog.rank_of(failed.shoe.scale, failed.shoe.size)
  stray_size: Text? = if rank is none { failed.shoe.size } else { none }
  built_size = converted_size(catalog, failed.shoe)
  for at, fault in failed.faults {
    invariant are_in_place(catalog, order, found)
    invariant every complaint: Complaint {
      has_hit(catalog, found, complaint)
        == (has_hit(catalog, old found, complaint) or any done in failed.faults[..at] {
          complaint_of(catalog, failed.shoe, done) == complaint
        })
    }

    Diagnosis { kind, subject, shared_molds } = complaints.diagnose(catalog, failed.shoe, fault)
    topic = Topic { series: shoe_series, stray_size, kind, subject }
    words = wording.of_fault(catalog, failed.shoe, fault)
    notes = wording.of_molds(catalog, failed.shoe, shared_molds)

    spec made = complaint_of(catalog, failed.shoe, fault)
    prove topic == topic_of(catalog, made) and not has_hit(catalog, found, made)
    prove every other: Complaint {
      if topic_of(catalog, other) == topic and key_of(catalog, other.shoe) == (rank else 0) {
        other == made
      }
    }

    prove is_in_place(catalog, order, topic, rank else 0, failed.pairs)
    add(edit found, topic, rank else 0, Hit { pairs: failed.pairs, built_size, words, notes })
  }
}

fn add(edit found: Map<Topic, Hits>, topic: Topic, key: Rank, take hit: Hit) {
  // No hit ever takes the place of another.
  proved require found.get(topic) is not some(hits) or not hits.has(key)

  edit hits = found.get_or_insert(topic, Map())
  hits[key] = hit
}

fn converted_size(catalog: Catalog, shoe: Shoe) -> Text? {
  style = try catalog.styles.get(shoe.style)
  if style.scale == shoe.scale { return none }
  :placed(fitting) = faults.place(catalog, style, shoe) else return none
  catalog.scales[style.scale].name_of(fitting.size)
}
