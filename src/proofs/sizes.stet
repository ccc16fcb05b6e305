// Why a size can be found by its label. None of this runs.
part of sizes

pub proof fn labels_have_their_ranks(scale: Scale) {
  claim every rank, label in scale.labels { scale.labels.find(label) == rank }
}
