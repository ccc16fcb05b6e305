// The first size, the last size and the pairs of each range.
fn summary(sizes: [(Rank, Pairs)], may_span: fn(Rank) -> Bool) -> List<(Rank, Rank, Pairs)> {
  members = Map.of(sizes, each => each)
  of(members, may_span)
    .map(range => (range.first, range.last, range.pairs(members, pairs => pairs)))
}

test "no sizes make no ranges" {
  expect summary([], _ => false) == []
  expect of_marks([false, false], _ => false) == []
}

test "neighbors join, in whatever sequence they come" {
  expect summary([(7, 2), (0, 5), (3, 1), (1, 7), (6, 2)], _ => false)
    == [(0, 1, 12), (3, 3, 1), (6, 7, 4)]
}

test "a range runs over a gap only if it may span every size in it" {
  expect summary([(1, 5), (4, 7), (8, 2)], size => size != 6) == [(1, 4, 12), (8, 8, 2)]
  expect of_marks([false, true, false], _ => true) == [Range { first: 1, last: 1 }]
}
