// Joins neighboring sizes into ranges.
import ./sizes { Rank }

pub data Range { first: Rank, last: Rank, pairs: Int }

// Takes the affected pairs in each size of a scale. A size with none ends a range if it matters,
// and otherwise the range may run on over it.
pub fn of(pairs: [Int], matters: fn(Int) -> Bool) -> List<Range> {
  claim are_runs_of(pairs, matters, result)

  var ranges = List<Range>(), size = 0
  while size < pairs.size {
    invariant every range in ranges {
      range.last < size and is_run(pairs, matters, range) and is_whole(pairs, matters, range)
    }

    invariant every done in 0..size {
      pairs[done] <= 0 or any range in ranges { range.first <= done <= range.last }
    }

    if pairs[size] > 0 {
      range = starting_at(pairs, matters, size)
      ranges.push(range)
      size = range.last + 1
    } else {
      size += 1
    }
  }

  ranges
}

// Each affected size is in a range, and ranges don't overlap.
pub spec fn are_runs_of(pairs: [Int], matters: fn(Int) -> Bool, found: [Range]) -> Bool {
  every range in found {
    is_run(pairs, matters, range) and is_whole(pairs, matters, range)
  }
    and every size, count in pairs {
      count <= 0 or any range in found { range.first <= size <= range.last }
    }
    and every j in 0..found.size {
      every i in 0..j { found[i].last < found[j].first }
    }
}

pub spec fn is_run(pairs: [Int], matters: fn(Int) -> Bool, range: Range) -> Bool {
  range.first <= range.last < pairs.size
    and range.pairs == pairs[range.first..range.last + 1].sum()
    and pairs[range.first] > 0
    and pairs[range.last] > 0
    and every size in range.first..=range.last { pairs[size] > 0 or not matters(size) }
}

// Something ends the range before it gets to any other affected size.
pub spec fn is_whole(pairs: [Int], matters: fn(Int) -> Bool, range: Range) -> Bool {
  every size, count in pairs {
    count <= 0
      or range.first <= size <= range.last
      or any between in size + 1..range.first { pairs[between] <= 0 and matters(between) }
      or any between in range.last + 1..size { pairs[between] <= 0 and matters(between) }
  }
}

fn starting_at(pairs: [Int], matters: fn(Int) -> Bool, first: Rank) -> Range {
  require first < pairs.size and pairs[first] > 0
  claim result.first == first and is_run(pairs, matters, result)
  claim every size in result.last + 1..pairs.size {
    pairs[size] <= 0
      or any between in result.last + 1..size { pairs[between] <= 0 and matters(between) }
  }

  var last = first
  for size in first + 1..pairs.size {
    invariant first <= last < size and pairs[last] > 0

    if pairs[size] > 0 { last = size } else if matters(size) { break }
  }

  Range { first, last, pairs: pairs[first..last + 1].sum() }
}

expect of([0, 0], _ => true) == []

expect of([5, 7, 0, 1, 0, 0, 2, 2], _ => true) == [
  Range { first: 0, last: 1, pairs: 12 },
  Range { first: 3, last: 3, pairs: 1 },
  Range { first: 6, last: 7, pairs: 4 },
]

expect of([0, 5, 0, 0, 7, 0, 0, 0, 2, 0], size => size == 6)
  == [Range { first: 1, last: 4, pairs: 12 }, Range { first: 8, last: 8, pairs: 2 }]
