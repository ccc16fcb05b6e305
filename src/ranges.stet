// Joins neighboring sizes into ranges.
import ./sizes { Rank }

pub data Range { first: Rank, last: Rank, pairs: Int }

// Takes the affected pairs in each size of a scale. A size with none ends a range, whether it
// passed or wasn't ordered, so that a range never blames a size that wasn't found at fault.
pub fn of(pairs: [Int]) -> List<Range> {
  claim are_runs_of(pairs, result)

  var ranges = List<Range>(), size = 0
  while size < pairs.size {
    if pairs[size] > 0 {
      range = starting_at(pairs, size)
      ranges.push(range)
      size = range.last + 1
    } else {
      size += 1
    }
  }

  ranges
}

// Each affected size is in a range, and ranges neither overlap nor touch.
pub spec fn are_runs_of(pairs: [Int], found: [Range]) -> Bool {
  every range in found { is_run(pairs, range) and is_whole(pairs, range) }
    and every size, count in pairs {
      count <= 0 or any range in found { range.first <= size <= range.last }
    }
    and every j in 0..found.size {
      every i in 0..j { found[i].last + 1 < found[j].first }
    }
}

pub spec fn is_run(pairs: [Int], range: Range) -> Bool {
  range.first <= range.last < pairs.size
    and range.pairs == pairs[range.first..range.last + 1].sum()
    and every size in range.first..=range.last { pairs[size] > 0 }
}

pub spec fn is_whole(pairs: [Int], range: Range) -> Bool {
  (pairs.get(range.first - 1) else 0) <= 0 and (pairs.get(range.last + 1) else 0) <= 0
}

fn starting_at(pairs: [Int], first: Rank) -> Range {
  require first < pairs.size and pairs[first] > 0
  claim result.first == first and is_run(pairs, result)
  claim result.last + 1 == pairs.size or pairs[result.last + 1] <= 0

  var end = first + 1
  while end < pairs.size and pairs[end] > 0 { end += 1 }
  Range { first, last: end - 1, pairs: pairs[first..end].sum() }
}

expect of([0, 0]) == []

expect of([5, 7, 0, 1, 0, 0, 2, 2]) == [
  Range { first: 0, last: 1, pairs: 12 },
  Range { first: 3, last: 3, pairs: 1 },
  Range { first: 6, last: 7, pairs: 4 },
]
