// Joins neighboring sizes into ranges.
import ./orders { Pairs }
import ./sizes { Rank }

pub data Range { first: Rank, last: Rank }

// Joins the sizes that are the map's keys. A range runs on from one to the next if it may span each
// size between them. That can be slow to find out, so no other sizes are asked about.
pub fn of<T>(members: Map<Rank, T>, may_span: fn(Rank) -> Bool) -> List<Range> {
  claim are_runs_of(size => members.has(size), may_span, result)

  largest = members.keys().max() else return []
  var marks = List.filled(largest + 1, false)
  for size, _ in members {
    invariant every rank: Rank {
      is_marked(marks, rank) == (members.has(rank) and not _rest.has(rank))
    }

    marks[size] = true
  }

  of_marks(marks, may_span)
}

// The same, but it takes a mark for each size of a scale, and may ask about sizes past the last one
// that's marked.
pub fn of_marks(marks: [Bool], may_span: fn(Rank) -> Bool) -> List<Range> {
  claim are_runs_of(size => is_marked(marks, size), may_span, result)

  var ranges = List<Range>(), size = 0
  while size < marks.size {
    invariant every range in ranges {
      range.last < size
        and is_run(rank => is_marked(marks, rank), may_span, range)
        and is_whole(rank => is_marked(marks, rank), may_span, range)
    }

    invariant every done in 0..size {
      not marks[done] or any range in ranges { range.first <= done <= range.last }
    }

    if marks[size] {
      range = starting_at(marks, may_span, size)
      ranges.push(range)
      size = range.last + 1
    } else {
      size += 1
    }
  }

  ranges
}

fn starting_at(marks: [Bool], may_span: fn(Rank) -> Bool, first: Rank) -> Range {
  require first < marks.size and marks[first]
  claim result.first == first and is_run(size => is_marked(marks, size), may_span, result)
  claim every size in result.last + 1..marks.size {
    not marks[size]
      or any gap in result.last + 1..size { not marks[gap] and answers(may_span, gap, false) }
  }

  var last = first
  for size in first + 1..marks.size {
    invariant every done in first..size { marks[done] or answers(may_span, done, true) }

    if marks[size] { last = size } else if not ask(may_span, size) { break }
  }

  Range { first, last }
}

// A claim can only say of a named function that it returns, and callers' proofs need to know that.
fn ask(may_span: fn(Rank) -> Bool, size: Rank) -> Bool { may_span(size) }

spec fn answers(may_span: fn(Rank) -> Bool, size: Rank, answer: Bool) -> Bool {
  ask(may_span, size) returns _ and ask(may_span, size) == answer
}

// Adds up the pairs of the members that are in the range.
pub fn Range.pairs<T>(self, members: Map<Rank, T>, pairs_of: fn(T) -> Pairs) -> Pairs {
  claim result == range_list(@first, @last + 1)
    .sum(size => if members.get(size) is some(member) { pairs_of(member) } else { 0 })

  var pairs = 0
  for size in @first..@last + 1 {
    if members.get(size) is some(member) { pairs += pairs_of(member) }
  }

  pairs
}

pub spec fn is_marked(marks: [Bool], size: Int) -> Bool { marks.get(size) == true }

// Each member is in a range, and ranges don't overlap.
pub spec fn are_runs_of(
  is_member: fn(Rank) -> Bool,
  may_span: fn(Rank) -> Bool,
  found: [Range],
) -> Bool {
  every range in found {
    is_run(is_member, may_span, range) and is_whole(is_member, may_span, range)
  }
    and every size: Rank {
      not is_member(size) or any range in found { range.first <= size <= range.last }
    }
    and every j in 0..found.size {
      every i in 0..j { found[i].last < found[j].first }
    }
}

pub spec fn is_run(is_member: fn(Rank) -> Bool, may_span: fn(Rank) -> Bool, range: Range) -> Bool {
  range.first <= range.last
    and is_member(range.first)
    and is_member(range.last)
    and every size in range.first..=range.last { is_member(size) or answers(may_span, size, true) }
}

// Something ends the range before it gets to any other member.
pub spec fn is_whole(
  is_member: fn(Rank) -> Bool,
  may_span: fn(Rank) -> Bool,
  range: Range,
) -> Bool {
  every size: Rank {
    not is_member(size)
      or range.first <= size <= range.last
      or any gap in size + 1..range.first { not is_member(gap) and answers(may_span, gap, false) }
      or any gap in range.last + 1..size { not is_member(gap) and answers(may_span, gap, false) }
  }
}
