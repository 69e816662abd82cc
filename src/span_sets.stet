// Sets of positions, kept as runs, since one lock can cover 2^63 of them.
import ./spans { Span }

pub type SpanSet { pub readonly runs: List<Span> }
  claim are_separate(@runs)

// The runs are in order, with a gap between each and the next.
spec fn are_separate(runs: [Span]) -> Bool {
  every later in 0..runs.size {
    every earlier in 0..later { runs[earlier].last + 1 < runs[later].first }
  }
}

spec fn any_has(parts: [Span], position: Int) -> Bool {
  any part in parts { part.has(position) }
}

pub spec fn SpanSet.has(self, position: Int) -> Bool { any_has(@runs, position) }

pub fn SpanSet.of(parts: [Span]) -> SpanSet {
  claim every position: Int { result.has(position) == any_has(parts, position) }

  ordered = parts.sorted_by(each => each.first)
  var runs = List<Span>()
  for at, part in ordered {
    invariant every run in runs { at > 0 and run.first <= ordered[at - 1].first }
    invariant every position: Int { any_has(runs, position) == any_has(ordered[..at], position) }

    if runs.last() is some(run) and part.first - 1 <= run.last {
      runs[runs.size - 1] = Span { first: run.first, last: max(run.last, part.last) }
    } else {
      runs.push(part)
    }
  }

  SpanSet { runs }
}

pub fn SpanSet.covers(self, span: Span) -> Bool {
  claim result == every position in span.first..=span.last { @has(position) }

  index = @runs.partition_point(run => run.last < span.last)
  index < @runs.size and @runs[index].first <= span.first
}

pub fn SpanSet.intersection(self, other: SpanSet) -> SpanSet {
  claim every position: Int {
    result.has(position) == (@has(position) and other.has(position))
  }

  var runs = List<Span>(), mine = 0, theirs = 0
  while mine < @runs.size and theirs < other.runs.size {
    invariant if mine < @runs.size and theirs < other.runs.size {
      every run in runs {
        run.last + 1 < max(@runs[mine].first, other.runs[theirs].first)
      }
    }

    invariant every position: Int {
      if @has(position) and other.has(position) and not any_has(runs, position) {
        any_has(@runs[mine..], position) and any_has(other.runs[theirs..], position)
      }
    }

    (a, b) = (@runs[mine], other.runs[theirs])
    if a.overlaps(b) {
      runs.push(Span { first: max(a.first, b.first), last: min(a.last, b.last) })
    }

    if a.last < b.last { mine += 1 } else { theirs += 1 }
  }

  SpanSet { runs }
}
