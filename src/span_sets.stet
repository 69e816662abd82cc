// Sets of positions, kept as runs, since one lock can cover 2^63 of them.
import ./spans { Span }

// The runs are in order, with a gap between each and the next.
pub type SpanSet { pub readonly runs: List<Span> }

pub fn SpanSet.of(parts: [Span]) -> SpanSet {
  var runs = List<Span>()
  for part in parts.sorted_by(each => each.first) {
    if runs.last() is some(run) and part.first - 1 <= run.last {
      runs[runs.size - 1] = Span { first: run.first, last: max(run.last, part.last) }
    } else {
      runs.push(part)
    }
  }

  SpanSet { runs }
}

pub fn SpanSet.covers(self, span: Span) -> Bool {
  index = @runs.partition_point(run => run.last < span.last)
  index < @runs.size and @runs[index].first <= span.first
}

pub fn SpanSet.intersection(self, other: SpanSet) -> SpanSet {
  var runs = List<Span>(), mine = 0, theirs = 0
  while mine < @runs.size and theirs < other.runs.size {
    (a, b) = (@runs[mine], other.runs[theirs])
    if a.overlaps(b) {
      runs.push(Span { first: max(a.first, b.first), last: min(a.last, b.last) })
    }

    if a.last < b.last { mine += 1 } else { theirs += 1 }
  }

  SpanSet { runs }
}
