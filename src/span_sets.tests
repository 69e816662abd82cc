type Small = Int where 0 <= it <= 12

fn set_of(ranges: [(Small, Small)]) -> SpanSet {
  SpanSet.of(ranges.map(((first, extra)) => Span { first, last: first + extra / 3 }))
}

fn is_in(ranges: [(Small, Small)], position: Int) -> Bool {
  ranges.any(((first, extra)) => first <= position <= first + extra / 3)
}

test "a set covers a span if it has each position" (ranges: List<(Small, Small)>) {
  set = set_of(ranges)
  for first in 0..18 {
    var has_all = true
    for last in first..18 {
      has_all = has_all and is_in(ranges, last)
      expect set.covers(Span { first, last }) == has_all
    }
  }
}

test "an intersection has the positions that are in both" (
  a: List<(Small, Small)>,
  b: List<(Small, Small)>,
) {
  var shared = List<Span>()
  for position in 0..18 {
    if is_in(a, position) and is_in(b, position) {
      shared.push(Span { first: position, last: position })
    }
  }

  expect set_of(a).intersection(set_of(b)) == SpanSet.of(shared)
}

expect SpanSet.of([spans.everything, Span { first: 3, last: 4 }]).runs == [spans.everything]
