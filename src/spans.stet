// Ranges of bytes or of records.

// Counts from 0. The largest is Linux's largest file offset.
pub type Position = Int where it >= 0

// Both ends are included, since the position after the largest wouldn't fit in an Int.
pub data Span { first: Position, last: Position } where first <= last

pub const everything = Span { first: 0, last: Int.max_value() }

pub spec fn Span.has(self, position: Int) -> Bool { @first <= position <= @last }

// The kernel can't tell a lock that reaches the largest offset from one that was given no end.
pub fn Span.is_endless(self) -> Bool { @last == everything.last }

pub fn Span.overlaps(self, other: Span) -> Bool { @first <= other.last and other.first <= @last }

// Returns the parts below and above `other`, in that order.
pub fn Span.without(self, other: Span) -> List<Span> {
  var parts = List<Span>()
  if @first < other.first {
    parts.push(Span { first: @first, last: min(@last, other.first - 1) })
  }

  if other.last < @last {
    parts.push(Span { first: max(@first, other.last + 1), last: @last })
  }

  parts
}
