// Ranges of bytes or of records.

// Counts from 0. The largest is Linux's largest file offset.
pub type Position = Int where it >= 0

// Both ends are included, since the position after the largest wouldn't fit in an Int.
pub data Span { first: Position, last: Position } where first <= last

pub const everything = Span { first: 0, last: Int.max_value() }

pub spec fn Span.has(self, position: Int) -> Bool { @first <= position <= @last }
