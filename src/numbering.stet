// Words processes, and ranges of records, sweeps and bytes. Records and sweeps are numbered from 1.
import ./kernel { ProcessId }
import ./records { Layout }
import ./span_sets { SpanSet }
import ./spans { Position, Span }

// How a range of indexes reads: "3", "3-5" or "3 onward".
pub spec fn spelled(indexes: Span, is_endless: Bool) -> [u8] {
  (low, high) = (signed_decimal(indexes.first + 1), signed_decimal(indexes.last + 1))
  if is_endless { return low + " onward" }
  if indexes.first == indexes.last { low } else { low + "-" + high }
}

pub fn range(indexes: Span, is_endless: Bool) -> Text {
  claim result == spelled(indexes, is_endless)

  if is_endless { return "{number(indexes.first)} onward" }
  if indexes.first == indexes.last { return "{number(indexes.first)}" }
  "{number(indexes.first)}-{number(indexes.last)}"
}

// The number of the largest index doesn't fit in an Int.
fn number(index: Position) -> u64 { u64(index) + 1 }

// The text names the header if the bytes touch it, and exactly the records that they overlap.
pub spec fn names_records(text: [u8], layout: Layout, bytes: Span) -> Bool {
  if bytes.last < layout.header_size { return text == "header" }
  header = if bytes.first < layout.header_size { "header, " } else { "" }
  any indexes: Span {
    text == header.bytes + spelled(indexes, bytes.last == Int.max_value())
      and every index: Int { indexes.has(index) == layout.record_overlaps(index, bytes) }
  }
}

pub fn held_records(layout: Layout, bytes: Span) -> Text {
  claim names_records(result, layout, bytes)

  indexes = layout.records_of(bytes) else return "header"
  numbers = range(indexes, bytes.is_endless())
  if layout.touches_header(bytes) { "header, {numbers}" } else { numbers }
}

pub spec fn names_bytes(text: [u8], bytes: Span) -> Bool {
  if bytes.last == Int.max_value() { return text == signed_decimal(bytes.first) + " onward" }
  text == signed_decimal(bytes.first) + "-" + signed_decimal(bytes.last)
}

pub fn byte_offsets(bytes: Span) -> Text {
  claim names_bytes(result, bytes)

  if bytes.is_endless() { "{bytes.first} onward" } else { "{bytes.first}-{bytes.last}" }
}

// The text lists exactly these sweeps, so "1-3" never stands for the first and the third alone.
pub spec fn names_sweeps(text: [u8], indexes: [Size]) -> Bool {
  any listed: SpanSet {
    text == listed.runs.map(run => spelled(run, false)).join(",") and every index: Int {
      listed.has(index) == any each in indexes { each == index }
    }
  }
}

pub fn sweep_numbers(indexes: [Size]) -> Text {
  claim names_sweeps(result, indexes)

  listed = SpanSet.of(indexes.map(index => Span { first: index, last: index }))
  listed.runs.map(run => range(run, false)).join(",")
}

pub spec fn names_process(text: [u8], id: ProcessId?) -> Bool {
  if id is some(known) { text == signed_decimal(known) } else { text == "unknown" }
}

pub fn process(id: ProcessId?) -> Text {
  if id is some(known) { "{known}" } else { "unknown" }
}
