// Its records are at bytes 10-13, 14-17, 18-21 and so on.
const layout = Layout { header_size: 10, record_size: 4 }

fn place(first: Position, last: Position) -> Placement { layout.place(Span { first, last }, 22) }
fn records_at(first: Position, last: Position) -> Span? { layout.records_of(Span { first, last }) }

expect records_at(0, 9) is none and layout.touches_header(Span { first: 0, last: 9 })
expect records_at(9, 10) == Span { first: 0, last: 0 } and not place(9, 10).straddles
expect records_at(13, 14) == Span { first: 0, last: 1 } and place(13, 14).straddles
expect not place(18, 21).passes_end and place(18, 22).passes_end

test "a lock with no end covers every record that there could be" {
  smallest = Layout { header_size: 0, record_size: 1 }
  expect smallest.records_of(spans.everything) == spans.everything
  expect smallest.place(spans.everything, 0).passes_end
  expect not place(10, Int.max_value()).ends_mid_record
}

test "every small case agrees with labeling the bytes one by one" {
  header_size = each(0..4)
  record_size = each(1..5)
  small = Layout { header_size, record_size }

  var labels = List.filled(header_size, -1)
  for index in 0..16 { labels.grow_by(record_size, index) }

  for first in 0..14 {
    for last in first..14 {
      touched = labels[first..last + 1].filter(label => label >= 0)
      bytes = Span { first, last }
      expect small.records_of(bytes)
        == if touched.is_empty() {
          none
        } else {
          Span { first: touched[0], last: touched[touched.size - 1] }
        }

      expect small.touches_header(bytes) == labels[first..last + 1].has(-1)
      expect small.place(bytes, 9) == Placement {
        straddles: Set.of(touched).size > 1,
        starts_mid_record: labels[first] >= 0 and labels[..first].has(labels[first]),
        ends_mid_record: labels[last] >= 0 and labels[last + 1..].has(labels[last]),
        passes_end: labels[..last + 1].size > 9,
      }
    }
  }
}
