// Translates a range of bytes into the records that it overlaps.
import ./spans { Position, Span }

pub type HeaderSize = Int where it >= 0
pub type RecordSize = Int where it >= 1

// A file is a header and then records of one size. They go on past the file's end, since a program
// may lock a record before it writes it.
pub data Layout { header_size: HeaderSize, record_size: RecordSize }

spec fn Layout.start_of(self, index: Int) -> Int { @header_size + index * @record_size }

pub spec fn Layout.record_overlaps(self, index: Int, bytes: Span) -> Bool {
  index >= 0 and @start_of(index) <= bytes.last and bytes.first < @start_of(index + 1)
}

// The last possible record is cut short by the largest offset.
pub spec fn Layout.record_is_within(self, index: Int, bytes: Span) -> Bool {
  bytes.first <= @start_of(index) and min(@start_of(index + 1) - 1, Int.max_value()) <= bytes.last
}

pub spec fn Layout.straddles(self, bytes: Span) -> Bool {
  any index: Int {
    @record_overlaps(index, bytes) and @record_overlaps(index + 1, bytes)
  }
}

// Returns the records' indexes, from 0, or none if all the bytes are in the header.
pub fn Layout.records_of(self, bytes: Span) -> Span? {
  claim every index: Int {
    (result is some(records) and records.has(index)) == @record_overlaps(index, bytes)
  }

  if bytes.last < @header_size { return none }
  Span {
    first: (max(bytes.first, @header_size) - @header_size) / @record_size,
    last: (bytes.last - @header_size) / @record_size,
  }
}

// Returns the start of the record that this byte is in. A byte of the header is returned as it is.
pub fn Layout.round_down(self, byte: Position) -> Position {
  claim result <= byte
  claim every index: Int {
    if @record_overlaps(index, Span { first: result, last: byte }) {
      @start_of(index) == result and byte < @start_of(index + 1)
    }
  }

  if byte < @header_size { byte } else { byte - (byte - @header_size) % @record_size }
}

pub fn Layout.touches_header(self, bytes: Span) -> Bool { bytes.first < @header_size }

// How a range of bytes lines up with the records, and with the file's end.
pub data Placement {
  straddles: Bool,
  starts_mid_record: Bool,
  ends_mid_record: Bool,
  passes_end: Bool,
}

pub fn Layout.place(self, bytes: Span, file_size: Position) -> Placement {
  claim result.straddles == @straddles(bytes)
  claim result.passes_end == (bytes.last >= file_size)

  records = @records_of(bytes)
  prove if records is some(indexes) and indexes.first < indexes.last {
    @record_overlaps(indexes.first, bytes) and @record_overlaps(indexes.first + 1, bytes)
  }

  Placement {
    straddles: records is some(indexes) and indexes.first < indexes.last,
    starts_mid_record: @is_mid_record(bytes.first),
    ends_mid_record: not bytes.is_endless() and @is_mid_record(bytes.last + 1),
    passes_end: bytes.last >= file_size,
  }
}

// Whether this byte is in the same record as the byte before it.
fn Layout.is_mid_record(self, offset: Position) -> Bool {
  offset > @header_size and (offset - @header_size) % @record_size != 0
}
