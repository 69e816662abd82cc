import glue
import grants
import ./fake_kernel { FakeKernel, Visit, reader, writer }
import ./kernel { Kernel }
import ./spans { Position }

with Kernel = FakeKernel { visits: [] }

fn open_with(locks: [Lock]) -> DataFile {
  Kernel.visits.push(Visit { locks })
  DataFile.open(grants.readable("shop"), "parts.dat")
}

// Its records are single bytes, a few bytes, or larger than any real file.
fn each_layout() -> Layout { Layout { header_size: 3, record_size: each(1, 7, 1 << 50) } }

test "a file with no locks takes one query" {
  expect find_locks(open_with([]), each_layout()).is_empty()
  expect Kernel.find_lock.calls.size == 1
}

test "locks are found on both sides of the first answer, out to the largest offset" {
  largest = Int.max_value()
  locks = [writer(50, 59), reader(0, 0), writer(largest, largest), reader(60, largest - 1)]
  expect find_locks(open_with(locks), each_layout()) == Set.of(locks)
}

test "a wide read lock that's met on both sides of another is listed once, and whole" {
  locks = [reader(10, 19, 1), reader(0, 99, 2)]
  expect find_locks(open_with(locks), each_layout()) == Set.of(locks)
}

type Small = Int where 0 <= it <= 20

test "it finds just what a query for each byte would" (ranges: List<(Small, Small)>) {
  var locks = List<Lock>()
  for index, (first, extra) in ranges { locks.push(reader(first, first + extra / 4, index + 1)) }

  var visible = Set<Lock>()
  for byte in 0..30 {
    if locks.first_where(lock => lock.bytes.first <= byte <= lock.bytes.last) is some(found) {
      visible.add(found)
    }
  }

  expect find_locks(open_with(locks), each_layout()) == visible
}

test "separate locks take at most three queries each" {
  var locks = List.filled_by(300, index => writer(index * 10, index * 10 + 4))
  if each(false, true) { locks.reverse() }
  expect find_locks(open_with(locks), each_layout()) == Set.of(locks)
  expect Kernel.find_lock.calls.size <= 3 * 300 + 1
}

// A program that has moved on to the next record by the time of each query.
type Appender { next: Position = 0 }

Appender is Kernel {
  forward open, stat

  fn find_lock(edit self, _file: DataFile, bytes: Span) -> Lock? fails glue.LibraryError {
    lock = writer(@next, @next + 9)
    @next += 10
    if lock.bytes.overlaps(bytes) { lock } else { none }
  }
}

test "a sweep doesn't follow a program that keeps appending" {
  file = open_with([])
  with Kernel = Appender {} { expect 1 <= find_locks(file, each_layout()).size <= 64 }
}

// A program that keeps what it has read, and has read one more record by the time of each query.
type NewestFirst { record: Size = 100_000 }

NewestFirst is Kernel {
  forward open, stat

  fn find_lock(edit self, _file: DataFile, bytes: Span) -> Lock? fails glue.LibraryError {
    lock = reader(128 + 64 * (@record - 1), 128 + 64 * 100_000 - 1)
    @record = max(@record - 1, 1)
    if lock.bytes.overlaps(bytes) { lock } else { none }
  }
}

test "a sweep doesn't follow a program that reads newest first" {
  (file, layout) = (open_with([]), Layout { header_size: 128, record_size: 64 })
  with Kernel = NewestFirst {} { expect 1 <= find_locks(file, layout).size <= 64 }
}

// A program that moves on by `stride` bytes at each query, for a thousand of them. It either keeps
// all that it has passed, or lets it go.
type Offset = Int where 1_000_000 <= it <= 2_000_000
type Stride = Int where 1 <= it <= 1000
data Scan { start: Offset, stride: Stride, is_backward: Bool, keeps_all: Bool }
type Scans = List<Scan> where 1 <= it.size <= 3
type Offsets = List<Offset> where it.size <= 5

fn Scan.lock(self, queries: Size) -> Lock {
  reached = @start + min(queries, 1000) * if @is_backward { -@stride } else { @stride }
  held_from = if @keeps_all { @start } else { reached }
  reader(min(held_from, reached), max(held_from, reached) + @stride - 1)
}

type Scanners { scans: Scans, queries: Size = 0 }

Scanners is Kernel {
  forward open, stat

  fn find_lock(edit self, file: DataFile, bytes: Span) -> Lock? fails glue.LibraryError {
    @queries += 1
    moving = @scans.map(scan => scan.lock(@queries))
    file.find_lock(bytes) else moving.first_where(lock => lock.bytes.overlaps(bytes))
  }
}

test "programs that go through a file get few rows, whichever way and however fast they go" (
  scans: Scans,
  offsets: Offsets,
  record_size: Offset,
) {
  standing = Set.of(offsets.map(offset => writer(offset, offset, 8)))
  file = open_with(standing.keys())
  layout = Layout { header_size: 128, record_size: each(1, 64, record_size, 1 << 50) }
  with Kernel = Scanners { scans } {
    locks = find_locks(file, layout)
    expect locks.has_all(standing)
    expect locks.size - standing.size <= 100 * scans.size
  }
}

test "an answer outside the range that was asked about fails the sweep" {
  file = open_with([])
  for _ in 0..2 { Kernel.find_lock.answer_next(writer(0, 9)) }
  expect find_locks(file, each_layout()) fails StrayAnswer {}
}
