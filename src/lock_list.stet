// Reads the kernel's list of locks, for the two kinds that no query reveals. One is whole-file
// `flock` locks. The other is write leases, whose files mustn't be opened. Any open breaks one,
// even if it doesn't block: the holder, often a Samba or NFS server, has to flush its writes.
// The same reading shows who is waiting for a lock, which no query does either.
import io
import ./queues { Request }

pub data UnknownFormat {}

// Reading the list briefly holds up every lock call on the machine, so it isn't read for each file.
// But one sweep can take seconds, and a lease may be granted meanwhile. So a reading is used for
// this long, or for as long as it took if that's longer, lest a sweep do little else but read.
const min_lifetime = 100ms

// One reading of the list. Leases and whole-file locks have only inode numbers, since on btrfs and
// overlays the device that's listed differs from the one that stat gives. At worst, a lock on
// another disk is taken for this file's.
pub type LockList {
  pub readonly leased: Set<u64> = Set(),
  pub readonly flocked: Set<u64> = Set(),
  pub readonly requests: Set<Request> = Set(),
  expires: MonotonicTime = MonotonicTime.distant_past(),
}

// The kernel lists a bufferful at once, and resumes by counting locks. So if some are released
// between two reads, it skips as many there, and may even seem to be at the end. Nothing shows that
// a pass lost lines, so there are many passes, with their breaks in different places. A long list
// gets fewer, since each of its reads holds up the lock calls for longer.
const min_passes = 3
const max_passes = 24
const enough_bytes = 1_000_000

// Each pass's first break is about a third of a page after the last one's, within two pages.
const break_step = 1300
const break_range = 8192

// This is large, so that the kernel fills its buffer and breaks the list as seldom as it can.
const chunk_size = 65_536

pub fn LockList.read(with_queues: Bool) -> LockList {
  claim if succeeds {
    every request: Request {
      result.requests.has(request) == any queues.requests_in returned found { found.has(request) }
    }
  }

  started = Clock.monotonic()
  file = io.open("/proc/locks")
  make_room_for_queues(file)

  var list = LockList {}, bytes_read = 0
  for pass in 1..=max_passes {
    listing = read_listing(file, pass * break_step % break_range)
    list.add(listing)
    if with_queues { list.requests.extend(queues.requests_in(listing.lines())) }
    bytes_read += listing.size
    if pass >= min_passes and bytes_read >= enough_bytes { break }
  }

  ended = Clock.monotonic()
  list.expires = ended + max(min_lifetime, ended - started)
  list
}

// A lock is listed with all its waiters. If they overflow the kernel's buffer, every pass breaks
// there and may lose the same lines. A read from far ahead makes the kernel double its buffer until
// each lock on the way fits. It can't be much farther, since lock calls wait for that whole walk.
fn make_room_for_queues(file: io.File) { _ = file.read_exact(250_000, 1) }

fn read_listing(file: io.File, first_chunk_size: Size) -> Text {
  var listing = List<u8>(), chunk = List.filled(first_chunk_size, u8(0))
  loop {
    count = file.read_at(listing.size, edit chunk)
    if count == 0 { return listing.into_text() else fail UnknownFormat {} }
    listing.extend(chunk[..count])
    chunk.grow_to(chunk_size, 0)
  }
}

pub fn LockList.is_stale(self) -> Bool { Clock.monotonic() > @expires }

// A line looks like "1: LEASE  ACTIVE    WRITE 2215 fe:00:9978008 0 EOF".
// A program that's only waiting has "->" after the number.
fn LockList.add(edit self, listing: Str) {
  for line in listing.lines() {
    words = line.words().list()
    match words {
      // A lease that's BREAKING is listed by what it will become, and may still be a write lease.
      [_, "LEASE" | "DELEG", "ACTIVE", "READ", ..] => {}
      [_, "LEASE" | "DELEG", ..] => @leased.add(inode_in(words) else fail UnknownFormat {})

      // Unlike a lease, this isn't a reason to give up the survey if it names no file.
      [_, "FLOCK", ..] => if inode_in(words) is some(inode) { @flocked.add(inode) }
      else => {}
    }
  }
}

fn inode_in(words: [Str]) -> u64? {
  file = try words.get(5)
  (try file.cut_last(':').1).to_u64()
}
