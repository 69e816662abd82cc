// Finds the files that mustn't be opened. Any open breaks a write lease, even one that doesn't
// block: its holder, often a Samba or NFS server, is interrupted and has to flush its writes.
import io

pub data UnknownFormat {}

// Reading the list briefly holds up every lock call on the machine, so it isn't read for each file.
// But one sweep can take seconds, and a lease may be granted meanwhile.
const max_age = 100ms

// Only inode numbers are compared, since on btrfs and overlays the device that's listed differs
// from the one that stat gives. At worst, that skips a file for a lease on another disk.
pub type Leases { pub readonly inodes: Set<u64>, read_at: MonotonicTime }

// The kernel lists up to a page at once, and resumes by line number. So if locks are released
// between two reads, it skips some lines there. A long list is read three times, with its breaks in
// different places, so that each pass has the lines that the others may have lost.
const chunk_size = 3900
const first_chunk_sizes = [3900, 2600, 1300]

pub fn Leases.read() -> Leases {
  var inodes = Set<u64>()
  for first_chunk_size in first_chunk_sizes {
    listing = read_listing(first_chunk_size)
    inodes.add_all(leased_inodes(listing))
    if listing.size < first_chunk_size { break }
  }

  Leases { inodes, read_at: Clock.monotonic() }
}

fn read_listing(first_chunk_size: Size) -> Text {
  file = io.open("/proc/locks")
  var listing = List<u8>(), chunk = List.filled(first_chunk_size, u8(0))
  loop {
    count = file.read_at(listing.size, edit chunk)
    if count == 0 { return listing.into_text() else fail UnknownFormat {} }
    listing.extend(chunk[..count])
    chunk.grow_to(chunk_size, 0)
  }
}

pub fn Leases.is_stale(self) -> Bool { Clock.monotonic() - @read_at > max_age }

// A line looks like "1: LEASE  ACTIVE    WRITE 2215 fe:00:9978008 0 EOF".
fn leased_inodes(listing: Str) -> Set<u64> {
  var inodes = Set<u64>()
  for line in listing.lines() {
    words = line.words().list()
    if words is not [_, "LEASE" | "DELEG", ..] { continue }

    // A lease that's BREAKING is listed by what it will become, and may still be a write lease.
    if words is [_, _, "ACTIVE", "READ", ..] { continue }

    [_, _, _, _, _, file, ..] = words else fail UnknownFormat {}
    (_, some(digits)) = file.cut_last(':') else fail UnknownFormat {}
    inodes.add(digits.to_u64() else fail UnknownFormat {})
  }

  inodes
}
