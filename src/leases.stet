// Finds the files that mustn't be opened. Any open breaks a write lease, even one that doesn't
// block: its holder, often a Samba or NFS server, is interrupted and has to flush its writes.
import io

pub data UnknownFormat {}

// Reading the list briefly holds up every lock call on the machine, so it isn't read for each file.
// But one sweep can take seconds, and a lease may be granted meanwhile.
const max_age = 100ms

// Only inode numbers are compared, since on btrfs and overlays the device that's listed differs
// from the one that stat gives. At worst, that skips a file for a lease on another disk.
pub type Leases { pub readonly inodes: Set<u64>, read_at: MonotonicTime }

pub fn Leases.read() -> Leases {
  inodes = leased_inodes(io.read_text("/proc/locks"))
  Leases { inodes, read_at: Clock.monotonic() }
}

pub fn Leases.is_stale(self) -> Bool { Clock.monotonic() - @read_at > max_age }

// A line looks like "1: LEASE  ACTIVE    WRITE 2215 fe:00:9978008 0 EOF".
fn leased_inodes(listing: Str) -> Set<u64> {
  var inodes = Set<u64>()
  for line in listing.lines() {
    words = line.words().list()
    if words is not [_, "LEASE" | "DELEG", ..] { continue }

    // A lease that's BREAKING is listed by what it will become, and may still be a write lease.
    if words is [_, _, "ACTIVE", "READ", ..] { continue }

    [_, _, _, _, _, file, ..] = words else fail UnknownFormat {}
    (_, some(digits)) = file.cut_last(':') else fail UnknownFormat {}
    inodes.add(digits.to_u64() else fail UnknownFormat {})
  }

  inodes
}
