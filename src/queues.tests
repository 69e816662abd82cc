import ./fake_kernel { reader, writer }

fn waits_in(listing: Str) -> List<(u64, Lock?, ProcessId?)> {
  requests_in(listing.lines()).map(each => (each.inode, each.lock, each.waiter))
}

test "a request belongs to the lock at the head of its queue, however deep it is" {
  listing = """
    1: POSIX  ADVISORY  WRITE 40 fe:00:11 0 9
    2: POSIX  ADVISORY  WRITE 41 fe:00:11 10 19
    2: -> POSIX  ADVISORY  WRITE 42 fe:00:11 10 19
    2:  -> POSIX  ADVISORY  WRITE 43 fe:00:11 0 29
    2:   -> OFDLCK ADVISORY  READ -1 fe:00:11 10 19
    2: -> POSIX  ADVISORY  READ 0 fe:00:11 15 EOF
    3: OFDLCK ADVISORY  READ -1 fe:00:12 100 EOF
    3: -> POSIX  ADVISORY  WRITE 44 fe:00:12 100 100
    """
  held = writer(10, 19, 41)
  expect waits_in(listing) == [
    (11, held, 42),
    (11, held, 43),
    (11, held, none),
    (11, held, none),
    (12, reader(100, Int.max_value(), none), 44),
  ]
}

test "a whole-file lock or a lease isn't taken for a record lock" {
  listing = """
    1: FLOCK  ADVISORY  WRITE 41 fe:00:11 0 EOF
    1: -> FLOCK  ADVISORY  READ 42 fe:00:11 0 EOF
    2: LEASE  BREAKING  READ 43 fe:00:12 0 EOF
    2: -> LEASE  BREAKER   READ 44 <none>:0 0 EOF
    """
  expect waits_in(listing) == [(11, none, 42), (12, none, 44)]
}

test "a request whose own lock isn't listed is never given to another" {
  other = "1: POSIX  ADVISORY  WRITE 40 fe:00:11 0 9\n"
  above = each("", other, "{other}2: POSIX  *NOINODE* WRITE 41 <none>:0 0 9\n", "{other}2:\n")
  expect waits_in("{above}2: -> POSIX  ADVISORY  WRITE 42 fe:00:11 0 9\n").is_empty()
}

// Whether a queue that's listed on this file is taken to be on inode 11 of this device.
fn is_taken_for(listed: Str, device: u64) -> Bool {
  lock = "FLOCK  ADVISORY  WRITE 41 {listed} 0 EOF"
  request = request_for("1: {lock}", "1: -> {lock}") else panic("these lines are valid")
  request.is_on(FileId { device, inode: 11, birth_nanos: none })
}

test "a queue on another file or another disk isn't this file's" {
  expect is_taken_for("fe:01:11", 0xfe01) and is_taken_for("103:12c:11", 0x11_032c)
  expect not is_taken_for(each("fe:01:12", "fe:02:11", "08:01:11", "00:01:11"), 0xfe01)
  expect not is_taken_for(each("fe:01:11", "00:2f:12"), 0x2f)
}

test "on btrfs, a file has two device numbers" { expect is_taken_for("00:1d:11", 0x2f) }
