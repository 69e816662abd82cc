fn listed(listing: Str) -> LockList {
  var list = LockList {}
  list.add(listing)
  list
}

test "only leases that an open for reading could break are listed" {
  listing = """
    1: POSIX  ADVISORY  WRITE 2215 fe:00:11 5 14
    2: LEASE  ACTIVE    WRITE 2215 fe:00:12 0 EOF
    3: LEASE  ACTIVE    READ 2215 fe:00:13 0 EOF
    4: LEASE  BREAKING  READ 2215 fe:00:14 0 EOF
    4: -> LEASE  BREAKER   READ 2216 <none>:0 0 EOF
    5: DELEG  ACTIVE    WRITE 801 00:2f:18446744073709551615 0 EOF
    6: FLOCK  ADVISORY  WRITE 2215 fe:00:16 0 EOF
    """
  expect listed(listing).leased.keys() == [12, 14, u64.max_value()]
}

expect listed("") == LockList {}
expect listed("1: LEASE ACTIVE WRITE") fails UnknownFormat {}
expect listed("1: LEASE ACTIVE WRITE 7 fe:00:x 0 EOF") fails UnknownFormat {}

test "whole-file locks of both modes are listed, and nothing else counts as one" {
  listing = """
    1: FLOCK  ADVISORY  WRITE 2215 fe:00:11 0 EOF
    1: -> FLOCK  ADVISORY  WRITE 2216 fe:00:12 0 EOF
    2: FLOCK  ADVISORY  READ 0 00:2f:13 0 EOF
    3: POSIX  ADVISORY  WRITE 2215 fe:00:14 0 EOF
    4: OFDLCK ADVISORY  WRITE -1 fe:00:15 0 EOF
    5: LEASE  ACTIVE    WRITE 2215 fe:00:16 0 EOF
    6: FLOCK  ADVISORY  WRITE
    """
  expect listed(listing).flocked.keys() == [11, 13]
}
