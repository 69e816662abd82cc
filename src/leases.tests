test "only leases that an open for reading could break are listed" {
  listing = """
    1: POSIX  ADVISORY  WRITE 2215 fe:00:11 5 14
    2: LEASE  ACTIVE    WRITE 2215 fe:00:12 0 EOF
    3: LEASE  ACTIVE    READ 2215 fe:00:13 0 EOF
    4: LEASE  BREAKING  READ 2215 fe:00:14 0 EOF
    4: -> LEASE  BREAKER   READ 2216 <none>:0 0 EOF
    5: DELEG  ACTIVE    WRITE 801 00:2f:18446744073709551615 0 EOF
    6: FLOCK  ADVISORY  WRITE 2215 fe:00:16 0 EOF
    """
  expect leased_inodes(listing).keys() == [12, 14, u64.max_value()]
}

expect leased_inodes("").is_empty()
expect leased_inodes("1: LEASE ACTIVE WRITE") fails UnknownFormat {}
expect leased_inodes("1: LEASE ACTIVE WRITE 7 fe:00:x 0 EOF") fails UnknownFormat {}
