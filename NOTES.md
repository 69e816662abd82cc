# Notes

## Open questions
- Do the shop's programs number their records from 0 or from 1? The survey calls the first record
  after the header record 1.
- Does a lock on several whole records "straddle" them? The survey says so of every lock that
  overlaps two or more records, and says separately if a lock starts or ends inside a record.
- How long must a lock last to be persistent? The survey calls it so if every sweep saw it, and
  leaves the number of sweeps and the pause between them to the user.

## Rules that must always hold
1. The survey never takes a lock, and never makes a writer wait.
2. Every range that I'm shown is one that the kernel gave in answer to a query.
3. A lock is shown against exactly the records that it overlaps: none extra, and none left out.
4. A record that stays locked through a sweep is never missed.
5. A lock is called persistent only if every sweep saw it, and I'm never told that it was held in
   between.
6. A file that couldn't be surveyed is never shown as free of locks.
