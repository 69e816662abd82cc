# lockmap

Shows which records of shared data files are locked, for reading or writing, without taking any
lock. It runs on Linux, and maps `fcntl` byte-range locks by `F_GETLK` queries.

## Running it

`stet build` needs a C compiler. It writes tmp/main, and tmp/main.foreign, which has to stay beside it.

List the data files in a CSV table, with their header and record sizes in bytes. This example also
holds two locks for a few seconds, to have something to show.

    mkdir -p tmp/shop
    truncate -s 1408 tmp/shop/orders.dat
    printf 'file,header,record\norders.dat,128,64\n' > tmp/layouts.csv
    python3 -c 'import fcntl, time
    f = open("tmp/shop/orders.dat", "r+")
    fcntl.lockf(f, fcntl.LOCK_EX, 64, 256)
    fcntl.lockf(f, fcntl.LOCK_SH, 128, 1344); time.sleep(2.5)
    fcntl.lockf(f, fcntl.LOCK_UN, 128, 1344); time.sleep(4)' &
    sleep 1
    tmp/main tmp/shop tmp/layouts.csv

```text
5 sweeps, with pauses of 1s, from 2027-01-08T09:30:00.125714Z.
A lock that was seen again may have been released in between.

orders.dat
  RECORDS  MODE     PROCESS  STATUS      SWEEPS  BYTES      NOTES
  3        writing  4117     persistent  1-5     256-319
  20-21    reading  4117     passing     1-2     1344-1471  straddles records, past the end
  Records that every sweep found locked: 3

persistent: seen in every sweep
passing: seen, and then a later sweep found it gone
```

Records count from 1 and bytes from 0, and a range includes both its ends. A lock may also be `new`,
if it appeared partway and wasn't then found gone, or `unclear`, if the only sweeps that missed it
were skipped or found other locks that could have hidden it. `--sweeps N` and `--pause TIME` (such as
`500ms` or `10s`) set how long to watch.

| Exit code | Meaning |
|-|-|
| 0 | Every listed file was surveyed in every sweep, whether or not it had locks. |
| 1 | Some sweep had to skip a file. The report says `NOT SURVEYED`, and why. |
| 2 | There's no report: the options, the table, the folder or /proc/locks couldn't be used. |
| 3 | The report couldn't be written. |

## What it can't promise

- A lock that comes and goes between sweeps isn't seen, and nor is a whole-file `flock` lock.
- The kernel may never reveal a read lock that lies wholly under other read locks. Its records are
  still shown as locked, but its holder isn't named.
- Opening a file breaks a write lease, such as a Samba oplock, so a file that /proc/locks shows as
  leased is skipped. A lease can still be broken if it's missing from that list: one granted in the
  last tenth of a second, or one held from outside the survey's container. The kernel can also drop
  lines from a long list while it changes, so that's read three times, which makes a miss unlikely.
- No writer is refused a lock or queued behind one, but the kernel handles one lock call on a file
  at a time, and a query is such a call. It searches all the file's locks, so a sweep takes about
  40 ms for 1,000 locks on one file, and 4 s for 10,000. Reading a page of /proc/locks likewise
  holds up other lock calls for an instant.

## What's proved, and what's tested

Proved, for any answers that the kernel gives:

- Every lock that a survey collects is the answer to a query.
- When a sweep of a file finishes, each byte is in a lock that it found, or in a range that a query
  found free. A failed query fails that sweep. Recording it as skipped is only tested.
- A range of bytes maps to exactly the records that it overlaps. It straddles if and only if it
  overlaps two neighboring records, and is past the end if and only if its last byte is. Which sweep's
  file size is used for that is only tested.
- Comparing the sweeps neither adds nor loses a lock, and gives each exactly the sweeps that saw it.
  A lock is persistent if and only if every sweep saw it. It's passing or new only if a finished
  sweep missed it.
- A data file is opened only after it was found to be a regular file that isn't among the leased
  ones. Finding the leases, and that the check and the open name the same file, are only tested.
- The Stet code never calls for a lock. That the C code doesn't is only tested.

Only tested:

- src/kernel.c, which opens the files and makes the queries. The scripts in test/ try it on real
  locks and leases, run it beside busy writers, and trace its system calls.
- That a sweep ends, even beside a program that keeps locking new records.
- The choice among passing, new and unclear, the header and mid-record notes, and the line of records
  that every sweep found locked.
- Reading the table, the exit codes, and the report's text, including its record numbers and that a
  skipped file never gets "No locks seen".

Checked on every query: the answer is a valid range, and overlaps the one that was asked about.
