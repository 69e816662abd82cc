# Reviews

## 2027-01-08, of 3131feb

### Bugs, worst first

**1. A long survey's report, and its memory, grow with the square of the number of sweeps.**

Input: `lockmap --sweeps 28800 --pause 1ms shop layouts.csv`, which is eight hours' worth of sweeps at
the default pause. The table has `orders.dat,128,64`, and the file has 100,000 records. Beside it, one
program keeps locking the header, and another keeps locking random records:

```python
import fcntl, os, random, time
fd = os.open("shop/orders.dat", os.O_RDWR)
header, end = os.fork() == 0, time.time() + 60
while time.time() < end:
    size, at = (128, 0) if header else (64, 128 + 64 * random.randrange(100000))
    fcntl.lockf(fd, fcntl.LOCK_EX, size, at); time.sleep(random.random() / 2000)
    fcntl.lockf(fd, fcntl.LOCK_UN, size, at); time.sleep(random.random() / 2000)
```

Right answer: a readable report of a megabyte or two, since it has 12,610 lines and 0.6 MB of text
apart from spaces. The owner runs surveys for hours ("Ctrl-C throws away hours of sweeps", in an
earlier ticket), and README.md gives no limit.

What it did: it printed 757 MB, 99.9% of it spaces, with rows about 60,000 characters wide, and used
1.7 GB of memory. With three programs locking random records, and one forgotten lock:

| Sweeps | At the default pause | Report | Widest line | Peak memory |
|-|-|-|-|-|
| 600 | 10 minutes | 1.1 MB | 961 | 14 MB |
| 3,600 | 1 hour | 46 MB | 6,428 | 119 MB |
| 14,400 | 4 hours | 609 MB | 28,516 | 1.5 GB |
| 28,800 | 8 hours | 2.5 GB | 61,123 | 6.2 GB |

At that rate a day's survey needs about 50 GB, so it would run a shop's server out of memory and lose
the report. I didn't run that one. With `--short --who`, 86,400 sweeps took 69 MB, though a line was
190,000 characters wide.

**2. No file in a folder under /dev/shm can be surveyed.** This is minor, and the report does warn.

Input: an idle /dev/shm/x/shop/orders.dat that everyone may read, with the same table.

Right answer: "No locks seen." and exit code 0, as for the same folder in /tmp or /var/tmp. README.md
speaks of files on tmpfs, and rules out no folder.

What it did: "NOT SURVEYED in sweeps 1-2: Permission denied", and exit code 1, even for root. I had
only one machine, so I can't tell whether that's so everywhere.

### Gaps for the owner to decide

Each of these is as a ticket asked, or as README.md or NOTES.md says. I saw each one.

1. **`--short` can call a file clear while a forgotten lock stalls the line.** A locks record 3 after
   sweep 2 of 4, and a new file is at once renamed over orders.dat. All that's said is "Clear: 1 of 1
   files. Passing locks not shown: 0.", since the "Replaced" line, the only warning, goes with the
   section. It's also called clear if A's lock was gone in sweep 2 of 5, back in 3-4, and still held when
   the file was replaced. Should a replaced file keep its section?
2. **A lock on a file that was replaced before the survey gets no hint at all.** With A holding it and B
   waiting, `--short --who` says "Clear: 1 of 1 files" and "Nobody was listed as waiting".
3. **"Look first" can name a victim.** C waits for B's record, and B waits for A's lock on a file that
   isn't in the table. It says "Look first at B", and never names A or says that B is waiting. B also
   gets a line if it waits by an open file description request.
4. **A stall behind a whole-file lock names nobody.** C waits for B's record, and B for A's `flock`.
   There's no "Look first" line, and A appears nowhere, though the kernel's list gives its number.
5. **SIGHUP loses a whole survey,** so a dropped SSH session throws away hours of sweeps.

### What else I tried, and found right

- 400 random sets of real locks, with 2,517 rows, against /proc/locks and separate arithmetic. They had
  both modes, open file description locks, mid-record ranges and the largest offsets.
- 26 odd tables, and tables from pipes. Links of every kind, pipes and folders as data files. A file cut
  short, a folder moved or replaced, and 300 runs while files came and went. Full and closed output.
- Signals to the whole process group, stop and continue, and pauses from 0.5 ms to 49 days. Killing the
  helper process ends the survey with exit code 101 and no report, which README.md's table doesn't list.
- Odd process names, a queue of 299 waiters, 10,000 locks on a file (2 s a sweep), and 50,000 files (1 s).
- A standing write lease wasn't broken. Of leases taken every 4 ms beside 1,000 sweeps, 10 were, which
  is the risk that the owner has accepted.

Not tried: network file systems, containers, other users, and equal inode numbers on two disks.
