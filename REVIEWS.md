# Reviews

## 2027-01-08, of 3131feb

### Bugs, worst first

**1. A long survey's report, and its memory, grow with the square of the number of sweeps.**

Input: `lockmap --sweeps 28800 --pause 1ms shop layouts.csv`, which is eight hours' worth of sweeps at
the default pause. The table has `orders.dat,128,64`, and the file has 100,000 records. Beside it, one
program keeps locking the header, and another keeps locking random records:

```python
import fcntl, os, random, time
fd = os.open("shop/orders.dat", os.O_RDWR)
header, end = os.fork() == 0, time.time() + 60
while time.time() < end:
    size, at = (128, 0) if header else (64, 128 + 64 * random.randrange(100000))
    fcntl.lockf(fd, fcntl.LOCK_EX, size, at); time.sleep(random.random() / 2000)
    fcntl.lockf(fd, fcntl.LOCK_UN, size, at); time.sleep(random.random() / 2000)
```

Right answer: a readable report of a megabyte or two, since it has 12,610 lines and 0.6 MB of text
apart from spaces. The owner runs surveys for hours ("Ctrl-C throws away hours of sweeps", in an
earlier ticket), and README.md gives no limit.

What it did: it printed 757 MB, 99.9% of it spaces, with rows about 60,000 characters wide, and used
1.7 GB of memory. With three programs locking random records, and one forgotten lock:

| Sweeps | At the default pause | Report | Widest line | Peak memory |
|-|-|-|-|-|
| 600 | 10 minutes | 1.1 MB | 961 | 14 MB |
| 3,600 | 1 hour | 46 MB | 6,428 | 119 MB |
| 14,400 | 4 hours | 609 MB | 28,516 | 1.5 GB |
| 28,800 | 8 hours | 2.5 GB | 61,123 | 6.2 GB |

At that rate a day's survey needs about 50 GB, so it would run a shop's server out of memory and lose
the report. I didn't run that one. With `--short --who`, 86,400 sweeps took 69 MB, though a line was
190,000 characters wide.

**2. No file in a folder under /dev/shm can be surveyed.** This is minor, and the report does warn.

Input: an idle /dev/shm/x/shop/orders.dat that everyone may read, with the same table.

Right answer: "No locks seen." and exit code 0, as for the same folder in /tmp or /var/tmp. README.md
speaks of files on tmpfs, and rules out no folder.

What it did: "NOT SURVEYED in sweeps 1-2: Permission denied", and exit code 1, even for root. I had
only one machine, so I can't tell whether that's so everywhere.

### Gaps for the owner to decide

Each of these is as a ticket asked, or as README.md or NOTES.md says. I saw each one.

1. **`--short` can call a file clear while a forgotten lock stalls the line.** A locks record 3 after
   sweep 2 of 4, and a new file is at once renamed over orders.dat. All that's said is "Clear: 1 of 1
   files. Passing locks not shown: 0.", since the "Replaced" line, the only warning, goes with the
   section. It's also called clear if A's lock was gone in sweep 2 of 5, back in 3-4, and still held when
   the file was replaced. Should a replaced file keep its section?
2. **A lock on a file that was replaced before the survey gets no hint at all.** With A holding it and B
   waiting, `--short --who` says "Clear: 1 of 1 files" and "Nobody was listed as waiting".
3. **"Look first" can name a victim.** C waits for B's record, and B waits for A's lock on a file that
   isn't in the table. It says "Look first at B", and never names A or says that B is waiting. B also
   gets a line if it waits by an open file description request.
4. **A stall behind a whole-file lock names nobody.** C waits for B's record, and B for A's `flock`.
   There's no "Look first" line, and A appears nowhere, though the kernel's list gives its number.
5. **SIGHUP loses a whole survey,** so a dropped SSH session throws away hours of sweeps.

### What else I tried, and found right

- 400 random sets of real locks, with 2,517 rows, against /proc/locks and separate arithmetic. They had
  both modes, open file description locks, mid-record ranges and the largest offsets.
- 26 odd tables, and tables from pipes. Links of every kind, pipes and folders as data files. A file cut
  short, a folder moved or replaced, and 300 runs while files came and went. Full and closed output.
- Signals to the whole process group, stop and continue, and pauses from 0.5 ms to 49 days. Killing the
  helper process ends the survey with exit code 101 and no report, which README.md's table doesn't list.
- Odd process names, a queue of 299 waiters, 10,000 locks on a file (2 s a sweep), and 50,000 files (1 s).
- A standing write lease wasn't broken. Of leases taken every 4 ms beside 1,000 sweeps, 10 were, which
  is the risk that the owner has accepted.

Not tried: network file systems, containers, other users, and equal inode numbers on two disks.

## 2027-01-08, a second review, of 1e106f9

The code is the same as in the review above, so its bugs and gaps still stand. I looked elsewhere.

### Bugs, worst first

**1. One program that locks records from last to first fills the report with tens of thousands of rows,
even with `--short`.**

Input: `lockmap --short shop layouts.csv`, with the default five sweeps. The table has
`orders.dat,128,64`, and the file has 100,010 records. Beside it, one program goes through the file
newest first. It never has more than one lock, since the kernel merges its neighboring ones:

```python
import fcntl, os, time
fd, end = os.open("shop/orders.dat", os.O_RDWR), time.time() + 60
while time.time() < end:
    for index in reversed(range(100000)):
        fcntl.lockf(fd, fcntl.LOCK_SH, 64, 128 + 64 * index)
    fcntl.lockf(fd, fcntl.LOCK_UN)
```

Right answer: a report that a supervisor can read, as when the same program goes from first to last.
Five sweeps found one busy program with one lock, and the owner asked for `--short` because 587 lines
buried the lock that mattered. README.md gives no such limit.

What it did, in six runs of each:

| The program goes | Lines in the full report | Lines with `--short` |
|-|-|-|
| first to last | 281 to 291 | 64 to 230 |
| last to first | 20,324 to 41,096 | 10,118 to 46,195 (up to 4 MB) |

The rows are steps in the growth of that one lock, such as `51237-100000` and `51242-100000`. A
forgotten lock, taken on record 100005 after sweep 1, was on line 28,929 of the short report. Each range
is real, and the surveys ended promptly.

It takes a fast program. A C one that released each record just after locking the next gave 2,739 to
26,779 lines, against 58 to 80 going forward. Going backward with 5 microseconds of work on each record,
or releasing each before locking the next, it gave under 200.

**2. Locks that start at the same offset aren't in the order that NOTES.md gives.** This is minor.

Input: three sweeps of the same table. A holds records 3-4 in sweep 1 only, and B holds record 3 in
sweep 2 only. Both are `passing`, and both start at byte 256.

Right answer: A's row and then B's, since rows go by status, "then by offset, and then by which was seen
first".

What it did: B's row came first. If the shorter lock is meant to come first, it's NOTES.md that's wrong.

### Gaps for the owner to decide

Each of these is as a ticket asked, or isn't ruled out. I saw each one.

1. **`--who` can leave out the forgotten reader that a writer is queued behind.** C reads record 20, A
   reads record 3, and B waits to write record 3. Then C reads record 3 too. The only holder shown is C,
   B's wait is `not mapped` and `unknown`, and there's no "Look first" line. A appears nowhere, though the
   kernel's list has B in A's queue. README.md gives the limit on hidden readers, but not what it does
   to Waiting.
2. **Some unsurveyed files get no mention.** With a lock held on shop/line2/orders.dat, and another on a
   shop/late.dat that was made after sweep 1, `--short` said only "Clear: 2 of 2 files". The line "Not in
   the table of layouts" names no subfolder, and no file that appears during the survey.
3. **`--pause 0s` slows other programs, even on a machine with almost no locks.** One that did nothing
   but lock a file in another folder ran 2.5 to 5 times slower, though no lock and release took much over
   2 ms. With 10 ms pauses it lost about a tenth, and with the default, nothing that I could measure.
   README.md gives figures only for 10,000 locks and more. Should there be a shortest pause?
4. **Memory grows with every sweep, even with `--short` and no locks.** For 60 idle files, 28,800 sweeps
   (eight hours' worth) took 201 MB. With 25 standing locks on each and `--who`, 1,000 sweeps took 117 MB.
5. **A file on another disk with the same inode number is taken for the data file,** as README.md and
   NOTES.md say. Its `flock` gave an idle orders.dat a "Whole-file lock" line. Its lease got orders.dat
   skipped, for "another program's lease". Its waiter was rightly left out.
6. **If the folder is a link that's pointed elsewhere during a survey,** or its parent is replaced, the
   later sweeps are skipped, as NOTES.md says of a replaced folder. But the reason given is "Permission
   denied", which sends a supervisor to check permissions that are fine.

### What else I tried, and found right

- About 30 ways to name the folder, including links followed by `..` and odd characters. 15 more odd
  tables, and odd options.
- `nohup` with SIGHUP, which keeps the survey and so is a way round the last review's gap 5. SIGINT and
  SIGTERM sent to the program and its child, or blocked at the start. 600 stops in the first 8 ms.
  SIGWINCH in a pause, no environment, no standard input, and a limit of 24 descriptors.
- An 11-minute pause, a table that took 200 s to come, and 400 s with the output unread or the survey
  suspended. Eight surveys of one file at once.
- A holder's lock growing, shrinking and splitting while a writer waits. One file under two names. A
  holder on pts/299, one whose first thread has ended, and one that starts the survey itself.
- Read and write leases reached through a link, and ones that are being broken. A shell's `flock 9`.

Not tried: network file systems, containers and other users.
