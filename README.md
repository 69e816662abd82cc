# lockmap

Shows which records of shared data files are locked, for reading or writing, without taking any
lock. It runs on Linux, and maps `fcntl` byte-range locks by `F_GETLK` queries.

## Running it

`stet build` needs a C compiler. It writes tmp/main, and tmp/main.foreign, which has to stay beside it.

List the data files in a CSV table, with their header and record sizes in bytes. This example also
holds two locks for a few seconds, to have something to show.

    mkdir -p tmp/shop
    truncate -s 1408 tmp/shop/orders.dat
    printf 'file,header,record\norders.dat,128,64\n' > tmp/layouts.csv
    python3 -c 'import fcntl, time
    f = open("tmp/shop/orders.dat", "r+")
    fcntl.lockf(f, fcntl.LOCK_EX, 64, 256)
    fcntl.lockf(f, fcntl.LOCK_SH, 128, 1344); time.sleep(2.5)
    fcntl.lockf(f, fcntl.LOCK_UN, 128, 1344); time.sleep(4)' &
    sleep 1
    tmp/main tmp/shop tmp/layouts.csv

```text
5 sweeps, with pauses of 1s, from 2027-01-08T09:30:00.125714Z.
A lock that was seen again may have been released in between.

orders.dat
  RECORDS  MODE     PROCESS  STATUS      SWEEPS  BYTES      NOTES
  3        writing  4117     persistent  1-5     256-319
  20-21    reading  4117     passing     1-2     1344-1471  straddles records, past the end
  Records that every sweep found locked: 3

persistent: seen in every sweep
passing: seen, and then a later sweep found it gone
```

Records count from 1 and bytes from 0, and a range includes both its ends. A lock may also be `new`,
if it appeared partway and wasn't then found gone, or `unclear`, if the only sweeps that missed it
were skipped, surveyed a different file under that name, or found other locks that could have hidden
it. `--sweeps N` and `--pause TIME` (such as `500ms` or `10s`) set how long to watch.

A list of sweeps is never cut short. In any table, one of over 40 characters doesn't widen its column,
and the rest of its row follows after two spaces.

A survey keeps what every sweep found, so its memory grows by about 120 bytes for each file in each
sweep, and 80 for each lock in each sweep. `--short` doesn't change that. A shift of 28,800 sweeps takes
under 20 MB for one busy file, 70 MB for one with 25 standing locks, and 200 MB for 60 idle files.

Each sweep opens a file afresh by its name. If it finds a different file from the last one surveyed,
the report says so. Each file's locks then get their own rows, but the line of records goes by name.

```text
  Replaced before sweep 3: locks on the file that it replaced can't be seen.
```

The survey may only open files in the folder that it began with. If that's replaced, or a link that
names it is pointed elsewhere, the later sweeps skip its files. Start a new survey to see them. A data
file may be a link, but only to a file in that folder or below it.

```text
  NOT SURVEYED in sweeps 3-4: the folder was replaced
  NOT SURVEYED in sweeps 1-4: it's a link that leads out of the folder
```

A whole-file `flock` lock, shared or exclusive, is taken from the kernel's list in /proc/locks. It gets
no row. Neither this line nor the one above changes the exit code.

```text
  Whole-file lock listed in sweeps 1-4: it isn't mapped to records.
  No record locks seen.
```

Ctrl-C, SIGINT or SIGTERM ends the pause, and no further sweep starts. A sweep that's under way is
finished first, and further such signals change nothing. If two or more sweeps are finished, you get
their report, with a second line such as "Stopped early, after 3 of 100 sweeps." If that was all of
them, it's the usual report.

| Exit code | Meaning |
|-|-|
| 0 | Every listed file was surveyed in every sweep, whether or not it had locks. |
| 1 | Some sweep had to skip a file (`NOT SURVEYED` says why), or the survey was `Stopped early`. |
| 2 | There's no report: the options, the table, the folder or /proc/locks couldn't be used, or it was stopped before two sweeps had finished. |
| 3 | The report couldn't be written. |

## A short report

`--short` surveys in the same way, with the same exit codes, and prints less.

```text
4 sweeps, with pauses of 1s, from 2027-01-08T09:30:00.125714Z.
A lock that was seen again may have been released in between.

orders.dat
  RECORDS  MODE     PROCESS  STATUS      SWEEPS  BYTES    NOTES
  3        writing  4117     persistent  1-4     256-319
  Records that every sweep found locked: 3

Clear: 51 of 60 files. Passing locks not shown: 352.

persistent: seen in every sweep
```

A `passing` lock gets a row only if the last finished sweep saw it. A file is clear, and has no section,
if it has no row left, no whole-file lock was listed for it, no sweep skipped it, and it wasn't replaced.
So a `NOT SURVEYED` or "Replaced" line is never left out. The key has only the statuses that still
have a row. The sections of `--who` follow the "Clear" line unchanged, and may name a lock with no row.

## Who holds each lock, and who is held up

`--who` adds two sections after the last file's. It changes no other line, and no exit code.

```text
Waiting
  FILE        RECORDS  HOLDER  WAITER  SWEEPS
  orders.dat  3        4117    4230    1-4
  parts.dat   9        4230    4388    2-4
  Look first at 4117: 2 waited on it in sweep 4.
  A program that keeps retrying isn't listed as waiting.

Processes
  PROCESS  PROGRAM   USER    TERMINAL  SWEEPS
  4117     ordentry  bench1  pts/3     1-4
  4230     picking   stores  tty2      1-4
  4388     linefeed  line    none      2-4
```

Waiting has a row for each lock and each process that /proc/locks showed in its queue. RECORDS are the
holder's, and not those that the waiter wants. If that sweep's queries didn't find the lock, as with a
whole-file lock, RECORDS is `not mapped` and HOLDER is `unknown`. Waiters that the kernel doesn't name,
such as those for open file description locks, count as one, `unknown`.

"Look first" goes by the last finished sweep. It names each process that's a holder in Waiting and isn't
a waiter there, and counts those that waited on it, directly or through others. No chain goes through
`unknown`, and processes that wait on each other in a circle get no line. If that sweep's list showed
the process waiting on any file that the sweep didn't survey, it's probably a victim, and its line says so:

```text
  Look first at 4230: 1 waited on it in sweep 4. It was itself waiting, on a file that wasn't surveyed.
```

Processes has each numbered holder and waiter, with its short name, real user and terminal, as found
at the end of each sweep that saw it. It has `?` if it couldn't be looked up. It gets another row if its
details change, or its number passes to another process. Command lines are never read.

## What it can't promise

- A lock that comes and goes between sweeps isn't seen.
- The kernel's list is as fallible for whole-file locks as for leases (below). One can be missed, and
  its file get "No locks seen.", if it's held from outside the survey's container or on another
  machine, was taken since the list was read, or was left out by the kernel. In a container, the
  kernel also leaves out an inherited lock once the process that took it has ended. A lock can be
  listed just after its release. Only inode numbers are compared, so one on another disk can, rarely,
  be taken for this file's.
- The list is as fallible for waiters. A wait can be missed if the waiter or the holder is outside the
  survey's container or on another machine, if it began since the list was read, or if the kernel left
  it out. One can be listed just after it ends, and is then `not mapped` if its lock has gone too. A
  wait on another disk can, rarely, be taken for this file's, if the inode numbers are the same and
  neither file system has a device of its own, as with btrfs, overlays, tmpfs and NFS.
- A wait for which the kernel names no process can't be traced to one. So "Look first" may name a
  process that's itself waiting, by an open file description request, without saying so.
- A process number could pass to another process within one sweep, and the newcomer would then be
  described for that sweep. A process that ends before the sweep does is `?` for it. So is one that
  /proc hides from you, as `hidepid` does. /proc has to be that of the survey's own container.
- A program can give itself any name. Login names come only from /etc/passwd, so a user from LDAP or a
  Windows domain is shown by number.
- The kernel may never reveal a read lock that lies wholly under other read locks. Its records are
  still shown as locked, but its holder isn't named.
- A lock on a file that has been replaced or removed isn't seen. Files are told apart by device, inode
  number and time of birth, so:
  - A replacement that comes and goes between two sweeps of a name isn't noticed.
  - Nor is one that reuses the old file's inode number, if the file system keeps no time of birth, or
    both files were born in the same tick of its clock. A local disk reuses a number only once nobody
    has the old file open, so its locks are really gone. A server may not wait for that.
  - A file can be called replaced if its file system changes one of the three, as an overlay may when
    the file is first opened for writing.
- If the folder or a link changes in the very instant of a sweep, or the folder does as the program
  starts, the reason for a skip can be wrong, and standard error may get advice about links. The file is
  still reported as not surveyed.
- Files under /dev/shm are skipped with "Permission denied", whatever their permissions (REVIEWS.md).
- A stop loses the report if Ctrl-C also ends the program that it's piped to, so use `> FILE` or
  `tee -i`. Other signals, such as SIGHUP from a closed terminal, end a survey with no report. If a
  sweep hangs, as on a dead server, or nobody reads the report, it takes SIGKILL.
- Opening a file breaks a write lease, such as a Samba oplock, so a data file that /proc/locks shows
  as leased is skipped. **Turn oplocks off for the folder,** since a lease can still be broken in
  these cases:
  - It's held from outside the survey's container, or it's on the table of layouts.
  - It was granted since the list was read. A reading is used for a tenth of a second after it ends,
    or for as long as it took if that's longer.
  - Its file was renamed into place between the survey's check and its open.
  - The kernel left it out, as it can while other locks change. The list is read from 3 to 24 times,
    which makes that unlikely, except beside a lock that dozens of programs are waiting for. There
    it still happens if the queue just fills the kernel's buffer, at about 75 or 150 waiters, and
    can with any long queue on a machine that has over 4,000 locks.
- A program that asks for a write lease is refused it while a sweep has that file open.
- No writer is refused a record lock or queued behind one, but the kernel handles one lock call on a
  file at a time, and a query is such a call. It searches all the file's locks, so a sweep takes about
  40 ms for 1,000 locks on one file, and 4 s for 10,000.
- Each read of /proc/locks holds up every lock call on the machine. With 10,000 locks, the longest
  wait that was measured is 6 ms. With 50,000 it's 30 ms, and a sweep spends several seconds reading,
  during which a program that does nothing but lock runs over ten times slower.

## What's proved, and what's tested

The proofs hold for any answers that the kernel gives, in a run that doesn't crash or run out of
memory. Three gaps are shared by many of the rules below, and are only tested:

- **The kernel's list.** Rules about leases, whole-file locks and waits start from what the survey last
  took from /proc/locks. That it takes everything that's there, reads it rightly and keeps it fresh
  isn't proved.
- **Printing the tables.** The text in each row is proved. Ordering the rows and lining them up isn't.
  Nor is putting the rows of `--who` and its "Look first" lines into the report.
- **Repeats.** No lock or wait is lost or made up, but it isn't proved that each has only one row, or
  is counted only once in "Passing locks not shown".

### Proved

Sweeping:

- The Stet code never asks for a lock. That the C code doesn't is only tested.
- Each sweep tries each listed file once, by its own name. What it finds is recorded for that sweep,
  and for the very file that it opened.
- A sweep reports exactly the locks that its own queries revealed. Every other byte was found free. A
  record counts as free only if a single query found all of it free.
- A file is opened only after it was found to be a regular file that isn't listed as leased.
- A sweep skips a file exactly when it's missing, listed as leased, not a regular file or taken for a
  link that leads out, when a call on it failed, or when an answer lay outside the range that was asked
  about. Telling which links lead out is only tested.
- The survey looks for a signal before each sweep, and stops early exactly when it finds one. No sweep
  starts after that, and a report has the whole of every sweep that started.

Statuses:

- A lock is `persistent` exactly when every sweep saw it. It's `passing` exactly when a sweep found it
  gone after one saw it, and `new` exactly when it was found gone only before it was seen.
- A sweep doesn't count a lock as gone if it skipped the file, surveyed another file under that name,
  or found all the lock's bytes under locks that could have hidden it.
- Locks on a file and on its replacement are different locks.

The report:

- Each lock that was seen gets a row, unless `--short` leaves it out. The row gives exactly the records
  that it overlaps, the header if it touches that, its mode, process, status and bytes, and the sweeps
  that saw it.
- A row says "onward" exactly when the lock reaches the largest offset, "straddles records" exactly
  when it overlaps two or more, and "past the end" exactly when it was so in the last sweep that saw it.
- The line of records that every sweep found locked has exactly those records.
- If any sweep skipped a file, the first line under its name begins "NOT SURVEYED". A section says "No
  locks seen." exactly when no sweep skipped the file, saw a lock or had a whole-file lock listed.
- A section has a "Replaced" line if a sweep surveyed a different file from the last one surveyed, and
  a "Whole-file lock" line if one was listed for a sweep that surveyed the file.
- A survey that exits with 0 or 1 has printed just the report, with the caution that a lock may have
  been released between sweeps. The code is 1 exactly when a file was skipped or the survey was stopped
  early. A stopped survey's second line says so, and after how many sweeps.

`--short`:

- It leaves out exactly the passing locks that the last finished sweep didn't see. The other rows say
  the same as in the full report.
- It leaves out exactly the files that have no row left, had no whole-file lock listed and were never
  skipped or replaced. So every sweep surveyed one and the same file under that name.
- The "Clear" line gives the numbers of files left out, of files in all, and of rows left out.
- Without it, no lock or file is left out, and there's no "Clear" line.

`--who`:

- A sweep sees exactly the waits that were taken from the kernel's list for the files that it surveyed.
  Each belongs to the lock that it's listed under.
- A wait gets its lock's records and holder exactly when that sweep's own queries found the same range,
  mode and process. So no range comes from the list alone.
- Each wait gets a row, and each row is of a wait. It gives the file, the records, the holder, the
  waiter, and exactly the sweeps that saw that wait.
- "Look first" picks exactly the processes that are a holder in one of the last finished sweep's waits,
  and a waiter in none. It counts exactly those that waited on each, directly or through numbered
  processes. All `unknown` waiters count as one.
- Its line ends "It was itself waiting, on a file that wasn't surveyed." exactly when a request of that
  process's was taken from the list during that sweep, and was on no file that the sweep surveyed.
- Each sweep looks up exactly the numbered processes that it saw holding or waiting, before the next
  sweep starts. A process's row names exactly the sweeps that found it with those details.
- Without it, no process is looked up.

### Only tested

- src/kernel.c, which opens, identifies and queries the files, and that it's given the same folder that
  was checked. The scripts in test/ try it on real locks and leases, beside busy writers, and with
  locks that change between two sweeps or two queries. They check its system calls, while each open,
  query and stat call fails in turn. That uses seccomp notifications, and is never skipped.
- That a sweep ends, and the pause between sweeps. Also that a program that locks one record after
  another, in either direction, gets no more than 100 rows from a sweep of an otherwise quiet file.
- That real signals are caught, end a pause at once and disturb no call. A script sends them at each
  of a survey's calls on a data file, and between them.
- Telling which disk a listed wait is on.
- Reading a process's name, user, terminal and starting time, which tells it from a later one with the
  same number. That no command line is read is enforced by the limits in package.stet.
- That `--who` changes no other line, and reads the kernel's list no more often. Its tables and the
  order of its "Look first" lines are compared with plain models, and scripts try real queues.
- That `--short` surveys in the same way. Its sections and key are compared with a plain model, and a
  script checks whole reports of real locks.
- That a long survey's statuses are worked out quickly, and that a long list of sweeps pads no other
  row. slow/long_survey.py checks the size and memory of a whole shift's survey. The gate doesn't run it.
- "No record locks seen." Also which sweeps the "NOT SURVEYED", "Replaced" and "Whole-file lock" lines
  name, their order, and that the last two appear only when they should. Those and the table of locks
  are compared with a plain model, on generated locks, failures, replacements and lists.
- The reasons for a skip. Scripts try real folders that are replaced, thousands of links, and real denials.
- The mid-record notes, the key to the statuses, and the list of files that
  aren't in the table.
- Reading the options and the table of layouts, and that exit codes 2 and 3 are given only for
  the reasons above.

Checked on every query: the answer is a valid range, and overlaps the one that was asked about.
