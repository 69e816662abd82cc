# lockmap

Shop floor programs often share flat data files, and lock each record while someone works on it. One
screen that's left open can keep its lock for hours, and stall a production line that needs the record.

lockmap shows a supervisor which records are locked, which process holds each lock, and who is waiting.
It takes no lock itself, so you can run it while the line is working. It looks at every file several
times, and each look is called a *sweep*. A lock that every sweep sees may have been forgotten, while one
that comes and goes is probably ordinary work. It runs on Linux, and maps `fcntl` byte-range locks.

**Before you survey a folder that Samba shares, turn its oplocks off.**
[Effects on other programs](#effects-on-other-programs) says why.

## Running a survey

Build the program with `stet build`, which needs a C compiler. That writes tmp/main, and its helper
tmp/main.foreign, which has to stay beside it. Give the program the folder of data files, and a CSV table
that lists each file in that folder with its header and record sizes in bytes.

You can paste this example into a shell at the top of the project. It makes one data file, and holds two
locks on it for a few seconds so that there's something to see.

```sh
stet build
mkdir -p tmp/shop
truncate -s 1408 tmp/shop/orders.dat
printf 'file,header,record\norders.dat,128,64\n' > tmp/layouts.csv
python3 -c 'import fcntl, time
f = open("tmp/shop/orders.dat", "r+")
fcntl.lockf(f, fcntl.LOCK_EX, 64, 256)
fcntl.lockf(f, fcntl.LOCK_SH, 128, 1344); time.sleep(2.5)
fcntl.lockf(f, fcntl.LOCK_UN, 128, 1344); time.sleep(4)' &
sleep 1
tmp/main tmp/shop tmp/layouts.csv
```

It prints this report, with your own time and process number. Record 3 is the one to ask about.

```text
5 sweeps, with pauses of 1s, from 2027-01-08T09:30:00.125714Z.
A lock that was seen again may have been released in between.

orders.dat
  RECORDS  MODE     PROCESS  STATUS      SWEEPS  BYTES      NOTES
  3        writing  4117     persistent  1-5     256-319
  20-21    reading  4117     passing     1-2     1344-1471  straddles records, past the end
  Records that every sweep found locked: 3

persistent: seen in every sweep
passing: seen, and then a later sweep found it gone
```

| Option | What it does |
|-|-|
| `--who` | It adds who is waiting, which process to look at first, and each process's user and terminal. |
| `--short` | It leaves out the files that are clear, and the passing locks that have gone. |
| `--sweeps N` | It sets the number of sweeps, which is at least 2, and 5 by default. |
| `--pause TIME` | It sets the pause between sweeps, such as `500ms` or `10s`. The default is `1s`. |

To stop early, press Ctrl-C, or send SIGINT or SIGTERM. A sweep that's under way is finished first, and
further such signals change nothing. If two or more sweeps are finished, you get their report, with a line
such as "Stopped early, after 3 of 100 sweeps." If that was all of them, it's the usual report.

| Exit code | Meaning |
|-|-|
| 0 | Every listed file was surveyed in every sweep, whether or not it had locks. |
| 1 | Some sweep had to skip a file, or the survey was stopped early. |
| 2 | There's no report. The options, the table, the folder or /proc/locks couldn't be used, or the survey was stopped before two sweeps had finished. |
| 3 | The report couldn't be written. |
| 101 | There's no report, because the program crashed or its helper process was killed. |

## Reading the report

Each lock gets a row. Records count from 1 and bytes from 0, and a range includes both its ends.

| Status | Meaning |
|-|-|
| `persistent` | Every sweep saw the lock. |
| `unclear` | The only sweeps that missed it were skipped, surveyed a different file under that name, or found other locks that could have hidden it. |
| `new` | It appeared partway through, and no later sweep found it gone. |
| `passing` | It was seen, and then a later sweep found it gone. |

A lock "straddles records" if it overlaps two or more, even if it covers them whole, and another note says
if it starts or ends inside one. "Past the end" goes by the file's size at the end of the last sweep that
saw the lock. A lock is shown as "3 onward" only if it reaches the largest possible offset.

A list of sweeps is never cut short. In any table, one of over 40 characters doesn't widen its column. The
rest of its row follows after two spaces, and those other cells are padded and widen their columns as usual.

Three kinds of warning can come under a file's name. Only the first changes the exit code.

```text
  NOT SURVEYED in sweeps 3-4: the folder was replaced
  Replaced before sweep 2: locks on the file that it replaced can't be seen.
  Whole-file lock listed in sweeps 1-2: it isn't mapped to records.
```

- "NOT SURVEYED" means that those sweeps had to skip the file, and gives the reason.
- "Replaced" means that a sweep found a different file under that name from the last one surveyed. Each
  file's locks then get their own rows, but the line of records that every sweep found locked goes by name.
- "Whole-file lock" means that the kernel listed a `flock` lock, shared or exclusive. That gets no row.

Files that are in the folder but not in the table are named near the end, and don't change the exit code.

### Who is holding whom up

`--who` adds two sections after the last file's. It changes no other line, and no exit code.

```text
Waiting
  FILE        RECORDS  HOLDER  WAITER  SWEEPS
  orders.dat  3        4117    4230    1-4
  parts.dat   9        4230    4388    2-4
  Look first at 4117: 2 waited on it in sweep 4.
  A program that keeps retrying isn't listed as waiting.

Processes
  PROCESS  PROGRAM   USER    TERMINAL  SWEEPS
  4117     ordentry  bench1  pts/3     1-4
  4230     picking   stores  tty2      1-4
  4388     linefeed  line    none      2-4
```

Waiting has a row for each lock and each process that the kernel listed in its queue. RECORDS are the
holder's, and not those that the waiter wants. If that sweep's queries didn't find the lock, as with a
whole-file lock, RECORDS is `not mapped` and HOLDER is `unknown`. Waiters that the kernel doesn't name,
such as those for open file description locks, count as one, `unknown`.

"Look first" goes by the last finished sweep. It names each process that's a holder in Waiting and isn't a
waiter there, and counts those that waited on it, directly or through others. If the kernel listed that
process as waiting too, it's probably a victim, and its line ends "It was itself waiting, on a file that
wasn't surveyed."

Processes has each numbered holder and waiter, with its short name, real user and terminal, as found at the
end of each sweep that saw it. It has `?` if it couldn't be looked up. It gets another row if its details
change, or its number passes to another process. Command lines are never read.

### A short report

`--short` surveys in the same way, with the same exit codes. A `passing` lock then gets a row only if the
last finished sweep saw it. A file that has no row left and no warning is *clear*, and has no section. One
line counts what was left out, as in "Clear: 51 of 60 files. Passing locks not shown: 352."

The key has only the statuses that still have a row. The sections of `--who` follow the "Clear" line
unchanged, and may name a lock that has no row.

## Limits

Every sweep asks the kernel about each file's record locks, with `F_GETLK` queries. It also reads the
*kernel's list*, /proc/locks, which is the only source for whole-file locks, leases and waits.

### Locks that can be missed

- A lock that comes and goes between two sweeps isn't seen.
- The kernel may never reveal a read lock that lies wholly under other read locks. Its records are still
  shown as locked, but its holder isn't named.
- A lock on a file that has been replaced or removed isn't seen.
- A whole-file lock can be missed, and its file get "No locks seen.", if it's held from outside the
  survey's container or on another machine, was taken since the list was read, or was left out by the
  kernel. In a container, the kernel also leaves out an inherited lock once the process that took it has
  ended.
- A whole-file lock can be listed just after its release. Only inode numbers are compared, so one on another
  disk can, rarely, be taken for this file's.

### Files that aren't surveyed

- Subfolders, and files that appear during a survey, aren't named as unsurveyed.
- The survey may only open files in the folder that it began with. If that's replaced, or a link that names
  it is pointed elsewhere, the later sweeps skip its files. Start a new survey to see them.
- A data file may be a link, but it's skipped unless it leads to a file in that folder or below it.
- A file is skipped while the kernel lists a write lease on it, such as a Samba oplock. Only inode numbers
  are compared, so a lease on another disk can, rarely, cause a skip.
- Files under /dev/shm are skipped with "Permission denied", whatever their permissions.
- If the folder or a link changes in the very instant of a sweep, or the folder does as the program starts,
  the reason for a skip can be wrong, and standard error may get advice about links. The file is still
  reported as not surveyed.

### Files that are replaced

Files are told apart by device, inode number and time of birth.

- A replacement that comes and goes between two sweeps of a name isn't noticed.
- Nor is one that reuses the old file's inode number, if the file system keeps no time of birth, or both
  files were born in the same tick of its clock. A local disk reuses a number only once nobody has the old
  file open, so its locks are really gone. A server may not wait for that.
- A file can be called replaced if its file system changes one of the three, as an overlay may when the
  file is first opened for writing.

### Waits and "Look first"

- A wait can be missed if the waiter or the holder is outside the survey's container or on another machine,
  if it began since the list was read, or if the kernel left it out. One can be listed just after it ends,
  and is then `not mapped` if its lock has gone too.
- A writer that's queued behind a hidden reader is `not mapped`.
- A chain of waits that ends at a whole-file lock on a surveyed file gets no "Look first" line. Nor do
  processes that wait on each other in a circle.
- A wait for which the kernel names no process can't be traced to one, so no chain goes through `unknown`.
  "Look first" may name a process that's itself waiting, by an open file description request, without
  saying so.
- A wait is matched to a file by inode number and device. File systems with no device of their own, such as
  btrfs, overlays, tmpfs and NFS, all count as one, so a wait on one can, rarely, be put down to another.

### Names of processes

- A process number could pass to another process within one sweep, and the newcomer would then be described
  for that sweep.
- A process that ends before the sweep does is `?` for it. So is one that /proc hides from you, as
  `hidepid` does. /proc has to be that of the survey's own container.
- A program can give itself any name. Login names come only from /etc/passwd, so a user from LDAP or a
  Windows domain is shown by number.

### Effects on other programs

- Opening a file breaks a write lease, such as a Samba oplock. The survey skips the files that it knows to
  be leased, but **turn oplocks off for the folder,** since a lease can still be broken in these cases:
  - It's held from outside the survey's container, or it's on the table of layouts.
  - It was granted since the list was read. A reading is used for a tenth of a second after it ends, or
    for as long as it took if that's longer.
  - Its file was renamed into place between the survey's check and its open.
  - The kernel left it out, as it can while other locks change. The list is read from 3 to 24 times, which
    makes that unlikely, except beside a lock that dozens of programs are waiting for. There it still
    happens if the queue just fills the kernel's buffer, at about 75 or 150 waiters, and can with any long
    queue on a machine that has over 4,000 locks.
- A program that asks for a write lease is refused it while a sweep has that file open.
- No writer is refused a record lock or queued behind one, but the kernel handles one lock call on a file
  at a time, and a query is such a call. It searches all the file's locks, so a sweep takes about 40 ms for
  1,000 locks on one file, and 4 s for 10,000.
- Each read of the kernel's list holds up every lock call on the machine. With 10,000 locks, the longest
  wait that was measured is 6 ms. With 50,000 it's 30 ms, and a sweep spends several seconds reading,
  during which a program that does nothing but lock runs over ten times slower.
- Beside `--pause 0s`, a program that does nothing but lock runs several times slower, even with few locks
  on the machine. At the default pause, no slowing was measured.

### Long surveys, and losing the report

- A survey's memory grows by about 120 bytes for each file in each sweep, and 80 for each lock in each
  sweep, even with `--short`. A shift of 28,800 sweeps takes under 20 MB for one busy file, 70 MB for one
  with 25 standing locks, and 200 MB for 60 idle files.
- Ctrl-C loses the report if it also ends the program that it's piped to, so use `> FILE` or `tee -i`.
- Signals other than SIGINT and SIGTERM, such as SIGHUP from a closed terminal, end a survey with no
  report. `nohup` keeps a survey going through SIGHUP.
- If the helper process is killed, there's no report, and the exit code is 101.
- If a sweep hangs, as on a dead server, or nobody reads the report, it takes SIGKILL to end the survey.

## What's proved, and what's only tested

`stet prove` checks the proofs, and `stet test --scripts` runs the tests. The proofs hold for any answers
that the kernel gives, in a run that doesn't crash or run out of memory. Many of them share three gaps,
which are only tested:

- Rules about leases, whole-file locks and waits start from what the survey last took from the kernel's
  list. It isn't proved that it takes everything that's there, reads it rightly and keeps it fresh.
- The text in each row is proved, but ordering the rows and lining them up isn't. Nor is putting the rows
  of `--who` and its "Look first" lines into the report.
- No lock or wait is lost or made up, but it isn't proved that each has only one row, or is counted only
  once in "Passing locks not shown".

### Proved

- **Doing no harm.** The Stet code never asks for a lock. It opens a data file only after finding it to be a
  regular file that isn't listed as leased.
- **Finding the locks.** Each sweep tries each listed file once, and what it finds is recorded for that
  sweep and for the very file that it opened. It reports exactly the locks that its own queries revealed.
  Every other byte was found free, and a record counts as free only if a single query found all of it free.
- **Skipping a file.** A sweep skips one exactly when it's missing, listed as leased, not a regular file or
  taken for a link that leads out, when a call on it failed, or when an answer lay outside the range that
  was asked about. The first line under its name then begins "NOT SURVEYED".
- **Statuses.** A lock is `persistent` exactly when every sweep saw it. It's `passing` exactly when a sweep
  found it gone after one saw it, and `new` exactly when it was found gone only before it was seen. A sweep
  doesn't count a lock as gone if it skipped the file, surveyed another file under that name, or found all
  its bytes under locks that could have hidden it. Locks on a file and on its replacement are different.
- **Rows.** Each lock that was seen gets a row, unless `--short` leaves it out. The row gives exactly the
  records that it overlaps, the header if it touches that, its mode, process, status and bytes, and the
  sweeps that saw it. It says "onward", "straddles records" and "past the end" exactly as described above.
- **A file's other lines.** The line of records that every sweep found locked has exactly those records.
  A section says "No locks seen." exactly when no sweep skipped the file, saw a lock or had a whole-file lock
  listed. It has a "Replaced" or "Whole-file lock" warning whenever one is due.
- **Stopping.** The survey looks for a signal before each sweep, and stops early exactly when it finds one.
  No sweep starts after that. The report has the whole of every sweep that started, and its second line
  then says how many that was.
- **Exit codes.** A survey that exits with 0 or 1 has printed just the report, with the caution that a lock
  may have been released between sweeps. The code is 1 exactly when a file was skipped or the survey was
  stopped early.
- **`--short`.** It leaves out exactly the rows and files described above, and the "Clear" line counts them.
  The other rows say the same as in the full report. Every sweep surveyed one and the same file under a
  clear file's name. Without `--short`, nothing is left out, and there's no "Clear" line.
- **Waiting.** A sweep sees exactly the waits that were taken from the kernel's list for the files that it
  surveyed, each with the lock that it's listed under. A wait gets that lock's records and holder exactly
  when the sweep's own queries found the same range, mode and process. Each wait gets a row, and each row
  is of a wait, with its file, records, holder and waiter, and exactly the sweeps that saw it.
- **"Look first".** It picks and counts exactly the processes described above. Its line ends "It was itself
  waiting" exactly when a request of that process's was taken from the list during the last finished sweep,
  and was on no file that the sweep surveyed.
- **Processes.** With `--who`, each sweep looks up exactly the numbered processes that it saw holding or
  waiting, before the next sweep starts. A process's row names exactly the sweeps that found it with those
  details. Without `--who`, no process is looked up.

Each answer to a query is also checked as it comes, to be a valid range that overlaps the one asked about.
The limits in package.stet keep the program from reading any command line.

### Only tested

- src/kernel.c opens, identifies and queries the files. Scripts check that it never asks for a lock, and
  that it's given the folder that was checked. They try it on real locks and leases, beside busy writers,
  with locks that change between two sweeps or two queries, and while each of its calls on a file fails in
  turn. That uses seccomp notifications, and is never skipped.
- Tests check that a sweep ends, and how long the pause is. They also check that a program that locks one
  record after another, in either direction, gets at most 100 rows from a sweep of an otherwise quiet file.
- Scripts check that real signals are caught, end a pause at once and disturb no call.
- Scripts check the reasons for a skip, and which links lead out, with real folders that are replaced,
  thousands of links and real denials.
- Plain models are compared with each file's section, both in full and with `--short`. That covers "No
  record locks seen.", the sweeps that the warnings name, their order, and that none appears without cause.
  Other models check the tables of `--who` and the order of its "Look first" lines.
- Tests check that `--short` surveys in the same way, and that `--who` changes no other line and reads the
  kernel's list no more often. Scripts try both on real locks and queues.
- Tests check which disk a wait is on, and how a process's name, user, terminal and starting time are read.
- Tests check that a long survey's statuses are worked out quickly, and that a long list of sweeps pads no
  other row. slow/long_survey.py checks a whole shift's report and memory, but has to be run by hand.
- Tests check the mid-record notes, the key to the statuses, the list of files that aren't in the table,
  how the options and the table are read, and when the exit code is 2, 3 or 101.
