# Notes

## Open questions
None.

## Rules that must always hold
1. The survey never takes a lock, and never makes a writer wait.
2. Every range that I'm shown is one that the kernel gave in answer to a query.
3. A lock is shown against exactly the records that it overlaps: none extra, and none left out.
4. A record that stays locked through a sweep is never missed.
5. A lock is called persistent only if every sweep saw it, and I'm never told that it was held in
   between.
6. A file that couldn't be surveyed is never shown as free of locks.
7. A lock is called passing only if a later sweep of the very same file found it gone.
8. Stopping early never makes a file look skipped, or a lock look gone, in a sweep that the stop cut
   short.
9. I'm told that a process waited for a lock only if the kernel listed it in that very lock's queue,
   for each sweep that's named.
10. A process is described only as it was found in the sweeps named beside it.
11. A process's command line is never shown. Without `--who`, no process is looked up.
12. Each lock in the full report either has the same cells with `--short`, or is counted as not shown.
13. A lock that the last finished sweep saw always has its row.
14. `--short` changes only what's printed, and nothing of it shows in a report that didn't ask for it.
15. A long list of sweeps never makes another row longer, and no list is cut short.
16. A file that was skipped or replaced is never called clear.
17. If the last finished sweep's list showed a process waiting on a file that the sweep didn't survey,
    I'm never told to look first at it without being told that too.
18. A replaced folder, or a link that leads out of the folder, is never blamed on permissions, unless it
    changed in the very instant of a sweep.

The owner accepts the exceptions to rule 1 that README.md gives, for leases and for the delay beside
tens of thousands of locks. They mustn't be widened.

## Other rules
- A lock straddles records if it overlaps two or more, even if it covers them whole. Starting or
  ending inside a record is noted separately.
- The kernel's list of locks is always read. There's no option to skip it.
- Two sightings count as one lock if they have the same file name, actual file, range, mode and
  process. All unknown holders count as the same process.
- "Past the end" goes by the file's size at the end of the last sweep that saw the lock.
- Only a lock that reaches the largest possible offset is shown as "N onward". The records that every
  sweep found locked end that way only if every sweep found such a lock.
- Files are reported in the table's order. A file's locks are ordered by status (persistent,
  unclear, new, passing), then by offset, and then by which was seen first.
- The other cells in a row with a long list of sweeps are padded, and widen their columns, as in any row.
- A name in the table is of a file directly in the folder. It may be a link, but one that leads out
  of the folder, even by `..` and back in, is skipped for that reason, whether or not its target exists.
  A link to a full path stays inside if that begins with the folder's path, as given or as it really is.
- While another folder has the surveyed one's path, a file that can't be opened is put down to that,
  whatever its permissions. One that's missing, leased or not a regular file there keeps that reason.
- A table that lists no file, or a file twice, is refused. Extra columns are ignored.
- Files that are in the folder but not in the table are named, and don't affect the exit code.
- If a query fails, all that its sweep found in that file is dropped, and the next sweep tries again.
- Leases are matched by inode number alone, so a lease on another disk can, rarely, cause a skip.
- A whole-file lock is reported only for the sweeps that surveyed the file. One that a program is only
  waiting for doesn't count.
- SIGINT stops a survey even if it began with that signal ignored, as after a script's `&`.
- A sweep's queries "found" a listed lock if one of them gave its range, mode and process. A whole-file
  lock is never taken for a record lock that covers the whole file.
- A queue is matched to a file by inode number and device. Devices that have no disk of their own
  (major number 0) all count as one, since btrfs and overlays give two numbers for the same file.
- Waiting goes by process numbers, as a lock's own row does. If a number passes to another process,
  only Processes shows that.
- A process that waits for a lock that's `not mapped` still counts as a waiter, so it gets no "Look
  first" line. The holder of such a lock is in Processes only if a query or a queue names it elsewhere.
- For "It was itself waiting", a file that the last sweep skipped wasn't surveyed, and nor was one that
  had been replaced. Any kind of wait counts, in any reading of the list that the sweep made.
- Processes are looked up once in each sweep, after its last file. One that ends before that is `?` for
  that sweep. If a process goes back to its earlier details, it goes back to their row.
- TERMINAL alone is `?` if the process has a terminal whose name can't be found.
- With `--short`, a passing lock has no row if the last finished sweep skipped its file, or surveyed
  another file under that name, since that sweep didn't see it.
- With `--short`, a file whose rows were all left out is never said to have had no locks.
- The "Clear" line has the same words for any numbers, as in "1 of 1 files", and no commas in them.
