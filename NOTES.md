# Notes

## Open questions
None.

## Rules that must always hold
1. The survey never takes a lock, and never makes a writer wait. The owner accepts the exceptions that
   README.md gives, for leases and for the delay beside tens of thousands of locks. They mustn't be
   widened.
2. Every range that I'm shown is one that the kernel gave in answer to a query, and it's shown against
   exactly the records that it overlaps.
3. A record that stays locked through a sweep is never missed.
4. A lock is called persistent only if every sweep saw it, and I'm never told that it was held in
   between. It's called passing only if a later sweep of the very same file found it gone.
5. A file that couldn't be surveyed is never shown as free of locks, and one that was skipped or
   replaced is never called clear.
6. Stopping early never makes a file look skipped, or a lock look gone, in a sweep that the stop cut
   short.
7. In each sweep that's named beside it, a wait was listed by the kernel in that very lock's queue, and a
   process was found just as it's described.
8. A process's command line is never shown. Without `--who`, no process is looked up.
9. `--short` changes only what's printed. Each lock in the full report either keeps the same cells or is
   counted as not shown, and one that the last finished sweep saw always keeps its row.
10. A long list of sweeps never makes another row longer, and no list is cut short.
11. If the last finished sweep's list showed a process waiting on a file that the sweep didn't survey,
    I'm never told to look first at it without being told that too.
12. A replaced folder, or a link that leads out of the folder, is never blamed on permissions, unless it
    changed in the very instant of a sweep.

## Other rules
Locks:
- Two sightings count as one lock if they have the same file name, actual file, range, mode and
  process. All unknown holders count as the same process.
- Files are reported in the table's order. A file's locks are ordered by status (persistent, unclear,
  new, passing), then by offset, then the shorter lock first, and then by which was seen first.
- The records that every sweep found locked end in "onward" only if every sweep found a lock that
  reaches the largest possible offset.
- A whole-file lock is reported only for the sweeps that surveyed the file. One that a program is only
  waiting for doesn't count.

Files:
- A table is refused if it lists no file, a file twice, or a name with a folder in it. Extra columns are
  ignored.
- A link that leads out of the folder, even by `..` and back in, is skipped for that reason, whether or
  not its target exists. A link to a full path stays inside if that begins with the folder's path, as
  given or as it really is.
- While another folder has the surveyed one's path, a file that can't be opened is put down to that,
  whatever its permissions. One that's missing, leased or not a regular file there keeps that reason.
- If a query fails, all that its sweep found in that file is dropped, and the next sweep tries again.

Stopping:
- SIGINT stops a survey even if it began with that signal ignored, as after a script's `&`.

`--who`:
- A wait for a whole-file lock is `not mapped`, even if its holder also has a record lock on the whole
  file.
- Waiting goes by process numbers, as a lock's own row does. If a number passes to another process,
  only Processes shows that.
- A process that waits for a lock that's `not mapped` still counts as a waiter, so it gets no "Look
  first" line. The holder of such a lock is in Processes only if a query or a queue names it elsewhere.
- For "It was itself waiting", a file that the last sweep skipped wasn't surveyed, and nor was one that
  had been replaced. Any kind of wait counts, in any reading of the list that the sweep made.
- If a process goes back to its earlier details, it goes back to their row.
- TERMINAL alone is `?` if the process has a terminal whose name can't be found.

`--short`:
- A passing lock has no row if the last finished sweep skipped its file, or surveyed another file under
  that name, since that sweep didn't see it.
- A file whose rows were all left out is never said to have had no locks.
- The "Clear" line has the same words for any numbers, as in "1 of 1 files", and no commas in them.
