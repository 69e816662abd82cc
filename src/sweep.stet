// Maps a file's locks, by queries that each reveal only one.
import ./kernel { DataFile, Lock }
import ./spans { Span }

// The file system answered with a lock outside the range that was asked about.
pub data StrayAnswer {}

// Asks about the whole file, and then about the gaps on both sides of each lock that's revealed.
// A read lock that lies wholly under other read locks may never be the answer to any query.
pub fn find_locks(file: DataFile) -> Set<Lock> {
  var locks = Set<Lock>(), gaps: List<Span> = [spans.everything]
  while gaps.pop() is some(gap) {
    lock = file.find_lock(gap) else continue
    if not lock.bytes.overlaps(gap) { fail StrayAnswer {} }
    locks.add(lock)
    gaps.append(gaps_around(lock.bytes, gap))
  }

  locks
}

// Returns what's left of `gap`, lowest first, and cut at its middle. The sweep takes the highest
// piece first, so that it gets ahead of a program that's locking one new record after another.
// Without the cut, it could follow that program forever.
fn gaps_around(locked: Span, gap: Span) -> List<Span> {
  require locked.overlaps(gap)

  if gap.first == gap.last { return [] }
  middle = gap.first + (gap.last - gap.first) / 2
  lower = Span { first: gap.first, last: middle }
  upper = Span { first: middle + 1, last: gap.last }
  lower.without(locked) + upper.without(locked)
}
