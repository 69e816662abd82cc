// Maps a file's locks, by queries that each reveal only one.
import ./kernel { DataFile, Kernel, Lock }
import ./records { Layout }
import ./spans { Position, Span }

// The file system answered with a lock outside the range that was asked about.
pub data StrayAnswer {}

pub spec fn was_revealed(lock: Lock) -> Bool {
  any Kernel.find_lock(_, _) returned answer { answer == lock }
}

spec fn was_found_free(byte: Int) -> Bool {
  any Kernel.find_lock(_, asked) returned answer { answer is none and asked.has(byte) }
}

// Every lock is the answer to a query, and no answer is dropped.
pub spec fn are_the_answers(locks: Set<Lock>) -> Bool {
  (every lock in locks { was_revealed(lock) })
    and every Kernel.find_lock(_, _) returned answer {
      if answer is some(lock) { locks.has(lock) }
    }
}

pub spec fn account_for_every_byte(locks: Set<Lock>) -> Bool {
  every byte: Position {
    was_found_free(byte) or any lock in locks { lock.bytes.has(byte) }
  }
}

// A record counts as free only if one query found all of it so. Between two queries, a lock could
// move from one part of it to the other.
spec fn account_for_record(locks: Set<Lock>, layout: Layout, index: Int) -> Bool {
  (any lock in locks { layout.record_overlaps(index, lock.bytes) })
    or any Kernel.find_lock(_, asked) returned answer {
      answer is none and layout.record_is_within(index, asked)
    }
}

pub spec fn account_for_every_record(locks: Set<Lock>, layout: Layout) -> Bool {
  every index: Int {
    if layout.record_overlaps(index, spans.everything) { account_for_record(locks, layout, index) }
  }
}

pub spec fn has_query_failed() -> Bool {
  Kernel.find_lock failed _
    or any Kernel.find_lock(_, asked) returned answer {
      answer is some(lock) and (lock.bytes.last < asked.first or asked.last < lock.bytes.first)
    }
}

// Asks about the whole file, and then about the gaps on both sides of each lock that's revealed.
// A read lock that lies wholly under other read locks may never be the answer to any query.
pub fn find_locks(file: DataFile, layout: Layout) -> Set<Lock> {
  claim if succeeds { are_the_answers(result) }
  claim if succeeds { account_for_every_byte(result) }
  claim if succeeds { account_for_every_record(result, layout) }
  claim fails == has_query_failed()

  var locks = Set<Lock>(), gaps: List<Span> = [spans.everything]
  while gaps.pop() is some(gap) {
    invariant every lock in locks { was_revealed(lock) }
    invariant every byte: Position {
      was_found_free(byte)
        or (any lock in locks { lock.bytes.has(byte) })
        or (any left in gaps { left.has(byte) })
    }

    invariant every index: Int {
      if layout.record_overlaps(index, spans.everything) {
        account_for_record(locks, layout, index)
          or any left in gaps { layout.record_is_within(index, left) }
      }
    }

    lock = file.find_lock(gap) else continue
    if not lock.bytes.overlaps(gap) { fail StrayAnswer {} }
    locks.add(lock)
    gaps.append(gaps_around(lock.bytes, gap, layout))
  }

  locks
}

// Returns what's left of `gap`, cut near its middle, with the half that's away from the lock last.
// The sweep takes that first, so that it gets ahead of a program that's locking one record after
// another, in either direction. Otherwise it could follow that program, and report its every step.
fn gaps_around(locked: Span, gap: Span, layout: Layout) -> List<Span> {
  require locked.overlaps(gap)
  claim every byte: Int {
    (any piece in result { piece.has(byte) }) == (gap.has(byte) and not locked.has(byte))
  }

  claim every index: Position {
    if layout.record_is_within(index, gap)
        and not layout.record_overlaps(index, locked)
        and layout.record_overlaps(index, gap) {
      any piece in result { layout.record_is_within(index, piece) }
    }
  }

  cut = cut_near(gap.last - (gap.last - gap.first) / 2, locked, layout)
  if cut <= gap.first { return gap.without(locked) }
  lower = Span { first: gap.first, last: cut - 1 }
  upper = Span { first: cut, last: gap.last }
  (near, far) = if locked.first < cut { (lower, upper) } else { (upper, lower) }
  near.without(locked) + far.without(locked)
}

// Returns the first byte above the cut. Only a record that's known to be locked is cut in two. Any
// other goes to the far half, so that the near one always shrinks.
fn cut_near(middle: Position, locked: Span, layout: Layout) -> Position {
  start = layout.round_down(middle)
  if locked.last < start { return start }
  if start < middle < layout.round_down(locked.first) { start + layout.record_size } else { middle }
}
