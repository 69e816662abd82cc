// Compares the sweeps of one file, to separate passing locks from persistent ones. A verdict is
// only about what the sweeps saw: a lock may have been released and taken again between any two.
import ./kernel { Lock, ProcessId }
import ./records { Layout }
import ./span_sets { SpanSet }
import ./spans { Position, Span }
import ./survey { Outcome }

pub table Verdict | meaning: Str {
  persistent      | "seen in every sweep"
  unclear         | "missed only by sweeps that were skipped, or where other locks could have hidden it"
  new             | "appeared during the survey, and no later sweep found it gone"
  passing         | "seen, and then a later sweep found it gone"
}

// `sightings` has the indexes of the sweeps that saw the lock, and `file_size` is from the last.
pub data History { lock: Lock, sightings: List<Size>, file_size: Position, verdict: Verdict }

data Trail { sightings: List<Size>, file_size: Position }

spec fn are_sightings(indexes: [Size], lock: Lock, outcomes: [Outcome]) -> Bool {
  every index: Size {
    indexes.has(index) == (index < outcomes.size and outcomes[index].saw(lock))
  }
}

spec fn was_missed(lock: Lock, outcomes: [Outcome]) -> Bool {
  any outcome in outcomes { outcome is :swept(_) and not outcome.saw(lock) }
}

// Returns one History for each lock that any sweep saw.
pub fn histories(outcomes: [Outcome]) -> List<History> {
  claim every outcome in outcomes {
    every lock: Lock {
      if outcome.saw(lock) {
        any each in result { each.lock == lock }
      }
    }
  }

  claim every each in result {
    any outcome in outcomes { outcome.saw(each.lock) }
  }

  claim every each in result { are_sightings(each.sightings, each.lock, outcomes) }
  claim every each in result {
    (each.verdict is :persistent) == every outcome in outcomes { outcome.saw(each.lock) }
  }

  // A sweep that couldn't look is never the reason that a lock is dismissed.
  claim every each in result {
    if each.verdict is :passing | :new { was_missed(each.lock, outcomes) }
  }

  covers = outcomes.map(outcome => cover_of(outcome))
  trails(outcomes).map((lock, trail) => History {
    lock,
    sightings: trail.sightings,
    file_size: trail.file_size,
    verdict: judge(lock, outcomes, covers),
  })
}

spec fn lists(by_lock: Map<Lock, Trail>, lock: Lock, index: Size) -> Bool {
  by_lock.get(lock) is some(trail) and trail.sightings.has(index)
}

fn trails(outcomes: [Outcome]) -> Map<Lock, Trail> {
  claim every lock, _ in result {
    any outcome in outcomes { outcome.saw(lock) }
  }

  claim every lock: Lock {
    every index: Size {
      lists(result, lock, index) == (index < outcomes.size and outcomes[index].saw(lock))
    }
  }

  var by_lock = Map<Lock, Trail>()
  for index, outcome in outcomes {
    invariant every each: Lock {
      every at: Size {
        lists(by_lock, each, at) == (at < index and outcomes[at].saw(each))
      }
    }

    :swept(findings) = outcome else continue
    for lock in findings.locks {
      invariant every each: Lock {
        every at: Size {
          lists(by_lock, each, at)
            == (at <= index and outcomes[at].saw(each) and (at < index or not _rest.has(each)))
        }
      }

      edit trail = by_lock.get_or_insert(lock, Trail { sightings: [], file_size: 0 })
      trail.sightings.push(index)
      trail.file_size = findings.file_size
    }
  }

  by_lock
}

fn judge(lock: Lock, outcomes: [Outcome], covers: [Cover]) -> Verdict {
  require covers.size == outcomes.size
  claim (result is :persistent) == every outcome in outcomes { outcome.saw(lock) }
  claim if result is :passing | :new { was_missed(lock, outcomes) }

  var verdict = Verdict.persistent, was_seen = false
  for index, outcome in outcomes {
    if outcome.saw(lock) {
      was_seen = true
    } else if outcome is :skipped(_) or covers[index].could_hide(lock) {
      if verdict is :persistent { verdict = :unclear }
    } else if was_seen {
      return :passing
    } else {
      verdict = :new
    }
  }

  verdict
}

pub spec fn found_locked(outcome: Outcome, layout: Layout, record: Int) -> Bool {
  outcome is :swept(findings)
    and any lock in findings.locks { layout.record_overlaps(record, lock.bytes) }
}

// The indexes of the records that every sweep found locked, by whichever lock. A forgotten record
// shows here even if its lock kept changing its range or its mode.
pub fn locked_in_every_sweep(layout: Layout, outcomes: [Outcome]) -> SpanSet {
  require not outcomes.is_empty()
  claim every record: Int {
    result.has(record) == every outcome in outcomes { found_locked(outcome, layout, record) }
  }

  var common = SpanSet.of([spans.everything])
  for at, outcome in outcomes {
    invariant every record: Position {
      common.has(record)
        == every earlier in outcomes[..at] { found_locked(earlier, layout, record) }
    }

    :swept(findings) = outcome else return SpanSet.of([])
    locked = SpanSet.of(findings.locks.filter_map(lock => layout.records_of(lock.bytes)))
    common = common.intersection(locked)
  }

  common
}

// A read lock can be hidden under anyone's read locks. A write lock can only vanish into a wider
// one of its own holder's, since the kernel merges a holder's neighboring locks.
type Group = readers | writer(ProcessId?)

fn group_of(lock: Lock) -> Group {
  match lock.mode {
    :reading => :readers
    :writing => :writer(lock.process)
  }
}

// The bytes that each group had locked in one sweep.
data Cover { by_group: Map<Group, SpanSet> }

fn cover_of(outcome: Outcome) -> Cover {
  var parts = Map<Group, List<Span>>()
  if outcome is :swept(findings) {
    for lock in findings.locks { parts.get_or_insert(group_of(lock), []).push(lock.bytes) }
  }

  Cover { by_group: Map.of_pairs(parts.map((group, bytes) => (group, SpanSet.of(bytes)))) }
}

fn Cover.could_hide(self, lock: Lock) -> Bool {
  @by_group.get(group_of(lock)) is some(bytes) and bytes.covers(lock.bytes)
}
