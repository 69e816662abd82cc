// Compares the sweeps of one file, to separate passing locks from persistent ones. A verdict is
// only about what the sweeps saw: a lock may have been released and taken again between any two.
import ./kernel { Lock, ProcessId }
import ./records { Layout }
import ./span_sets { SpanSet }
import ./spans { Position, Span }
import ./survey { Outcome }

pub table Verdict | meaning: Str {
  persistent      | "seen in every sweep"
  unclear         | "missed only by sweeps that were skipped, or where other locks could have hidden it"
  new             | "appeared during the survey, and no later sweep found it gone"
  passing         | "seen, and then a later sweep found it gone"
}

// `sightings` has the indexes of the sweeps that saw the lock, and `file_size` is from the last.
pub data History { lock: Lock, sightings: List<Size>, file_size: Position, verdict: Verdict }

data Trail { sightings: List<Size>, file_size: Position }

spec fn are_sightings(indexes: [Size], lock: Lock, outcomes: [Outcome]) -> Bool {
  every index: Size {
    indexes.has(index) == (index < outcomes.size and outcomes[index].saw(lock))
  }
}

spec fn was_missed(lock: Lock, outcomes: [Outcome]) -> Bool {
  any outcome in outcomes { outcome is :swept(_) and not outcome.saw(lock) }
}

// `size` is the file's in the last sweep that saw the lock.
spec fn is_latest_size(size: Position, sightings: [Size], outcomes: [Outcome]) -> Bool {
  sightings.last() is some(latest)
    and outcomes.get(latest) is some(:swept(findings))
    and findings.file_size == size
    and every index in sightings { index <= latest }
}

spec fn could_mask(other: Lock, lock: Lock) -> Bool {
  other.mode == lock.mode and (lock.mode is :reading or other.process == lock.process)
}

spec fn masks(outcome: Outcome, lock: Lock, byte: Int) -> Bool {
  outcome is :swept(findings)
    and any other in findings.locks { could_mask(other, lock) and other.bytes.has(byte) }
}

// The sweep finished, and some byte of the lock was under nothing that could have hidden it.
spec fn found_gone(outcome: Outcome, lock: Lock) -> Bool {
  outcome is :swept(_)
    and not outcome.saw(lock)
    and any byte in lock.bytes.first..=lock.bytes.last { not masks(outcome, lock, byte) }
}

// These two leave out the sweeps before `from`.
spec fn was_ever_gone(lock: Lock, outcomes: [Outcome], from: Size) -> Bool {
  any index in from..outcomes.size { found_gone(outcomes[index], lock) }
}

spec fn went_away(lock: Lock, outcomes: [Outcome], from: Size) -> Bool {
  any index in from..outcomes.size {
    outcomes[index].saw(lock) and was_ever_gone(lock, outcomes, index + 1)
  }
}

// A passing lock was seen and later found gone. A new one was found gone only before it was seen.
spec fn is_fair(verdict: Verdict, lock: Lock, outcomes: [Outcome]) -> Bool {
  (verdict is :passing) == went_away(lock, outcomes, 0)
    and (verdict is :new) == (was_ever_gone(lock, outcomes, 0) and not went_away(lock, outcomes, 0))
}

// A sweep saw the lock, and a later one looked at the very same file and didn't.
spec fn left_its_file(lock: Lock, outcomes: [Outcome]) -> Bool {
  any earlier in 0..outcomes.size {
    outcomes[earlier] is :swept(first)
      and first.locks.has(lock)
      and any later in earlier + 1..outcomes.size {
        outcomes[later] is :swept(second)
          and second.file == first.file
          and not second.locks.has(lock)
      }
  }
}

// Returns one History for each lock that any sweep saw.
pub fn histories(outcomes: [Outcome]) -> List<History> {
  claim every outcome in outcomes {
    every lock: Lock {
      if outcome.saw(lock) {
        any each in result { each.lock == lock }
      }
    }
  }

  claim every each in result {
    any outcome in outcomes { outcome.saw(each.lock) }
  }

  claim every each in result { are_sightings(each.sightings, each.lock, outcomes) }
  claim every each in result {
    (each.verdict is :persistent) == every outcome in outcomes { outcome.saw(each.lock) }
  }

  // A sweep that couldn't look is never the reason that a lock is dismissed.
  claim every each in result {
    if each.verdict is :passing | :new { was_missed(each.lock, outcomes) }
  }

  claim every each in result {
    if each.verdict is :passing { left_its_file(each.lock, outcomes) }
  }

  claim every each in result { is_fair(each.verdict, each.lock, outcomes) }
  claim every each in result { is_latest_size(each.file_size, each.sightings, outcomes) }

  absences = absences_in(outcomes)
  trails(outcomes).map((lock, trail) => History {
    lock,
    sightings: trail.sightings,
    file_size: trail.file_size,
    verdict: judge(lock, outcomes, absences),
  })
}

spec fn lists(by_lock: Map<Lock, Trail>, lock: Lock, index: Size) -> Bool {
  by_lock.get(lock) is some(trail) and trail.sightings.has(index)
}

fn trails(outcomes: [Outcome]) -> Map<Lock, Trail> {
  claim every lock, _ in result {
    any outcome in outcomes { outcome.saw(lock) }
  }

  claim every lock: Lock {
    every index: Size {
      lists(result, lock, index) == (index < outcomes.size and outcomes[index].saw(lock))
    }
  }

  claim every _, trail in result { is_latest_size(trail.file_size, trail.sightings, outcomes) }

  var by_lock = Map<Lock, Trail>()
  for index, outcome in outcomes {
    invariant every each: Lock {
      every at: Size {
        lists(by_lock, each, at) == (at < index and outcomes[at].saw(each))
      }
    }

    invariant every _, each in by_lock { is_latest_size(each.file_size, each.sightings, outcomes) }

    :swept(findings) = outcome else continue
    for lock in findings.locks {
      invariant every _, each in by_lock {
        is_latest_size(each.file_size, each.sightings, outcomes)
      }

      invariant every each: Lock {
        every at: Size {
          lists(by_lock, each, at)
            == (at <= index and outcomes[at].saw(each) and (at < index or not _rest.has(each)))
        }
      }

      edit trail = by_lock.get_or_insert(lock, Trail { sightings: [], file_size: 0 })
      trail.sightings.push(index)
      trail.file_size = findings.file_size
    }
  }

  by_lock
}

// `passing` has the locks that were seen and later found gone. `common` has what was covered in
// every sweep that finished, and is none if none did.
data Absences { passing: Set<Lock>, common: Cover? }

fn Absences.was_gone(self, lock: Lock) -> Bool {
  @common is some(cover) and not cover.could_hide(lock)
}

spec fn Absences.are_of(self, outcomes: [Outcome], from: Size) -> Bool {
  (every lock: Lock { @was_gone(lock) == was_ever_gone(lock, outcomes, from) })
    and every lock: Lock { @passing.has(lock) == went_away(lock, outcomes, from) }
}

// Goes back from the last sweep, so that a lock is compared with all the later ones at once.
fn absences_in(outcomes: [Outcome]) -> Absences {
  claim result.are_of(outcomes, 0)

  var absences = Absences { passing: Set(), common: none }
  for at, outcome in reverse outcomes {
    invariant absences.are_of(outcomes, at)

    absences.add_earlier(outcome)
  }

  absences
}

fn Absences.add_earlier(edit self, outcome: Outcome) {
  claim every lock: Lock {
    @was_gone(lock) == ((old self).was_gone(lock) or found_gone(outcome, lock))
  }

  claim every lock: Lock {
    @passing.has(lock)
      == ((old @passing).has(lock) or (outcome.saw(lock) and (old self).was_gone(lock)))
  }

  :swept(findings) = outcome else return
  @passing.add_all(findings.locks.filter(lock => @was_gone(lock)))
  cover = cover_of(outcome)
  @common = if @common is some(later) { cover.intersection(later) } else { cover }
}

fn judge(lock: Lock, outcomes: [Outcome], absences: Absences) -> Verdict {
  proved require absences.are_of(outcomes, 0)
  claim is_fair(result, lock, outcomes)
  claim (result is :persistent) == every outcome in outcomes { outcome.saw(lock) }
  claim if result is :passing | :new { was_missed(lock, outcomes) }

  if absences.passing.has(lock) { return :passing }
  if absences.was_gone(lock) { return :new }
  if outcomes.all(outcome => outcome.saw(lock)) { :persistent } else { :unclear }
}

pub spec fn found_locked(outcome: Outcome, layout: Layout, record: Int) -> Bool {
  outcome is :swept(findings)
    and any lock in findings.locks { layout.record_overlaps(record, lock.bytes) }
}

// The indexes of the records that every sweep found locked, by whichever lock. A forgotten record
// shows here even if its lock kept changing its range or its mode.
pub fn locked_in_every_sweep(layout: Layout, outcomes: [Outcome]) -> SpanSet {
  require not outcomes.is_empty()
  claim every record: Int {
    result.has(record) == every outcome in outcomes { found_locked(outcome, layout, record) }
  }

  var common = SpanSet.of([spans.everything])
  for at, outcome in outcomes {
    invariant every record: Position {
      common.has(record)
        == every earlier in outcomes[..at] { found_locked(earlier, layout, record) }
    }

    :swept(findings) = outcome else return SpanSet.of([])
    locked = SpanSet.of(findings.locks.filter_map(lock => layout.records_of(lock.bytes)))
    common = common.intersection(locked)
  }

  common
}

// A read lock can be hidden under anyone's read locks. A write lock can only vanish into a wider
// one of its own holder's, since the kernel merges a holder's neighboring locks.
type Group = readers | writer(ProcessId?)

fn group_of(lock: Lock) -> Group {
  match lock.mode {
    :reading => :readers
    :writing => :writer(lock.process)
  }
}

// The bytes that each group had locked in one sweep.
data Cover { by_group: Map<Group, SpanSet> }

spec fn Cover.has(self, lock: Lock, byte: Int) -> Bool {
  @by_group.get(group_of(lock)) is some(bytes) and bytes.has(byte)
}

spec fn Cover.is_of(self, outcome: Outcome) -> Bool {
  every lock: Lock {
    every byte: Int { @has(lock, byte) == masks(outcome, lock, byte) }
  }
}

fn cover_of(outcome: Outcome) -> Cover {
  claim result.is_of(outcome)

  var parts = Map<Group, List<Span>>()
  if outcome is :swept(findings) {
    for lock in findings.locks {
      invariant every group, listed in parts {
        every bytes in listed {
          any other in findings.locks { group_of(other) == group and other.bytes == bytes }
        }
      }

      invariant every other in findings.locks {
        _rest.has(other) or (parts.get(group_of(other)) is some(listed) and listed.has(other.bytes))
      }

      parts.get_or_insert(group_of(lock), []).push(lock.bytes)
    }
  }

  Cover { by_group: Map.of_pairs(parts.map((group, bytes) => (group, SpanSet.of(bytes)))) }
}

fn Cover.could_hide(self, lock: Lock) -> Bool {
  claim result == every byte in lock.bytes.first..=lock.bytes.last { @has(lock, byte) }

  @by_group.get(group_of(lock)) is some(bytes) and bytes.covers(lock.bytes)
}

fn Cover.intersection(self, other: Cover) -> Cover {
  claim every lock: Lock {
    every byte: Int {
      result.has(lock, byte) == (@has(lock, byte) and other.has(lock, byte))
    }
  }

  var by_group = Map<Group, SpanSet>()
  for group, mine in @by_group {
    invariant every lock: Lock {
      every byte: Int {
        (by_group.get(group_of(lock)) is some(bytes) and bytes.has(byte))
          == (not _rest.has(group_of(lock)) and @has(lock, byte) and other.has(lock, byte))
      }
    }

    if other.by_group.get(group) is some(theirs) { by_group[group] = mine.intersection(theirs) }
  }

  Cover { by_group }
}
