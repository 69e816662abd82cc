// Compares the sweeps of one file, to separate passing locks from persistent ones. A verdict is
// only about what the sweeps saw: a lock may have been released and taken again between any two.
// A sweep says nothing about the locks on any other file that has had the same name.
import ./kernel { FileId, Lock, ProcessId }
import ./records { Layout }
import ./sightings
import ./span_sets { SpanSet }
import ./spans { Position, Span }
import ./survey { FileLock, Outcome }

pub table Verdict | meaning: Str {
  persistent      | "seen in every sweep"
  unclear         | "missed only by sweeps that were skipped or surveyed a different file under that name, or where other locks could have hidden it"
  new             | "appeared during the survey, and no later sweep found it gone"
  passing         | "seen, and then a later sweep found it gone"
}

// `sightings` has the indexes of the sweeps that saw the lock, and `file_size` is from the last.
pub data History { target: FileLock, sightings: List<Size>, file_size: Position, verdict: Verdict }

spec fn are_sightings(indexes: [Size], target: FileLock, outcomes: [Outcome]) -> Bool {
  every index: Size {
    indexes.has(index) == (index < outcomes.size and outcomes[index].saw(target))
  }
}

spec fn surveyed(outcome: Outcome, file: FileId) -> Bool {
  outcome is :swept(findings) and findings.file == file
}

spec fn was_missed(target: FileLock, outcomes: [Outcome]) -> Bool {
  any outcome in outcomes { surveyed(outcome, target.file) and not outcome.saw(target) }
}

// `size` is the file's in the last sweep that saw the lock.
spec fn is_latest_size(size: Position, sightings: [Size], outcomes: [Outcome]) -> Bool {
  sightings.last() is some(latest)
    and outcomes.get(latest) is some(:swept(findings))
    and findings.file_size == size
    and every index in sightings { index <= latest }
}

spec fn could_mask(other: Lock, lock: Lock) -> Bool {
  other.mode == lock.mode and (lock.mode is :reading or other.process == lock.process)
}

spec fn masks(outcome: Outcome, lock: Lock, byte: Int) -> Bool {
  outcome is :swept(findings)
    and any other in findings.locks { could_mask(other, lock) and other.bytes.has(byte) }
}

// The sweep surveyed the lock's file, and some of its bytes were under nothing that could hide it.
spec fn found_gone(outcome: Outcome, target: FileLock) -> Bool {
  surveyed(outcome, target.file)
    and not outcome.saw(target)
    and any byte in target.lock.bytes.first..=target.lock.bytes.last {
      not masks(outcome, target.lock, byte)
    }
}

// These two leave out the sweeps before `from`.
spec fn was_ever_gone(target: FileLock, outcomes: [Outcome], from: Size) -> Bool {
  any index in from..outcomes.size { found_gone(outcomes[index], target) }
}

spec fn went_away(target: FileLock, outcomes: [Outcome], from: Size) -> Bool {
  any index in from..outcomes.size {
    outcomes[index].saw(target) and was_ever_gone(target, outcomes, index + 1)
  }
}

// A passing lock was seen and later found gone. A new one was found gone only before it was seen.
spec fn is_fair(verdict: Verdict, target: FileLock, outcomes: [Outcome]) -> Bool {
  (verdict is :passing) == went_away(target, outcomes, 0)
    and (verdict is :new)
      == (was_ever_gone(target, outcomes, 0) and not went_away(target, outcomes, 0))
}

// A sweep saw the lock, and a later one looked at the very same file and didn't.
spec fn left_its_file(target: FileLock, outcomes: [Outcome]) -> Bool {
  any earlier in 0..outcomes.size {
    outcomes[earlier] is :swept(first)
      and first.file == target.file
      and first.locks.has(target.lock)
      and any later in earlier + 1..outcomes.size {
        outcomes[later] is :swept(second)
          and second.file == first.file
          and not second.locks.has(target.lock)
      }
  }
}

// Returns one History for each lock that any sweep saw.
pub fn histories(outcomes: [Outcome]) -> List<History> {
  claim every outcome in outcomes {
    every target: FileLock {
      if outcome.saw(target) {
        any each in result { each.target == target }
      }
    }
  }

  claim every each in result {
    any outcome in outcomes { outcome.saw(each.target) }
  }

  claim every each in result { are_sightings(each.sightings, each.target, outcomes) }
  claim every each in result {
    (each.verdict is :persistent) == every outcome in outcomes { outcome.saw(each.target) }
  }

  // A sweep that couldn't look is never the reason that a lock is dismissed.
  claim every each in result {
    if each.verdict is :passing | :new { was_missed(each.target, outcomes) }
  }

  claim every each in result {
    if each.verdict is :passing { left_its_file(each.target, outcomes) }
  }

  claim every each in result { is_fair(each.verdict, each.target, outcomes) }
  claim every each in result { is_latest_size(each.file_size, each.sightings, outcomes) }

  absences = absences_in(outcomes)
  sightings.of(outcomes, outcome => locks_in(outcome)).by_item.map((target, indexes) => History {
    target,
    sightings: indexes,
    file_size: latest_size(indexes, outcomes),
    verdict: judge(target, outcomes, absences),
  })
}

fn locks_in(outcome: Outcome) -> List<FileLock> {
  claim every target: FileLock { result.has(target) == outcome.saw(target) }

  :swept(findings) = outcome else return []
  findings.locks.map(lock => FileLock { file: findings.file, lock })
}

fn latest_size(indexes: [Size], outcomes: [Outcome]) -> Position {
  :swept(findings) = outcomes[indexes[indexes.size - 1]] else panic("this sweep saw a lock")
  findings.file_size
}

// `passing` has the locks that were seen and later found gone. For each file, `common` has what was
// covered in every sweep that surveyed it.
data Absences { passing: Set<FileLock>, common: Map<FileId, Cover> }

fn Absences.was_gone(self, target: FileLock) -> Bool {
  @common.get(target.file) is some(cover) and not cover.could_hide(target.lock)
}

spec fn Absences.are_of(self, outcomes: [Outcome], from: Size) -> Bool {
  (every target: FileLock { @was_gone(target) == was_ever_gone(target, outcomes, from) })
    and every target: FileLock { @passing.has(target) == went_away(target, outcomes, from) }
}

// Goes back from the last sweep, so that a lock is compared with all the later ones at once.
fn absences_in(outcomes: [Outcome]) -> Absences {
  claim result.are_of(outcomes, 0)

  var absences = Absences { passing: Set(), common: Map() }
  for at, outcome in reverse outcomes {
    invariant absences.are_of(outcomes, at)

    absences.add_earlier(outcome)
  }

  absences
}

fn Absences.add_earlier(edit self, outcome: Outcome) {
  claim every target: FileLock {
    @was_gone(target) == ((old self).was_gone(target) or found_gone(outcome, target))
  }

  claim every target: FileLock {
    @passing.has(target)
      == ((old @passing).has(target) or (outcome.saw(target) and (old self).was_gone(target)))
  }

  :swept(findings) = outcome else return
  for lock in findings.locks {
    invariant every each: FileLock {
      @passing.has(each)
        == ((old @passing).has(each)
          or (outcome.saw(each) and not _rest.has(each.lock) and (old self).was_gone(each)))
    }

    target = FileLock { file: findings.file, lock }
    if @was_gone(target) { @passing.add(target) }
  }

  cover = cover_of(outcome)
  @common[findings.file] = if @common.get(findings.file) is some(later) {
    cover.intersection(later)
  } else {
    cover
  }
}

fn judge(target: FileLock, outcomes: [Outcome], absences: Absences) -> Verdict {
  proved require absences.are_of(outcomes, 0)
  claim is_fair(result, target, outcomes)
  claim (result is :persistent) == every outcome in outcomes { outcome.saw(target) }
  claim if result is :passing | :new { was_missed(target, outcomes) }

  if absences.passing.has(target) { return :passing }
  if absences.was_gone(target) { return :new }
  if outcomes.all(outcome => outcome.saw(target)) { :persistent } else { :unclear }
}

// The last sweep before `index` that wasn't skipped was of this file.
spec fn was_last_surveyed(file: FileId, outcomes: [Outcome], index: Size) -> Bool {
  any earlier in 0..min(index, outcomes.size) {
    surveyed(outcomes[earlier], file)
      and every later in earlier + 1..min(index, outcomes.size) { outcomes[later] is :skipped(_) }
  }
}

spec fn is_replacement(outcomes: [Outcome], index: Size) -> Bool {
  outcomes.get(index) is some(:swept(findings)) and any file: FileId {
    file != findings.file and was_last_surveyed(file, outcomes, index)
  }
}

pub spec fn are_of_one_file(outcomes: [Outcome]) -> Bool {
  every outcome in outcomes {
    outcomes[0] is :swept(first) and surveyed(outcome, first.file)
  }
}

// The sweeps that surveyed a different file from the last one that was surveyed.
pub fn replacements(outcomes: [Outcome]) -> List<Size> {
  claim every index: Size { result.has(index) == is_replacement(outcomes, index) }

  var indexes = List<Size>(), latest: FileId? = none
  for index, outcome in outcomes {
    invariant every file: FileId { (latest == file) == was_last_surveyed(file, outcomes, index) }

    :swept(findings) = outcome else continue
    if latest is some(file) and file != findings.file { indexes.push(index) }
    latest = findings.file
  }

  indexes
}

pub spec fn found_locked(outcome: Outcome, layout: Layout, record: Int) -> Bool {
  outcome is :swept(findings)
    and any lock in findings.locks { layout.record_overlaps(record, lock.bytes) }
}

// The indexes of the records that every sweep found locked, by whichever lock. A forgotten record
// shows here even if its lock kept changing its range or its mode.
pub fn locked_in_every_sweep(layout: Layout, outcomes: [Outcome]) -> SpanSet {
  require not outcomes.is_empty()
  claim every record: Int {
    result.has(record) == every outcome in outcomes { found_locked(outcome, layout, record) }
  }

  var common = SpanSet.of([spans.everything])
  for at, outcome in outcomes {
    invariant every record: Position {
      common.has(record)
        == every earlier in outcomes[..at] { found_locked(earlier, layout, record) }
    }

    :swept(findings) = outcome else return SpanSet.of([])
    locked = SpanSet.of(findings.locks.filter_map(lock => layout.records_of(lock.bytes)))
    common = common.intersection(locked)
  }

  common
}

// A read lock can be hidden under anyone's read locks. A write lock can only vanish into a wider
// one of its own holder's, since the kernel merges a holder's neighboring locks.
type Group = readers | writer(ProcessId?)

fn group_of(lock: Lock) -> Group {
  match lock.mode {
    :reading => :readers
    :writing => :writer(lock.process)
  }
}

// The bytes that each group had locked in one sweep.
data Cover { by_group: Map<Group, SpanSet> }

spec fn Cover.has(self, lock: Lock, byte: Int) -> Bool {
  @by_group.get(group_of(lock)) is some(bytes) and bytes.has(byte)
}

spec fn Cover.is_of(self, outcome: Outcome) -> Bool {
  every lock: Lock {
    every byte: Int { @has(lock, byte) == masks(outcome, lock, byte) }
  }
}

fn cover_of(outcome: Outcome) -> Cover {
  claim result.is_of(outcome)

  var parts = Map<Group, List<Span>>()
  if outcome is :swept(findings) {
    for lock in findings.locks {
      invariant every group, listed in parts {
        every bytes in listed {
          any other in findings.locks { group_of(other) == group and other.bytes == bytes }
        }
      }

      invariant every other in findings.locks {
        _rest.has(other) or (parts.get(group_of(other)) is some(listed) and listed.has(other.bytes))
      }

      parts.get_or_insert(group_of(lock), []).push(lock.bytes)
    }
  }

  Cover { by_group: Map.of_pairs(parts.map((group, bytes) => (group, SpanSet.of(bytes)))) }
}

fn Cover.could_hide(self, lock: Lock) -> Bool {
  claim result == every byte in lock.bytes.first..=lock.bytes.last { @has(lock, byte) }

  @by_group.get(group_of(lock)) is some(bytes) and bytes.covers(lock.bytes)
}

fn Cover.intersection(self, other: Cover) -> Cover {
  claim every lock: Lock {
    every byte: Int {
      result.has(lock, byte) == (@has(lock, byte) and other.has(lock, byte))
    }
  }

  var by_group = Map<Group, SpanSet>()
  for group, mine in @by_group {
    invariant every lock: Lock {
      every byte: Int {
        (by_group.get(group_of(lock)) is some(bytes) and bytes.has(byte))
          == (not _rest.has(group_of(lock)) and @has(lock, byte) and other.has(lock, byte))
      }
    }

    if other.by_group.get(group) is some(theirs) { by_group[group] = mine.intersection(theirs) }
  }

  Cover { by_group }
}
