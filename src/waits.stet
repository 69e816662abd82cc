// Compares the waits that the sweeps saw, and follows them to whoever is holding the others up.
import ./kernel { ProcessId }
import ./survey { FileLock, Outcome }

// A wait as it's followed from sweep to sweep. Those whose lock wasn't found have no `target`, so
// they count as one even if the file was replaced.
pub data Stall { target: FileLock?, waiter: ProcessId? }

pub fn Stall.holder(self) -> ProcessId? { @target?.lock.process }

pub spec fn was_seen(stall: Stall, outcome: Outcome) -> Bool {
  outcome is :swept(findings) and any wait in findings.waits {
    wait.waiter == stall.waiter
      and if stall.target is some(target) {
        target.file == findings.file and wait.lock == target.lock
      } else {
        wait.lock is none
      }
  }
}

pub spec fn are_sightings(indexes: [Size], stall: Stall, outcomes: [Outcome]) -> Bool {
  not indexes.is_empty() and every index: Size {
    indexes.has(index) == (index < outcomes.size and was_seen(stall, outcomes[index]))
  }
}

spec fn lists(sightings: Map<Stall, List<Size>>, stall: Stall, index: Size) -> Bool {
  sightings.get(stall) is some(indexes) and indexes.has(index)
}

// Gives the indexes of the sweeps that saw each stall, in order.
pub fn stalls(outcomes: [Outcome]) -> Map<Stall, List<Size>> {
  claim every stall, indexes in result { are_sightings(indexes, stall, outcomes) }
  claim every outcome in outcomes {
    every stall: Stall {
      if was_seen(stall, outcome) { result.has(stall) }
    }
  }

  var sightings = Map<Stall, List<Size>>()
  for index, outcome in outcomes {
    invariant every _, indexes in sightings { not indexes.is_empty() }
    invariant every each: Stall {
      every at: Size {
        lists(sightings, each, at) == (at < index and was_seen(each, outcomes[at]))
      }
    }

    seen = stalls_in(outcome)
    for done, stall in seen {
      invariant every _, indexes in sightings { not indexes.is_empty() }
      invariant every each: Stall {
        every at: Size {
          lists(sightings, each, at)
            == ((at < index and was_seen(each, outcomes[at]))
              or (at == index and seen[..done].has(each)))
        }
      }

      sightings.get_or_insert(stall, []).push(index)
    }
  }

  sightings
}

pub fn stalls_in(outcome: Outcome) -> List<Stall> {
  claim every stall: Stall { result.has(stall) == was_seen(stall, outcome) }

  :swept(findings) = outcome else return []
  findings.waits.map(wait => Stall {
    target: wait.lock.map(lock => FileLock { file: findings.file, lock }),
    waiter: wait.waiter,
  })
}

// A process that others waited on, and that waited for nothing itself.
pub data Blocker { process: ProcessId, held_up: Size }

spec fn waited_on(waiter: ProcessId?, holder: ProcessId, seen: [Stall]) -> Bool {
  any stall in seen {
    stall.waiter == waiter and stall.target is some(target) and target.lock.process == holder
  }
}

// The group has everyone who waited on `root`, or on a numbered process in the group.
spec fn has_chains_to(root: ProcessId, group: Set<ProcessId?>, seen: [Stall]) -> Bool {
  every holder: ProcessId {
    every waiter: ProcessId? {
      if (holder == root or group.has(holder)) and waited_on(waiter, holder, seen) {
        group.has(waiter)
      }
    }
  }
}

// It's the smallest such group, so it has nobody else.
spec fn is_held_up_by(root: ProcessId, group: Set<ProcessId?>, seen: [Stall]) -> Bool {
  has_chains_to(root, group, seen) and every other: Set<ProcessId?> {
    if has_chains_to(root, other, seen) {
      every member in group { other.has(member) }
    }
  }
}

spec fn only_holds(process: ProcessId, seen: [Stall]) -> Bool {
  (any stall in seen {
    stall.target is some(target) and target.lock.process == process
  }) and every stall in seen { stall.waiter != process }
}

// `seen` has one sweep's stalls. Whoever held up the most comes first.
pub fn blockers(seen: [Stall]) -> List<Blocker> {
  claim every process: ProcessId {
    (any each in result { each.process == process }) == only_holds(process, seen)
  }

  claim every each in result {
    any group: Set<ProcessId?> {
      is_held_up_by(each.process, group, seen) and group.size == each.held_up
    }
  }

  waiters = Set.of(seen.map(stall => stall.waiter))
  by_holder = waiters_by_holder(seen)
  prove every holder, listed in by_holder { waited_on(listed[0], holder, seen) }
  prove every stall in seen {
    if stall.holder() is some(holder) {
      waited_on(stall.waiter, holder, seen) and by_holder.has(holder)
    }
  }

  roots = by_holder.keys().filter(process => not waiters.has(process))
  prove every process: ProcessId { roots.has(process) == only_holds(process, seen) }

  roots
    .map(process => Blocker { process, held_up: held_up_by(process, by_holder, seen).size })
    .sorted_by(each => (-each.held_up, each.process))
}

spec fn is_index_of(by_holder: Map<ProcessId, List<ProcessId?>>, seen: [Stall]) -> Bool {
  (every _, waiters in by_holder { not waiters.is_empty() }) and every holder: ProcessId {
    every waiter: ProcessId? {
      (by_holder.get(holder) is some(waiters) and waiters.has(waiter))
        == waited_on(waiter, holder, seen)
    }
  }
}

fn waiters_by_holder(seen: [Stall]) -> Map<ProcessId, List<ProcessId?>> {
  claim is_index_of(result, seen)

  var by_holder = Map<ProcessId, List<ProcessId?>>()
  for at, stall in seen {
    invariant is_index_of(by_holder, seen[..at])

    if stall.holder() is some(holder) { by_holder.get_or_insert(holder, []).push(stall.waiter) }
  }

  by_holder
}

// Those that waited on `root`, directly or through others. The unknown ones count as one. Only the
// proof reads `seen`.
fn held_up_by(
  root: ProcessId,
  by_holder: Map<ProcessId, List<ProcessId?>>,
  seen: [Stall],
) -> Set<ProcessId?> {
  proved require is_index_of(by_holder, seen)
  claim is_held_up_by(root, result, seen)

  var found = Set<ProcessId?>(), pending: List<ProcessId> = [root]
  while pending.pop() is some(holder) {
    invariant every each in pending { each == root or found.has(each) }
    invariant every other: Set<ProcessId?> {
      if has_chains_to(root, other, seen) {
        every member in found { other.has(member) }
      }
    }

    invariant every each: ProcessId {
      every waiter: ProcessId? {
        if (each == root or found.has(each)) and waited_on(waiter, each, seen) {
          found.has(waiter) or pending.has(each)
        }
      }
    }

    waiters = by_holder.get(holder) else continue
    for at, waiter in waiters {
      invariant holder == root or found.has(holder)
      invariant every each in pending { each == root or found.has(each) }
      invariant every other: Set<ProcessId?> {
        if has_chains_to(root, other, seen) {
          every member in found { other.has(member) }
        }
      }

      invariant every done in waiters[..at] { found.has(done) }
      invariant every each: ProcessId {
        every other: ProcessId? {
          if (each == root or found.has(each)) and waited_on(other, each, seen) {
            found.has(other) or pending.has(each) or each == holder
          }
        }
      }

      if found.add(waiter) and waiter is some(next) { pending.push(next) }
    }
  }

  found
}
