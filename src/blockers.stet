// Follows the chains of one sweep's waits, to whoever is holding the others up.
import ./kernel { ProcessId }
import ./survey { Wait }

// A process that others waited on, and that waited for nothing itself.
pub data Blocker { process: ProcessId, held_up: Size }

spec fn waited_on(waiter: ProcessId?, holder: ProcessId, seen: [Wait]) -> Bool {
  any wait in seen {
    wait.waiter == waiter and wait.target is some(target) and target.lock.process == holder
  }
}

// The group has everyone who waited on `root`, or on a numbered process in the group.
spec fn has_chains_to(root: ProcessId, group: Set<ProcessId?>, seen: [Wait]) -> Bool {
  every holder: ProcessId {
    every waiter: ProcessId? {
      if (holder == root or group.has(holder)) and waited_on(waiter, holder, seen) {
        group.has(waiter)
      }
    }
  }
}

// It's the smallest such group, so it has nobody else.
spec fn is_held_up_by(root: ProcessId, group: Set<ProcessId?>, seen: [Wait]) -> Bool {
  has_chains_to(root, group, seen) and every other: Set<ProcessId?> {
    if has_chains_to(root, other, seen) {
      every member in group { other.has(member) }
    }
  }
}

spec fn only_holds(process: ProcessId, seen: [Wait]) -> Bool {
  (any wait in seen {
    wait.target is some(target) and target.lock.process == process
  }) and every wait in seen { wait.waiter != process }
}

// `seen` has one sweep's waits. Whoever held up the most comes first.
pub fn find(seen: [Wait]) -> List<Blocker> {
  claim every process: ProcessId {
    (any each in result { each.process == process }) == only_holds(process, seen)
  }

  claim every each in result {
    any group: Set<ProcessId?> {
      is_held_up_by(each.process, group, seen) and group.size == each.held_up
    }
  }

  waiters = Set.of(seen.map(wait => wait.waiter))
  by_holder = waiters_by_holder(seen)
  prove every holder, listed in by_holder { waited_on(listed[0], holder, seen) }
  prove every wait in seen {
    if wait.holder() is some(holder) {
      waited_on(wait.waiter, holder, seen) and by_holder.has(holder)
    }
  }

  roots = by_holder.keys().filter(process => not waiters.has(process))
  prove every process: ProcessId { roots.has(process) == only_holds(process, seen) }

  roots
    .map(process => Blocker { process, held_up: held_up_by(process, by_holder, seen).size })
    .sorted_by(each => (-each.held_up, each.process))
}

spec fn is_index_of(by_holder: Map<ProcessId, List<ProcessId?>>, seen: [Wait]) -> Bool {
  (every _, waiters in by_holder { not waiters.is_empty() }) and every holder: ProcessId {
    every waiter: ProcessId? {
      (by_holder.get(holder) is some(waiters) and waiters.has(waiter))
        == waited_on(waiter, holder, seen)
    }
  }
}

fn waiters_by_holder(seen: [Wait]) -> Map<ProcessId, List<ProcessId?>> {
  claim is_index_of(result, seen)

  var by_holder = Map<ProcessId, List<ProcessId?>>()
  for at, wait in seen {
    invariant is_index_of(by_holder, seen[..at])

    if wait.holder() is some(holder) { by_holder.get_or_insert(holder, []).push(wait.waiter) }
  }

  by_holder
}

// Those that waited on `root`, directly or through others. The unknown ones count as one. Only the
// proof reads `seen`.
fn held_up_by(
  root: ProcessId,
  by_holder: Map<ProcessId, List<ProcessId?>>,
  seen: [Wait],
) -> Set<ProcessId?> {
  proved require is_index_of(by_holder, seen)
  claim is_held_up_by(root, result, seen)

  var found = Set<ProcessId?>(), pending: List<ProcessId> = [root]
  while pending.pop() is some(holder) {
    invariant every each in pending { each == root or found.has(each) }
    invariant every other: Set<ProcessId?> {
      if has_chains_to(root, other, seen) {
        every member in found { other.has(member) }
      }
    }

    invariant every each: ProcessId {
      every waiter: ProcessId? {
        if (each == root or found.has(each)) and waited_on(waiter, each, seen) {
          found.has(waiter) or pending.has(each)
        }
      }
    }

    waiters = by_holder.get(holder) else continue
    for at, waiter in waiters {
      invariant holder == root or found.has(holder)
      invariant every each in pending { each == root or found.has(each) }
      invariant every other: Set<ProcessId?> {
        if has_chains_to(root, other, seen) {
          every member in found { other.has(member) }
        }
      }

      invariant every done in waiters[..at] { found.has(done) }
      invariant every each: ProcessId {
        every other: ProcessId? {
          if (each == root or found.has(each)) and waited_on(other, each, seen) {
            found.has(other) or pending.has(each) or each == holder
          }
        }
      }

      if found.add(waiter) and waiter is some(next) { pending.push(next) }
    }
  }

  found
}
