// Compares the waits that the sweeps saw, and follows them to whoever is holding the others up.
import ./kernel { ProcessId }
import ./survey { FileLock, Outcome }

// A wait as it's followed from sweep to sweep. Those whose lock wasn't found have no `target`, so
// they count as one even if the file was replaced.
pub data Stall { target: FileLock?, waiter: ProcessId? }

pub fn Stall.holder(self) -> ProcessId? { @target?.lock.process }

pub spec fn was_seen(stall: Stall, outcome: Outcome) -> Bool {
  outcome is :swept(findings) and any wait in findings.waits {
    wait.waiter == stall.waiter
      and if stall.target is some(target) {
        target.file == findings.file and wait.lock == target.lock
      } else {
        wait.lock is none
      }
  }
}

pub spec fn are_sightings(indexes: [Size], stall: Stall, outcomes: [Outcome]) -> Bool {
  not indexes.is_empty() and every index: Size {
    indexes.has(index) == (index < outcomes.size and was_seen(stall, outcomes[index]))
  }
}

spec fn lists(sightings: Map<Stall, List<Size>>, stall: Stall, index: Size) -> Bool {
  sightings.get(stall) is some(indexes) and indexes.has(index)
}

// Gives the indexes of the sweeps that saw each stall, in order.
pub fn stalls(outcomes: [Outcome]) -> Map<Stall, List<Size>> {
  claim every stall, indexes in result { are_sightings(indexes, stall, outcomes) }
  claim every outcome in outcomes {
    every stall: Stall {
      if was_seen(stall, outcome) { result.has(stall) }
    }
  }

  var sightings = Map<Stall, List<Size>>()
  for index, outcome in outcomes {
    invariant every _, indexes in sightings { not indexes.is_empty() }
    invariant every each: Stall {
      every at: Size {
        lists(sightings, each, at) == (at < index and was_seen(each, outcomes[at]))
      }
    }

    seen = stalls_in(outcome)
    for done, stall in seen {
      invariant every _, indexes in sightings { not indexes.is_empty() }
      invariant every each: Stall {
        every at: Size {
          lists(sightings, each, at)
            == ((at < index and was_seen(each, outcomes[at]))
              or (at == index and seen[..done].has(each)))
        }
      }

      sightings.get_or_insert(stall, []).push(index)
    }
  }

  sightings
}

pub fn stalls_in(outcome: Outcome) -> List<Stall> {
  claim every stall: Stall { result.has(stall) == was_seen(stall, outcome) }

  :swept(findings) = outcome else return []
  findings.waits.map(wait => Stall {
    target: wait.lock.map(lock => FileLock { file: findings.file, lock }),
    waiter: wait.waiter,
  })
}

// A process that others waited on, and that waited for nothing itself.
pub data Blocker { process: ProcessId, held_up: Size }

// `seen` has one sweep's stalls. Whoever held up the most comes first.
pub fn blockers(seen: [Stall]) -> List<Blocker> {
  waiters = Set.of(seen.map(stall => stall.waiter))
  by_holder = waiters_by_holder(seen)
  by_holder.keys()
    .filter(process => not waiters.has(process))
    .map(process => Blocker { process, held_up: held_up_by(process, by_holder).size })
    .sorted_by(each => (-each.held_up, each.process))
}

fn waiters_by_holder(seen: [Stall]) -> Map<ProcessId, List<ProcessId?>> {
  var by_holder = Map<ProcessId, List<ProcessId?>>()
  for stall in seen {
    if stall.holder() is some(holder) { by_holder.get_or_insert(holder, []).push(stall.waiter) }
  }

  by_holder
}

// Those that waited on `root`, directly or through others. The unknown ones count as one.
fn held_up_by(root: ProcessId, by_holder: Map<ProcessId, List<ProcessId?>>) -> Set<ProcessId?> {
  var found = Set<ProcessId?>(), pending: List<ProcessId> = [root]
  while pending.pop() is some(holder) {
    waiters = by_holder.get(holder) else continue
    for waiter in waiters {
      if found.add(waiter) and waiter is some(next) { pending.push(next) }
    }
  }

  found
}
