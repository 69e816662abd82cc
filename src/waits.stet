// Matches the kernel's queues to the files that were surveyed, and compares the sweeps' waits.
import ./kernel { FileId, Lock, ProcessId }
import ./queues { Request }
import ./survey { FileLock, Outcome, Wait }

// The request is in this file's list, and the wait has its lock if and only if that's among
// `locks`.
spec fn stands_for(wait: Wait, request: Request, file: FileId, locks: Set<Lock>) -> Bool {
  request.inode == file.inode
    and request.is_on(file)
    and wait.waiter == request.waiter
    and if wait.lock is some(lock) {
      request.lock == lock and locks.has(lock)
    } else {
      not (request.lock is some(listed) and locks.has(listed))
    }
}

pub spec fn are_the_waits(
  waits: [Wait],
  file: FileId,
  locks: Set<Lock>,
  requests: Set<Request>,
) -> Bool {
  (every wait in waits {
    any request in requests { stands_for(wait, request, file, locks) }
  })
    and every request in requests {
      if request.is_on(file) {
        any wait in waits { stands_for(wait, request, file, locks) }
      }
    }
}

// A lock in the kernel's list is only kept if a query gave it too, so that no range comes from
// there.
pub fn waits_on(file: FileId, locks: Set<Lock>, requests: Set<Request>) -> List<Wait> {
  claim are_the_waits(result, file, locks, requests)

  var waits = List<Wait>()
  for request in requests {
    if not request.is_on(file) { continue }
    was_found = request.lock is some(lock) and locks.has(lock)
    waits.push(Wait { lock: if was_found { request.lock } else { none }, waiter: request.waiter })
  }

  waits
}

pub spec fn waits_elsewhere(id: ProcessId, requests: Set<Request>, outcomes: [Outcome]) -> Bool {
  any request in requests {
    request.waiter == id and every outcome in outcomes {
      if outcome is :swept(findings) { not request.is_on(findings.file) }
    }
  }
}

pub fn waiters_elsewhere(requests: Set<Request>, outcomes: [Outcome]) -> Set<ProcessId> {
  claim every id: ProcessId { result.has(id) == waits_elsewhere(id, requests, outcomes) }

  var ids = Set<ProcessId>()
  for request in requests {
    was_surveyed = outcomes.any(each => each is :swept(findings) and request.is_on(findings.file))
    if not was_surveyed and request.waiter is some(id) { ids.add(id) }
  }

  ids
}

// A wait as it's followed from sweep to sweep. Those whose lock wasn't found have no `target`, so
// they count as one even if the file was replaced.
pub data Stall { target: FileLock?, waiter: ProcessId? }

pub fn Stall.holder(self) -> ProcessId? { @target?.lock.process }

pub spec fn was_seen(stall: Stall, outcome: Outcome) -> Bool {
  outcome is :swept(findings) and any wait in findings.waits {
    wait.waiter == stall.waiter
      and if stall.target is some(target) {
        target.file == findings.file and wait.lock == target.lock
      } else {
        wait.lock is none
      }
  }
}

pub spec fn are_sightings(indexes: [Size], stall: Stall, outcomes: [Outcome]) -> Bool {
  not indexes.is_empty() and every index: Size {
    indexes.has(index) == (index < outcomes.size and was_seen(stall, outcomes[index]))
  }
}

spec fn lists(sightings: Map<Stall, List<Size>>, stall: Stall, index: Size) -> Bool {
  sightings.get(stall) is some(indexes) and indexes.has(index)
}

// Gives the indexes of the sweeps that saw each stall, in order.
pub fn stalls(outcomes: [Outcome]) -> Map<Stall, List<Size>> {
  claim every stall, indexes in result { are_sightings(indexes, stall, outcomes) }
  claim every outcome in outcomes {
    every stall: Stall {
      if was_seen(stall, outcome) { result.has(stall) }
    }
  }

  var sightings = Map<Stall, List<Size>>()
  for index, outcome in outcomes {
    invariant every _, indexes in sightings { not indexes.is_empty() }
    invariant every each: Stall {
      every at: Size {
        lists(sightings, each, at) == (at < index and was_seen(each, outcomes[at]))
      }
    }

    seen = stalls_in(outcome)
    for done, stall in seen {
      invariant every _, indexes in sightings { not indexes.is_empty() }
      invariant every each: Stall {
        every at: Size {
          lists(sightings, each, at)
            == ((at < index and was_seen(each, outcomes[at]))
              or (at == index and seen[..done].has(each)))
        }
      }

      sightings.get_or_insert(stall, []).push(index)
    }
  }

  sightings
}

pub fn stalls_in(outcome: Outcome) -> List<Stall> {
  claim every stall: Stall { result.has(stall) == was_seen(stall, outcome) }

  :swept(findings) = outcome else return []
  findings.waits.map(wait => Stall {
    target: wait.lock.map(lock => FileLock { file: findings.file, lock }),
    waiter: wait.waiter,
  })
}
