// Matches the kernel's queues to the files that were surveyed, and compares the sweeps' waits.
import ./kernel { FileId, Lock, ProcessId }
import ./queues { Request }
import ./sightings
import ./survey { FileLock, Outcome, Wait }

// The request is in this file's list, and the wait has its lock if and only if that's among
// `locks`.
spec fn stands_for(wait: Wait, request: Request, file: FileId, locks: Set<Lock>) -> Bool {
  request.inode == file.inode
    and request.is_on(file)
    and wait.waiter == request.waiter
    and if wait.target is some(target) {
      target.file == file and request.lock == target.lock and locks.has(target.lock)
    } else {
      not (request.lock is some(listed) and locks.has(listed))
    }
}

pub spec fn are_the_waits(
  waits: [Wait],
  file: FileId,
  locks: Set<Lock>,
  requests: Set<Request>,
) -> Bool {
  (every wait in waits {
    any request in requests { stands_for(wait, request, file, locks) }
  })
    and every request in requests {
      if request.is_on(file) {
        any wait in waits { stands_for(wait, request, file, locks) }
      }
    }
}

// A lock in the kernel's list is only kept if a query gave it too, so that no range comes from
// there.
pub fn waits_on(file: FileId, locks: Set<Lock>, requests: Set<Request>) -> List<Wait> {
  claim are_the_waits(result, file, locks, requests)

  var waits = List<Wait>()
  for request in requests {
    if not request.is_on(file) { continue }
    target = if request.lock is some(lock) and locks.has(lock) {
      FileLock { file, lock }
    } else {
      none
    }

    waits.push(Wait { target, waiter: request.waiter })
  }

  waits
}

pub spec fn waits_elsewhere(id: ProcessId, requests: Set<Request>, outcomes: [Outcome]) -> Bool {
  any request in requests {
    request.waiter == id and every outcome in outcomes {
      if outcome is :swept(findings) { not request.is_on(findings.file) }
    }
  }
}

// The processes that were queued on a file that none of one sweep's `outcomes` surveyed.
pub fn waiters_elsewhere(requests: Set<Request>, outcomes: [Outcome]) -> Set<ProcessId> {
  claim every id: ProcessId { result.has(id) == waits_elsewhere(id, requests, outcomes) }

  var ids = Set<ProcessId>()
  for request in requests {
    was_surveyed = outcomes.any(each => each is :swept(findings) and request.is_on(findings.file))
    if not was_surveyed and request.waiter is some(id) { ids.add(id) }
  }

  ids
}

pub spec fn was_seen(wait: Wait, outcome: Outcome) -> Bool {
  outcome is :swept(findings) and findings.waits.has(wait)
}

pub spec fn are_sightings(indexes: [Size], wait: Wait, outcomes: [Outcome]) -> Bool {
  not indexes.is_empty() and every index: Size {
    indexes.has(index) == (index < outcomes.size and was_seen(wait, outcomes[index]))
  }
}

// Gives the indexes of the sweeps that saw each wait, in order.
pub fn sightings_of(outcomes: [Outcome]) -> Map<Wait, List<Size>> {
  claim every wait, indexes in result { are_sightings(indexes, wait, outcomes) }
  claim every outcome in outcomes {
    every wait: Wait {
      if was_seen(wait, outcome) { result.has(wait) }
    }
  }

  sightings.of(outcomes, outcome => copy outcome.waits()).by_item
}
