// A sweep visits each of the table's files once, and keeps the kernel's list of locks fresh.
import ./catalog { Entry }
import ./folders { Folder }
import ./kernel { ProcessId }
import ./lock_list { LockList }
import ./queues { Request }
import ./survey { Outcome }
import ./visits { visit }
import ./waits

// There's one outcome for each entry. `waiting_elsewhere` has the processes that were listed as
// waiting on a file that this sweep didn't survey.
pub data Sweep { outcomes: List<Outcome>, waiting_elsewhere: Set<ProcessId> }

pub fn sweep_folder(folder: Folder, entries: [Entry], who: Bool) -> Sweep {
  // Each file is visited once, in order, and gets the outcome of its own visit.
  claim before visit(swept, visited, _) {
    identical(swept, folder) and entries.get(visit.calls.size) == visited
  }

  claim if succeeds {
    result.outcomes.size == entries.size and visit.calls.size == entries.size
  }

  claim if succeeds {
    every place, call in visit.calls {
      call.result is some(outcome) and identical(result.outcomes[place], outcome)
    }
  }

  claim if succeeds {
    every outcome in result.outcomes { visits.came_from_queries(outcome) }
  }

  claim before visit(_, _, used) {
    last LockList.read returned latest and identical(used, latest)
  }

  claim before LockList.read(with_queues) { with_queues == who }

  // Every reading that this sweep made counts, and not just its last.
  claim if succeeds {
    every id: ProcessId {
      result.waiting_elsewhere.has(id)
        == any LockList.read returned reading {
          waits.waits_elsewhere(id, reading.requests, result.outcomes)
        }
    }
  }

  var list = LockList.read(who), outcomes = List<Outcome>(), requests = copy list.requests
  for entry in entries {
    invariant every request: Request {
      requests.has(request) == any LockList.read returned reading { reading.requests.has(request) }
    }

    if list.is_stale() {
      list = LockList.read(who)
      requests.add_all(list.requests)
    }

    outcomes.push(visit(folder, entry, list))
  }

  waiting_elsewhere = waits.waiters_elsewhere(requests, outcomes)
  Sweep { outcomes, waiting_elsewhere }
}

// These are the numbered processes that one sweep saw holding or waiting.
pub spec fn are_involved(ids: Set<ProcessId>, outcomes: [Outcome]) -> Bool {
  every id: ProcessId {
    ids.has(id) == any outcome in outcomes {
      outcome is :swept(findings)
        and ((any lock in findings.locks { lock.process == id })
          or any wait in findings.waits { wait.waiter == id })
    }
  }
}

pub fn processes_in(outcomes: [Outcome]) -> Set<ProcessId> {
  claim are_involved(result, outcomes)

  var ids = Set<ProcessId>()
  for outcome in outcomes {
    :swept(findings) = outcome else continue
    ids.extend(findings.locks.filter_map(lock => lock.process))
    ids.extend(findings.waits.filter_map(wait => wait.waiter))
  }

  ids
}
