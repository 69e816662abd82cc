// Compares the waits that the sweeps saw.
import ./kernel { ProcessId }
import ./survey { FileLock, Outcome }

// A wait as it's followed from sweep to sweep. Those whose lock wasn't found have no `target`, so
// they count as one even if the file was replaced.
pub data Stall { target: FileLock?, waiter: ProcessId? }

// Gives the indexes of the sweeps that saw each stall, in order.
pub fn stalls(outcomes: [Outcome]) -> Map<Stall, List<Size>> {
  var sightings = Map<Stall, List<Size>>()
  for index, outcome in outcomes {
    for stall in stalls_in(outcome) { sightings.get_or_insert(stall, []).push(index) }
  }

  sightings
}

fn stalls_in(outcome: Outcome) -> List<Stall> {
  :swept(findings) = outcome else return []
  findings.waits.map(wait => Stall {
    target: wait.lock.map(lock => FileLock { file: findings.file, lock }),
    waiter: wait.waiter,
  })
}
