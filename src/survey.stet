// What a survey found. surveyor.stet makes one, and report.stet words it.
import ./catalog { Entry }
import ./kernel { FileId, Lock, ProcessId }
import ./processes { Description }
import ./sightings { Sightings }
import ./spans { Position }

// One sweep couldn't tell a passing lock from a persistent one.
pub type SweepCount = Int where it >= 2

// `who` asks for the waits and the processes too.
pub data Plan { sweeps: SweepCount, pause: Duration, who: Bool = false }

pub type Obstacle =
  | missing
  | not_a_file
  | leased
  | folder_replaced
  | link_leads_out
  | stray_answer
  | system_error(Text)

// A lock on one actual file. Several files may have the same name in the course of a survey.
pub data FileLock { file: FileId, lock: Lock }

// A process that was queued for a lock on a surveyed file. `waits.waits_on` makes one from each of
// the kernel's `queues.Request`s on that file. `waiter` is none if the kernel doesn't name it.
// `target` is none if the sweep's queries didn't find the lock. One waiter's waits of that kind are
// all equal, even if the file was replaced.
pub data Wait { target: FileLock?, waiter: ProcessId? }

pub fn Wait.holder(self) -> ProcessId? { @target?.lock.process }

// `is_flocked` says whether the kernel's list showed a whole-file lock, which isn't among `locks`.
pub data Findings {
  file: FileId,
  file_size: Position,
  locks: Set<Lock>,
  is_flocked: Bool,
  waits: List<Wait> = [],
}

pub type Outcome = swept(Findings) | skipped(Obstacle)

pub fn Outcome.saw(self, target: FileLock) -> Bool {
  self is :swept(findings) and findings.file == target.file and findings.locks.has(target.lock)
}

pub fn Outcome.waits(self) -> [Wait] {
  if self is :swept(findings) { findings.waits } else { [] }
}

// There's one outcome for each sweep, in order.
pub data FileSurvey { entry: Entry, outcomes: List<Outcome> }

pub spec fn FileSurvey.was_skipped(self) -> Bool {
  any outcome in @outcomes { outcome is :skipped(_) }
}

pub fn FileSurvey.is_complete(self) -> Bool { @outcomes.all(outcome => outcome is :swept(_)) }

// `unlisted` names the folder's files that have no entry, and so weren't swept. `described` has
// each process as it was found in some sweeps. `waiting_elsewhere` is from the last finished sweep.
pub data Survey {
  plan: Plan,
  finished: SweepCount,
  started: Moment,
  files: List<FileSurvey>,
  unlisted: List<Text>,
  described: Sightings<Description> = Sightings(),
  waiting_elsewhere: Set<ProcessId> = Set(),
}

pub fn Survey.was_stopped_early(self) -> Bool { @finished < @plan.sweeps }
