// Sweeps each of a folder's files several times, and keeps what every sweep found.
import glue
import grants
import io
import tasks
import ./catalog { Entry }
import ./kernel { DataFile, Kernel, Lock }
import ./leases { Leases }
import ./spans { Position }
import ./sweep

// One sweep couldn't tell a passing lock from a persistent one.
pub type SweepCount = Int where it >= 2

pub data Plan { sweeps: SweepCount, pause: Duration }

pub type Obstacle = missing | not_a_file | leased | stray_answer | system_error(Text)
pub data Findings { file_size: Position, locks: Set<Lock> }
pub type Outcome = swept(Findings) | skipped(Obstacle)

pub fn Outcome.saw(self, lock: Lock) -> Bool {
  self is :swept(findings) and findings.locks.has(lock)
}

spec fn Outcome.came_from_queries(self) -> Bool {
  if self is :swept(findings) {
    every lock in findings.locks { sweep.was_revealed(lock) }
  } else {
    true
  }
}

// There's one outcome for each sweep, in order.
pub data FileSurvey { entry: Entry, outcomes: List<Outcome> }

pub fn FileSurvey.is_complete(self) -> Bool { @outcomes.all(outcome => outcome is :swept(_)) }

// `unlisted` names the folder's files that have no entry, and so weren't swept.
pub data Survey { plan: Plan, started: Moment, files: List<FileSurvey>, unlisted: List<Text> }

// `access` is the grant of `folder` to the C code.
pub fn run(folder: Path, access: grants.Readable, entries: [Entry], plan: Plan) -> Survey {
  claim if succeeds { result.files.map(file => file.entry) == entries }
  claim if succeeds {
    every file in result.files { file.outcomes.size == plan.sweeps }
  }

  claim if succeeds {
    every file in result.files {
      every outcome in file.outcomes { outcome.came_from_queries() }
    }
  }

  unlisted = unlisted_files(folder, entries)
  started = Clock.now()
  var files = entries.map(entry => FileSurvey { entry, outcomes: [] })
  for index in 0..plan.sweeps {
    if index > 0 and tasks.sleep(plan.pause) is not :woke { panic("nothing cancels a survey") }

    var leased = Leases.read()
    for edit file in files {
      if leased.is_stale() { leased = Leases.read() }
      name = file.entry.name
      outcome = Outcome.swept(sweep_file(folder, access, name, leased.inodes)) catch e {
        :skipped(match e {
          Obstacle(obstacle) => obstacle
          sweep.StrayAnswer(_) => :stray_answer
          io.Error(error) => :system_error(error.unquoted())
          glue.LibraryError(error) => :system_error(error.message)
        })
      }

      file.outcomes.push(outcome)
    }
  }

  Survey { plan, started, files, unlisted }
}

fn unlisted_files(folder: Path, entries: [Entry]) -> List<Text> {
  var listed = Set<Text>()
  for entry in entries { listed.add(entry.name) }
  io.list(folder)
    .filter(each => each.stat.kind is not :folder and not listed.has(each.name))
    .map(each => each.name)
}

// The file is open only for this one sweep, since nobody can get a write lease on it meanwhile.
fn sweep_file(folder: Path, access: grants.Readable, name: Str, leased: Set<u64>) -> Findings {
  claim if succeeds {
    every lock in result.locks { sweep.was_revealed(lock) }
  }

  claim if succeeds { Kernel.find_lock never failed }
  claim before Kernel.open(_, _) {
    last io.stat returned some(found)
      and found.kind is :file
      and not leased.has(u64.wrap(found.inode))
  }

  stat = io.stat("{folder}/{name}") else fail Obstacle.missing

  // Merely opening a pipe or a device can affect whoever is using it.
  if stat.kind is not :file { fail Obstacle.not_a_file }
  if leased.has(u64.wrap(stat.inode)) { fail Obstacle.leased }

  file = DataFile.open(access, name)
  locks = sweep.find_locks(file)
  Findings { file_size: file.size(), locks }
}
