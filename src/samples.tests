// Outcomes and surveys, for the tests of the modules that read them.
import ./catalog { Entry }
import ./fake_kernel { file_id }
import ./kernel { Lock, ProcessId }
import ./records { Layout }
import ./spans { Position }
import ./survey { FileLock, FileSurvey, Findings, Outcome, Plan, Survey, Wait }

pub fn wait_for(held: Lock?, waiter: ProcessId?, inode: u64 = 1) -> Wait {
  Wait { target: held.map(lock => FileLock { file: file_id(inode), lock }), waiter }
}

// The sweep also found each lock that's in one of `waits`.
pub fn found(
  locks: [Lock] = [],
  file_size: Position = 1000,
  inode: u64 = 1,
  waits: [Wait] = [],
) -> Outcome {
  :swept(Findings {
    file: file_id(inode),
    file_size,
    locks: Set.of(locks + waits.filter_map(wait => wait.target?.lock)),
    is_flocked: false,
    waits,
  })
}

const tens = Layout { header_size: 100, record_size: 10 }

// A finished survey of one file.
pub fn survey_of(
  outcomes: [Outcome],
  layout: Layout = tens,
  name: Str = "a",
  who: Bool = false,
) -> Survey {
  Survey {
    plan: Plan { sweeps: outcomes.size, pause: 1s, who },
    finished: outcomes.size,
    started: Moment.epoch(),
    files: [FileSurvey { entry: Entry { name, layout }, outcomes }],
    unlisted: [],
  }
}
