// Makes a survey: sweeps the folder several times, with pauses, and keeps what every sweep found.
import io
import sockets { Signals }
import ./catalog { Entry }
import ./folders { Folder }
import ./kernel { ProcessId }
import ./processes { Description }
import ./sightings { Sightings }
import ./stops { Stops }
import ./survey { FileSurvey, Outcome, Plan, Survey, SweepCount }
import ./sweep { sweep_folder }
import ./visits

// The survey was stopped before two sweeps had finished.
pub data TooFewSweeps {}

// These are what the sweeps so far found, in order, for the file at this place in the table.
spec fn are_sweeps_of(outcomes: [Outcome], place: Int) -> Bool {
  outcomes.size == sweep_folder.calls.size and every index, call in sweep_folder.calls {
    call.result is some(found)
      and found.outcomes.get(place) is some(outcome)
      and identical(outcomes[index], outcome)
  }
}

spec fn was_described(process: Description, index: Size) -> Bool {
  processes.look_up.calls.get(index) is some(call)
    and call.result is some(found)
    and found.has(process)
}

spec fn are_the_lookups(described: Sightings<Description>) -> Bool {
  every process: Description {
    every index: Size {
      described.has(process, index) == was_described(process, index)
    }
  }
}

spec fn was_signaled() -> Bool { Signals.received returned :ok(_) }

// A request to stop is only looked for between sweeps, so that it can't make a file look skipped or
// a lock look gone.
pub fn run(folder: Folder, entries: [Entry], plan: Plan, stops: Stops) -> Survey {
  claim if succeeds { result.files.map(file => file.entry) == entries }
  claim if succeeds {
    every file in result.files { file.outcomes.size == result.finished }
  }

  claim if succeeds {
    every file in result.files {
      every outcome in file.outcomes { visits.came_from_queries(outcome) }
    }
  }

  // Each sweep is made afresh, and is recorded in its own place.
  claim before sweep_folder(swept, listed, who) {
    identical(swept, folder) and listed == entries and who == plan.who
  }

  claim if succeeds { sweep_folder.calls.size == result.finished }
  claim if succeeds {
    every place, file in result.files { are_sweeps_of(file.outcomes, place) }
  }

  claim if succeeds {
    last sweep_folder returned latest and result.waiting_elsewhere == latest.waiting_elsewhere
  }

  // Only a signal ends the survey early, and no sweep starts after one. Two sweeps are never lost.
  claim if succeeds { result.plan == plan and result.finished <= plan.sweeps }
  claim if succeeds { (result.finished < plan.sweeps) == was_signaled() }
  claim before sweep_folder(_, _, _) {
    Signals.received.calls.size == sweep_folder.calls.size + 1 and not was_signaled()
  }

  claim if fails TooFewSweeps(_) { was_signaled() and sweep_folder.calls.size < 2 }

  // Each sweep ends by looking up its own processes, and what it finds is recorded for that sweep.
  claim if not plan.who { processes.look_up never called }
  claim if succeeds and plan.who { processes.look_up.calls.size == result.finished }
  claim if succeeds { are_the_lookups(result.described) }
  claim before processes.look_up(ids) {
    processes.look_up.calls.size + 1 == sweep_folder.calls.size
      and last sweep_folder returned latest
      and sweep.are_involved(ids, latest.outcomes)
  }

  unlisted = unlisted_files(folder.path, entries)
  started = Clock.now()
  var files = entries.map(entry => FileSurvey { entry, outcomes: [] }), count = 0
  var described = Sightings<Description>(), waiting_elsewhere = Set<ProcessId>()
  while count < plan.sweeps {
    invariant are_the_lookups(described) and described.sweep_count == processes.look_up.calls.size
    invariant processes.look_up.calls.size == if plan.who { count } else { 0 }

    if stops.comes_within(if count == 0 { 0s } else { plan.pause }) { break }

    swept = sweep_folder(folder, entries, plan.who)

    // This comes after the last file, lest the time that it takes make the list of locks stale.
    if plan.who {
      described.add_sweep(processes.look_up(sweep.processes_in(swept.outcomes)))
    }

    for place, outcome in take swept.outcomes { files[place].outcomes.push(outcome) }
    waiting_elsewhere = take swept.waiting_elsewhere
    count += 1
  }

  finished = SweepCount.of(count) else fail TooFewSweeps {}
  Survey { plan, finished, started, files, unlisted, described, waiting_elsewhere }
}

fn unlisted_files(folder: Path, entries: [Entry]) -> List<Text> {
  var listed = Set<Text>()
  for entry in entries { listed.add(entry.name) }
  io.list(folder)
    .filter(each => each.stat.kind is not :folder and not listed.has(each.name))
    .map(each => each.name)
}
