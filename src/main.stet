// lockmap [--sweeps N] [--pause TIME] [--who] [--short] FOLDER LAYOUTS
import cli
import io
import system
import tasks
import unix { FileControl }
import ./catalog
import ./folders { Folder }
import ./lock_list
import ./report
import ./stops { Stops }
import ./survey { Plan, SweepCount }
import ./surveyor

// Shows which records of shared data files are locked, without taking any lock.
data Options {
  folder: cli.File,        // the folder that has the data files
  layouts: cli.File,       // a CSV table with the columns file, header and record, sizes in bytes
  sweeps: SweepCount = 5,  // how many times to look at each file
  pause: Duration = 1s,    // how long to wait between sweeps
  who: Bool,               // also show who is waiting for a lock, and who each process is
  short: Bool,             // leave out clear files, and the passing locks that have gone
} where pause >= 0s, "--pause can't be negative"

Options is cli.Cli { folder as "FOLDER", layouts as "LAYOUTS" }

table Exit    | code: u8 {
  complete    | 0
  incomplete  | 1
  no_survey   | 2
  output_lost | 3
}

const too_few_sweeps = "stopped when fewer than two sweeps had finished, so there's no report"

fn stop(exit: Exit, message: Str) -> u8 {
  io.report(exit.code, "lockmap: {system.unquoted_line(message)}")
}

fn main() -> u8 {
  // These are std's two ways to lock a file.
  claim Disk.lock never called
  claim FileControl.flock never called

  // The survey is of the table's files, and its report is all that's printed.
  claim surveyor.run.calls.size <= 1
  claim before surveyor.run(_, listed, _, _) {
    last catalog.parse returned parsed and listed == parsed
  }

  claim before surveyor.run(_, _, planned, _) {
    last cli.read<Options> returned asked and planned.who == asked.who
  }

  claim if result is 0 | 1 and cli.read never failed {
    any surveyor.run returned made {
      last cli.read<Options> returned asked
        and io.printed() == report.text(made, asked.short).bytes
        and (result == 1)
          == (made.finished < made.plan.sweeps or any file in made.files { file.was_skipped() })
    }
  }

  options = cli.read<Options>("lockmap") catch e { return cli.report(e) }
  stops = Stops.listen()
  folder = Folder(options.folder.path())
  entries = catalog.parse(read_table(options.layouts.path(), stops)) catch e {
    return match e {
      io.Error(error) => stop(:no_survey, error.unquoted())
      catalog.Invalid(invalid) => stop(:no_survey, "{options.layouts.text()}: {invalid.message}")
      surveyor.TooFewSweeps(_) => stop(:no_survey, too_few_sweeps)
    }
  }

  plan = Plan { sweeps: options.sweeps, pause: options.pause, who: options.who }
  whole = surveyor.run(folder, entries, plan, stops) catch e {
    return match e {
      io.Error(error) => stop(:no_survey, error.unquoted())
      lock_list.UnknownFormat(_) => stop(:no_survey, "can't understand a lease in /proc/locks")
      surveyor.TooFewSweeps(_) => stop(:no_survey, too_few_sweeps)
    }
  }

  io.with_stdout(add => add(report.text(whole, options.short))) catch e {
    return stop(:output_lost, "the report is incomplete: {e.unquoted()}")
  }

  if not whole.was_stopped_early() and whole.files.all(file => file.is_complete()) {
    Exit.complete.code
  } else {
    Exit.incomplete.code
  }
}

type Reading = done(Text) | failed(io.Error)

// The table may come from a pipe or a terminal, and Ctrl-C has to end that wait too.
fn read_table(path: Path, stops: Stops) -> Text {
  (reading, is_stopped) = tasks.race(
    () => Reading.done(io.read_text(path)) catch e { :failed(e) },
    () => stops.comes_within(forever),
  )

  if is_stopped { fail surveyor.TooFewSweeps {} }
  match take reading {
    :done(text) => text
    :failed(error) => fail error
  }
}
