// Runs the whole command on a machine that changes from one visit to the next, for the models.
import glue
import grants
import sockets { FakeSignals, Signals }
import system { FakeEnv, FakeLog, FakeStdout }
import unix { FileControl, FileInfo }
import ./fake_kernel { FakeKernel, Visit }
import ./fake_shop { shop_disk }
import ./kernel { DataFile, Kernel }
import ./main

// A file in /proc, which is missing if it has no contents.
pub data ProcessFile { path: Text, contents: List<u8>? }

// The machine at one visit. /proc/locks has `list` just before it, which is when a sweep would read
// that. The processes' files change as the visit begins, and stay so until the next.
pub data Stage { visit: Visit, list: Text, processes: List<ProcessFile> = [] }

// This only tells Stager which fakes it will meet. `report_on` provides its own.
with Fs = shop_disk([]), Kernel = FakeKernel { visits: [] }

type Stager { stages: List<Stage> }

Stager is Kernel {
  forward stat, find_lock

  fn open(self, folder: grants.Readable, name: Str) -> DataFile fails glue.LibraryError {
    for file in @stages[Kernel.opened.size].processes {
      if file.contents is some(contents) {
        Fs.files[file.path] = contents
      } else {
        _ = Fs.files.swap_remove(file.path)
      }
    }

    if @stages.get(Kernel.opened.size + 1) is some(next) {
      Fs.files["/proc/locks"] = copy next.list.bytes
    }

    DataFile.open(folder, name)
  }
}

// Checks the exit code, and returns the report. `layouts` has the table's rows for files a and b,
// so each sweep takes two stages.
pub fn report_on(stages: List<Stage>, layouts: Str, options: Str = "") -> Text {
  var disk = shop_disk(["a", "b"])
  disk.files["layouts.csv"] = concat(["file,header,record\n", layouts])
  disk.files["/proc/locks"] = copy stages[0].list.bytes

  was_refused = stages.any(stage => stage.visit.is_refused)
  with Env = FakeEnv.new(),
      Fs, Disk, FileInfo, FileControl = take disk,
      Signals = FakeSignals.new(),
      Log = FakeLog.new(),
      Stdout, Console = FakeStdout.new(),
      Kernel = FakeKernel { visits: stages.map(stage => stage.visit) } {
    with Kernel = Stager { stages } {
      code = main.run("{options} --sweeps {stages.size / 2} shop layouts.csv")
      expect code == if was_refused { 1 } else { 0 }
    }

    Stdout.out.utf8_lossy()
  }
}

// The lines under a heading or a file's name, with bars between a table's cells, and no notes.
pub fn lines_under(name: Str, report: Str) -> List<Text> {
  (_, some(rest)) = report.cut_text("\n\n{name}\n") else return []
  rest.cut_text("\n\n").0.lines().map(line => {
    cells = line.split_text("  ").filter(cell => not cell.is_blank())
    cells.first_items(6).map(cell => copy cell.trim()).join("|")
  })
}
