// A plain model of the two tables of --who. It's compared with what the whole command prints, and
// mustn't share any code with that.
import ./fake_kernel { Visit, writer }
import ./fake_processes { stat_file, status_file }
import ./kernel { Lock, ProcessId }
import ./model_numbering { runs_where }
import ./staging { ProcessFile, Stage, lines_under, report_on }

// A file has locks on its first two records, and then a whole-file lock. Each is listed
// with its queue, whether or not the queries find it. A process numbered 0 is unknown.
type Party = Int where 0 <= it <= 4
type Queue = List<Party> where it.size <= 2
data Held { holder: Party, is_found: Bool, queue: Queue }
data QueuedFile { is_new: Bool, is_refused: Bool, locks: [Held; 3] }

table Life  | name: Str | started: Int {
  original  | "one"     | 500
  renamed   | "two"     | 500
  successor | "one"     | 900
  ended     | "?"       | 0
}

// One sweep's two files, and what has become of processes 1 to 4.
data Scene { files: [QueuedFile; 2], lives: [Life; 4] }

fn Scene.inode(self, place: Size) -> u64 {
  u64(2 * place + if @files[place].is_new { 1 } else { 0 })
}

fn Scene.visit(self, place: Size) -> Visit {
  var locks = List<Lock>()
  for slot, held in @files[place].locks[..2] {
    if held.is_found {
      locks.push(writer(10 * slot, 10 * slot + 9, ProcessId.of(held.holder)))
    }
  }

  Visit { inode: @inode(place), locks, is_refused: @files[place].is_refused }
}

fn Scene.list(self) -> Text {
  var listing = ""
  for place, file in @files {
    for slot, held in reverse file.locks {
      (kind, bytes) = if slot == 2 {
        ("FLOCK", "0 EOF")
      } else {
        ("POSIX", "{10 * slot} {10 * slot + 9}")
      }

      (number, id) = (3 * place + 3 - slot, "fe:00:{@inode(place)}")
      listing.add("{number}: {kind} ADVISORY WRITE {held.holder} {id} {bytes}\n")
      for waiter in held.queue {
        listing.add("{number}: -> {kind} ADVISORY READ {waiter} {id} 0 EOF\n")
      }
    }
  }

  listing
}

fn Scene.process_files(self) -> List<ProcessFile> {
  var files = List<ProcessFile>()
  for at, life in @lives {
    id = at + 1
    stat = if life is :ended { none } else { stat_file(id, life.name, started: life.started) }
    files.push(ProcessFile { path: "/proc/{id}/stat", contents: stat })
    files.push(ProcessFile { path: "/proc/{id}/status", contents: status_file(70) })
  }

  files
}

fn Scene.stage(self, place: Size) -> Stage {
  Stage { visit: @visit(place), list: @list(), processes: @process_files() }
}

// Each wait is a slot, an inode and a holder, which are 2, 0 and 0 if it isn't mapped.
fn Scene.waits_by(self, place: Size, waiter: Int) -> List<(Int, u64, Int)> {
  var found = List<(Int, u64, Int)>()
  for slot, held in @files[place].locks {
    if @files[place].is_refused or not held.queue.any(each => each == waiter) { continue }
    found.push(
      if slot < 2 and held.is_found { (slot, @inode(place), held.holder) } else { (2, 0, 0) }
    )
  }

  found
}

fn Scene.involves(self, id: Int) -> Bool {
  @files.any(
    file => not file.is_refused
      and (file.locks[..2].any(held => held.is_found and held.holder == id)
        or file.locks.any(held => held.queue.any(each => each == id)))
  )
}

fn party(id: Int) -> Text {
  if id == 0 { "unknown" } else { "{id}" }
}

fn sweeps_where(scenes: [Scene], is_in: fn(Scene) -> Bool) -> Text {
  runs_where(number => scenes.get(number - 1) is some(scene) and is_in(scene)).join(",")
}

fn model_wait_rows(scenes: [Scene]) -> List<Text> {
  var rows = List<Text>()
  for place, name in ["b", "a"] {
    for slot, records in ["1", "2", "not mapped"] {
      for waiter in [1, 2, 3, 4, 0] {
        seen = scenes.flat_map(scene => scene.waits_by(place, waiter))
        for wait in Set.of(seen.filter(each => each.0 == slot)) {
          sweeps = sweeps_where(scenes, scene => scene.waits_by(place, waiter).has(wait))
          rows.push("{name}|{records}|{party(wait.2)}|{party(waiter)}|{sweeps}")
        }
      }
    }
  }

  rows
}

fn model_process_rows(scenes: [Scene]) -> List<Text> {
  var rows = List<Text>()
  for id in 1..5 {
    for life in Set.of(
      scenes.filter(scene => scene.involves(id)).map(scene => scene.lives[id - 1])
    ) {
      details = if life is :ended { "?|?" } else { "70|none" }
      sweeps = sweeps_where(scenes, scene => scene.involves(id) and scene.lives[id - 1] == life)
      rows.push("{id}|{life.name}|{details}|{sweeps}")
    }
  }

  rows
}

test "the tables of --who agree with a plain model" (scenes: [Scene; 3]) {
  stages = scenes.flat_map(scene => [scene.stage(0), scene.stage(1)])
  report = report_on(stages, "b,0,10\na,0,10\n", "--who")
  expect lines_under("Waiting", report)[1..].filter(line => line.has('|'))
    == model_wait_rows(scenes)
  expect lines_under("Processes", report).filter(line => not line.starts_with("PROCESS"))
    == model_process_rows(scenes)
}
