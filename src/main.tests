import clock { FakeClock }
import sockets { FakeSignals, Signals }
import system { FakeEnv, FakeLog, FakeStdout }
import ./fake_kernel { FakeKernel, Visit, writer }
import ./fake_processes { stat_file, status_file }
import ./fake_shop { shop_disk }
import ./kernel { Kernel, Lock, ProcessId }
import ./staging { ProcessFile, Stage, lines_under, report_on }

with Env = FakeEnv.new(),
  Fs, Disk, FileInfo, FileControl = shop_disk(["a"]),
  Signals = FakeSignals.new(),
  Log = FakeLog.new(),
  Stdout, Console = FakeStdout.new(),
  Kernel = FakeKernel { visits: List.filled(5, Visit { locks: [writer(120, 129)] }) }

pub fn run(arguments: Str) -> u8 {
  Env.arguments = arguments.words().map(word => copy word)
  main()
}

test "by default there are five sweeps, a second apart" {
  start = Clock.now()
  expect run("shop layouts.csv") == 0
  expect (Clock.now() - start).seconds() == 4
  expect Stdout.out.contains("  3        writing  7        persistent  1-5     120-129\n")
}

test "a skipped file gives exit code 1, and the others are still reported" {
  Fs.files["layouts.csv"] = concat(["file,header,record\ngone,0,1\na,100,10\n"])
  expect run("--sweeps 2 --pause 0s shop layouts.csv") == 1
  expect Stdout.out.contains("gone\n  NOT SURVEYED in sweeps 1-2: there's no such file\n")
  expect Stdout.out.contains("persistent  1-2 ")
}

test "a mistake in the command line opens no data file" {
  arguments =
    each("shop", "shop none.csv", "--sweeps 1 shop layouts.csv", "--pause=-1s shop layouts.csv")
  expect run(arguments) == 2
  expect Stdout.out.is_empty() and Kernel.opened.is_empty()
}

test "a mistake in the table is reported with its line" {
  Fs.files["layouts.csv"] = concat(["file,header,record\na,100,0\n"])
  expect run("shop layouts.csv") == 2
  expect Log.lines == ["lockmap: layouts.csv: record: must be at least 1, on line 2"]
}

test "there's no survey without a check for leases" {
  _ = Fs.files.swap_remove("/proc/locks")
  expect run("shop layouts.csv") == 2
  expect Log.lines == ["lockmap: /proc/locks: no such file or folder"]
}

test "a lease that can't be understood stops the survey before any file is opened" {
  Fs.files["/proc/locks"] = concat(["1: LEASE ACTIVE WRITE 7 12 0 EOF\n"])
  expect run("shop layouts.csv") == 2
  expect Log.lines == ["lockmap: can't understand a lease in /proc/locks"]
  expect Stdout.out.is_empty() and Kernel.opened.is_empty()
}

test "a file that the table leaves out is named, and isn't opened" {
  for path in ["shop/b", "shop/c", "shop/old/d"] { Fs.files[path] = [] }
  expect run("--sweeps 2 shop layouts.csv") == 0
  expect Stdout.out.contains("\nNot in the table of layouts, so not surveyed: b, c\n")
  expect Kernel.opened == ["a", "a"]
}

test "--who adds its lines between the last file and the closing ones, and reads the list no more" {
  Fs.files["shop/b"] = []
  Fs.files["/proc/locks"] = concat([
    "1: POSIX ADVISORY WRITE 7 fe:00:1 120 129\n1: -> POSIX ADVISORY READ 8 fe:00:1 0 EOF\n",
  ])

  Fs.files["/proc/7/stat"] = stat_file(7, concat(["a\n\u{200e}", [0xc3]]), terminal: 0x8803)
  Fs.files["/proc/7/status"] = status_file(1001)
  Fs.files["/etc/passwd"] = concat(["bench1:x:1001:100:::\n"])

  expect run("--sweeps 2 shop layouts.csv") == 0
  (plain, reads) = (printed_lines(), Disk.read_at_yielding.calls.size)
  Stdout.out.clear()

  added: List<Text> = [
    "",
    "Waiting",
    "  FILE  RECORDS  HOLDER  WAITER  SWEEPS",
    "  a     3        7       8       1-2",
    "  Look first at 7: 1 waited on it in sweep 2.",
    "  A program that keeps retrying isn't listed as waiting.",
    "",
    "Processes",
    "  PROCESS  PROGRAM  USER    TERMINAL  SWEEPS",
    "  7        a\u{fffd}\u{fffd}\u{fffd}     bench1  pts/3     1-2",
    "  8        ?        ?       ?         1-2",
  ]

  expect run("--who --sweeps 2 shop layouts.csv") == 0
  expect printed_lines() == plain[..7] + added + plain[7..]
  expect Disk.read_at_yielding.calls.size == 2 * reads
}

test "a process to look at first is said to be waiting itself, on a file that isn't in the table" {
  Fs.files["/proc/locks"] = concat([
    "1: POSIX ADVISORY WRITE 7 fe:00:1 120 129\n1: -> POSIX ADVISORY WRITE 8 fe:00:1 120 129\n",
    "2: POSIX ADVISORY WRITE 6 fe:00:2 0 9\n2: -> POSIX ADVISORY WRITE 7 fe:00:2 0 9\n",
  ])

  expect run("--who --sweeps 2 shop layouts.csv") == 0
  expect lines_under("Waiting", Stdout.out.utf8_lossy())[1..3] == [
    "a|3|7|8|1-2",
    "Look first at 7: 1 waited on it in sweep 2. It was itself waiting, on a file that wasn't surveyed.",
  ]
}

test "with --short, a skipped file keeps its section and its exit code, and isn't clear" {
  Fs.files["layouts.csv"] = concat(["file,header,record\ngone,0,1\na,100,10\n"])
  Fs.files["shop/b"] = []
  Kernel.visits = [Visit { locks: [writer(120, 129)] }, Visit { locks: [] }]
  expect run("--short --sweeps 2 shop layouts.csv") == 1
  expect printed_lines()[2..] == [
    "",
    "gone",
    "  NOT SURVEYED in sweeps 1-2: there's no such file",
    "",
    "Clear: 1 of 2 files. Passing locks not shown: 1.",
    "",
    "Not in the table of layouts, so not surveyed: b",
  ]
}

test "without --who, no process is looked up" {
  expect run("shop layouts.csv") == 0
  expect Fs.read.calls.size == 1  // the table
}

test "a missing folder is refused" {
  expect run("shed layouts.csv") == 2
  expect Log.lines == ["lockmap: shed: no such file or folder"]
}

test "a pause isn't cut short, even by a part of a millisecond" {
  start = Clock.monotonic()
  (text, pause) = each(("900us", 900us), ("1900us", 1900us))
  expect run("--pause {text} shop layouts.csv") == 0
  expect Clock.monotonic() - start >= pause * 4
}

// All of the report but its starting time.
fn printed_lines() -> List<Text> {
  Stdout.out.utf8_lossy().lines().map(line => copy line.cut_text(", from ").0)
}

type Pauses = Int where 0 <= it <= 5

test "a stopped survey is reported as if its finished sweeps had been asked for" (
  is_held: [Bool; 5],
  is_refused: [Bool; 5],
  pauses: Pauses,
  is_term: Bool,
) {
  Kernel.visits = List.filled_by(5, sweep => Visit {
    locks: if is_held[sweep] { [writer(120, 129)] } else { [] },
    is_refused: is_refused[sweep],
  })

  // The signal comes after this many whole pauses, early in the next one.
  finished = min(pauses + 1, 5)
  var code = u8(2), expected = List<Text>()
  if finished >= 2 {
    code = run("--sweeps {finished} --pause 1h shop layouts.csv")
    expected = printed_lines()
    Stdout.out.clear()
    Kernel.opened.clear()
  }

  if finished is 2..=4 {
    code = 1
    expected.insert(1, "Stopped early, after {finished} of 5 sweeps.")
  }

  start = Clock.monotonic()
  Signals.after(pauses * 1h + 1s, if is_term { :term } else { :int })
  expect run("--pause 1h shop layouts.csv") == code
  expect printed_lines() == expected and Kernel.opened.size == finished
  expect Log.lines.size == if finished < 2 { 1 } else { 0 }
  expect Clock.monotonic() - start < pauses * 1h + 2s
}

test "no sweep starts if a signal came before the first" {
  Signals.scheduled.push(each(:int, :term))
  expect run("shop layouts.csv") == 2
  expect Stdout.out.is_empty() and Kernel.opened.is_empty()
  expect Log.lines
    == ["lockmap: stopped when fewer than two sweeps had finished, so there's no report"]
}

// Each file has four slots of 7 bytes, and each slot has one lock, which some of three sweeps see.
// In each sweep, one of two actual files has the name.
type Length = Int where 1 <= it <= 7
type Small = Int where 0 <= it <= 9
data Slot { length: Length, is_held: [Bool; 3] }
type Inode = u64 where 101 <= it <= 102

data ModelFile {
  header: Small,
  record: Length,
  slots: [Slot; 4],
  is_refused: [Bool; 3],
  inodes: [Inode; 3],
}

table LineKind    | words: Str {
  shared_flock    | "FLOCK  ADVISORY  READ"
  exclusive_flock | "FLOCK  ADVISORY  WRITE"
  flock_waiter    | "-> FLOCK  ADVISORY  WRITE"
  record_lock     | "POSIX  ADVISORY  WRITE"
  read_lease      | "LEASE  ACTIVE    READ"
}

// What /proc/locks has during one sweep.
data Line { kind: LineKind, inode: Inode }
type Listing = List<Line> where it.size <= 3

fn list_text(listing: Listing) -> Text {
  listing.map(line => "1: {line.kind.words} 9 fe:00:{line.inode} 0 EOF\n").join("")
}

fn ModelFile.lock(self, slot: Size) -> Lock {
  writer(7 * slot, 7 * slot + @slots[slot].length - 1, slot + 1)
}

fn ModelFile.visit(self, sweep: Size) -> Visit {
  var locks = List<Lock>()
  for slot in [2, 0, 3, 1] {
    if @slots[slot].is_held[sweep] { locks.push(@lock(slot)) }
  }

  Visit { inode: @inodes[sweep], locks, is_refused: @is_refused[sweep] }
}

// # is a sweep that saw the lock, . one that didn't, and ? one that was skipped or of another file.
fn ModelFile.timeline(self, slot: Size, inode: Inode) -> Text {
  var marks = ""
  for sweep in 0..3 {
    is_skipped = @is_refused[sweep] or @inodes[sweep] != inode
    marks.push(if is_skipped { '?' } else if @slots[slot].is_held[sweep] { '#' } else { '.' })
  }

  marks
}

// The number of the record that each of the lock's bytes is in, or 0 for the header.
fn ModelFile.labels(self, slot: Size) -> List<Int> {
  var labels = List.filled(@header, 0)
  for number in 1..=28 { labels.grow_by(@record, number) }
  copy labels[7 * slot..7 * slot + @slots[slot].length]
}

// The numbers from 1 to 28 that pass the test, as in ["1", "3-5"].
fn runs_where(is_in: fn(Int) -> Bool) -> List<Text> {
  var runs = List<Text>(), start = 1
  for number in 1..=29 {
    if number <= 28 and is_in(number) { continue }
    if start == number - 1 { runs.push("{start}") }
    if start < number - 1 { runs.push("{start}-{number - 1}") }
    start = number + 1
  }

  runs
}

fn sweeps_marked(timeline: Str, mark: u8) -> Text {
  runs_where(number => timeline.get(number - 1) == mark).join(",")
}

// As in "sweep 2" or "sweeps 1,3". The list counts from 0.
fn phrase_for(sweeps: [Size]) -> Text {
  numbers = runs_where(number => sweeps.any(sweep => sweep + 1 == number)).join(",")
  if sweeps.size == 1 { "sweep {numbers}" } else { "sweeps {numbers}" }
}

fn status_of(timeline: Str) -> Text {
  if timeline == "###" { return "persistent" }
  if timeline.replace("?", "").contains("#.") { return "passing" }
  if timeline.has('.') { "new" } else { "unclear" }
}

fn ModelFile.row(self, slot: Size, inode: Inode) -> Text {
  (labels, timeline, bytes) = (@labels(slot), @timeline(slot, inode), @lock(slot).bytes)
  var held = runs_where(number => labels.has(number))
  if labels.has(0) { held.insert(0, "header") }
  sweeps = sweeps_marked(timeline, '#')
  "{held.join(", ")}|writing|{slot + 1}|{status_of(timeline)}|{sweeps}|{bytes.first}-{bytes.last}"
}

fn ModelFile.lines(self, listings: [Listing]) -> List<Text> {
  var lines = List<Text>()
  all: List<Size> = [0, 1, 2]
  (skipped, surveyed) = (all.filter(at => @is_refused[at]), all.filter(at => not @is_refused[at]))
  if not skipped.is_empty() {
    lines.push("NOT SURVEYED in {phrase_for(skipped)}: Permission denied")
  }

  replaced = surveyed.filter(sweep => {
    surveyed.last_where(earlier => earlier < sweep) is some(last)
      and @inodes[last] != @inodes[sweep]
  })

  if not replaced.is_empty() {
    lines.push(
      "Replaced before {phrase_for(replaced)}: locks on the file that it replaced can't be seen."
    )
  }

  flocked = surveyed.filter(sweep => listings[sweep].any(line => {
    line.kind is :shared_flock | :exclusive_flock and line.inode == @inodes[sweep]
  }))

  if not flocked.is_empty() {
    lines.push("Whole-file lock listed in {phrase_for(flocked)}: it isn't mapped to records.")
  }

  var seen = List<(Size, Inode)>()
  for slot in 0..4 {
    for sweep in surveyed {
      if @slots[slot].is_held[sweep] { _ = seen.push_unique((slot, @inodes[sweep])) }
    }
  }

  if not seen.is_empty() { lines.push("RECORDS|MODE|PROCESS|STATUS|SWEEPS|BYTES") }
  locks = if flocked.is_empty() { "locks" } else { "record locks" }
  if seen.is_empty() and skipped.is_empty() { lines.push("No {locks} seen.") }
  if seen.is_empty() and skipped.size is 1 | 2 { lines.push("The other sweeps saw no {locks}.") }
  for status in ["persistent", "unclear", "new", "passing"] {
    for (slot, inode) in seen {
      if status_of(@timeline(slot, inode)) == status { lines.push(@row(slot, inode)) }
    }
  }

  steady = runs_where(number => all.all(sweep => {
    seen.any(((slot, inode)) => @timeline(slot, inode)[sweep] == '#' and @labels(slot).has(number))
  }))

  if not steady.is_empty() {
    lines.push("Records that every sweep found locked: {steady.join(", ")}")
  }

  lines
}

fn real_report(a: ModelFile, b: ModelFile, listings: [Listing; 3], options: Str = "") -> Text {
  var stages = List<Stage>()
  for sweep, listing in listings {
    for file in [b, a] {
      stages.push(Stage { visit: file.visit(sweep), list: list_text(listing) })
    }
  }

  report_on(stages, "b,{b.header},{b.record}\na,{a.header},{a.record}\n", options)
}

test "the printed report agrees with a plain model" (
  a: ModelFile,
  b: ModelFile,
  listings: [Listing; 3],
) {
  report = real_report(a, b, listings)
  expect lines_under("a", report) == a.lines(listings)
  expect lines_under("b", report) == b.lines(listings)
}

// The row is of a passing lock, and its sweeps don't include the third.
fn is_left_out(line: Str) -> Bool {
  line.split('|').list() is [_, _, _, "passing", sweeps, _] and not sweeps.has('3')
}

// What --short leaves of the lines under a file's name.
fn shortened(full: [Text]) -> List<Text> {
  kept = full.filter(line => not is_left_out(line))
  if kept.any(line => line.contains("|writing|")) { return kept }
  warnings = ["Whole-file", "NOT SURVEYED", "Replaced"]
  if not kept.any(line => warnings.any(warning => line.starts_with(warning))) { return [] }

  kept.filter(line => not line.starts_with("RECORDS|"))
}

// Few generated files are clear. This one is never skipped, and its locks go before the last sweep.
fn ModelFile.calmed(self) -> ModelFile {
  var calm = ModelFile { ..self, is_refused: [false; 3] }
  for edit slot in calm.slots { slot.is_held[2] = false }
  calm
}

test "the short report agrees with a plain model" (
  a: ModelFile,
  busy: ModelFile,
  listings: [Listing; 3],
) {
  b = each(busy, busy.calmed(), ModelFile { ..busy.calmed(), inodes: [101; 3] })
  report = real_report(a, b, listings, "--short")

  full = [a.lines(listings), b.lines(listings)]
  short = full.map(lines => shortened(lines))
  expect lines_under("a", report) == short[0]
  expect lines_under("b", report) == short[1]

  clear = short.count(lines => lines.is_empty())
  left_out = full.sum(lines => lines.count(line => is_left_out(line)))
  expect report.lines().has("Clear: {clear} of 2 files. Passing locks not shown: {left_out}.")
  for status in ["persistent", "unclear", "new", "passing"] {
    expect report.lines().any(line => line.starts_with("{status}: "))
      == short.any(lines => lines.any(line => line.contains("|{status}|")))
  }
}

// For --who, a file has locks on its first two records, and then a whole-file lock. Each is listed
// with its queue, whether or not the queries find it. A process numbered 0 is unknown.
type Party = Int where 0 <= it <= 4
type Queue = List<Party> where it.size <= 2
data Held { holder: Party, is_found: Bool, queue: Queue }
data QueuedFile { is_new: Bool, is_refused: Bool, locks: [Held; 3] }

table Life  | name: Str | started: Int {
  original  | "one"     | 500
  renamed   | "two"     | 500
  successor | "one"     | 900
  ended     | "?"       | 0
}

// One sweep's two files, and what has become of processes 1 to 4.
data Scene { files: [QueuedFile; 2], lives: [Life; 4] }

fn Scene.inode(self, place: Size) -> u64 {
  u64(2 * place + if @files[place].is_new { 1 } else { 0 })
}

fn Scene.visit(self, place: Size) -> Visit {
  var locks = List<Lock>()
  for slot, held in @files[place].locks[..2] {
    if held.is_found {
      locks.push(writer(10 * slot, 10 * slot + 9, ProcessId.of(held.holder)))
    }
  }

  Visit { inode: @inode(place), locks, is_refused: @files[place].is_refused }
}

fn Scene.list(self) -> Text {
  var listing = ""
  for place, file in @files {
    for slot, held in reverse file.locks {
      (kind, bytes) = if slot == 2 {
        ("FLOCK", "0 EOF")
      } else {
        ("POSIX", "{10 * slot} {10 * slot + 9}")
      }

      (number, id) = (3 * place + 3 - slot, "fe:00:{@inode(place)}")
      listing.add("{number}: {kind} ADVISORY WRITE {held.holder} {id} {bytes}\n")
      for waiter in held.queue {
        listing.add("{number}: -> {kind} ADVISORY READ {waiter} {id} 0 EOF\n")
      }
    }
  }

  listing
}

fn Scene.process_files(self) -> List<ProcessFile> {
  var files = List<ProcessFile>()
  for at, life in @lives {
    id = at + 1
    stat = if life is :ended { none } else { stat_file(id, life.name, started: life.started) }
    files.push(ProcessFile { path: "/proc/{id}/stat", contents: stat })
    files.push(ProcessFile { path: "/proc/{id}/status", contents: status_file(70) })
  }

  files
}

fn Scene.stage(self, place: Size) -> Stage {
  Stage { visit: @visit(place), list: @list(), processes: @process_files() }
}

// Each wait is a slot, an inode and a holder, which are 2, 0 and 0 if it isn't mapped.
fn Scene.waits_by(self, place: Size, waiter: Int) -> List<(Int, u64, Int)> {
  var found = List<(Int, u64, Int)>()
  for slot, held in @files[place].locks {
    if @files[place].is_refused or not held.queue.any(each => each == waiter) { continue }
    found.push(
      if slot < 2 and held.is_found { (slot, @inode(place), held.holder) } else { (2, 0, 0) }
    )
  }

  found
}

fn Scene.involves(self, id: Int) -> Bool {
  @files.any(
    file => not file.is_refused
      and (file.locks[..2].any(held => held.is_found and held.holder == id)
        or file.locks.any(held => held.queue.any(each => each == id)))
  )
}

fn party(id: Int) -> Text {
  if id == 0 { "unknown" } else { "{id}" }
}

fn sweeps_where(scenes: [Scene], is_in: fn(Scene) -> Bool) -> Text {
  runs_where(number => scenes.get(number - 1) is some(scene) and is_in(scene)).join(",")
}

fn model_wait_rows(scenes: [Scene]) -> List<Text> {
  var rows = List<Text>()
  for place, name in ["b", "a"] {
    for slot, records in ["1", "2", "not mapped"] {
      for waiter in [1, 2, 3, 4, 0] {
        seen = scenes.flat_map(scene => scene.waits_by(place, waiter))
        for wait in Set.of(seen.filter(each => each.0 == slot)) {
          sweeps = sweeps_where(scenes, scene => scene.waits_by(place, waiter).has(wait))
          rows.push("{name}|{records}|{party(wait.2)}|{party(waiter)}|{sweeps}")
        }
      }
    }
  }

  rows
}

fn model_process_rows(scenes: [Scene]) -> List<Text> {
  var rows = List<Text>()
  for id in 1..5 {
    for life in Set.of(
      scenes.filter(scene => scene.involves(id)).map(scene => scene.lives[id - 1])
    ) {
      details = if life is :ended { "?|?" } else { "70|none" }
      sweeps = sweeps_where(scenes, scene => scene.involves(id) and scene.lives[id - 1] == life)
      rows.push("{id}|{life.name}|{details}|{sweeps}")
    }
  }

  rows
}

test "the tables of --who agree with a plain model" (scenes: [Scene; 3]) {
  stages = scenes.flat_map(scene => [scene.stage(0), scene.stage(1)])
  report = report_on(stages, "b,0,10\na,0,10\n", "--who")
  expect lines_under("Waiting", report)[1..].filter(line => line.has('|'))
    == model_wait_rows(scenes)
  expect lines_under("Processes", report).filter(line => not line.starts_with("PROCESS"))
    == model_process_rows(scenes)
}

// A queue is on one of the two listed files, on another inode, or on another disk.
table Place  | id: Str {
  first      | "fe:00:1"
  second     | "fe:00:2"
  unlisted   | "fe:00:3"
  other_disk | "08:01:2"
}

// Processes 1 to 4 each hold up process 9, on the first file. They may also be in these queues.
data Queued { waiter: Party, place: Place, is_whole_file: Bool }
type Queues = List<Queued> where it.size <= 3

fn list_with_victims(queues: Queues) -> Text {
  var listing = ""
  for id in 1..5 {
    listing.add("{id}: POSIX ADVISORY WRITE {id} fe:00:1 {id} {id}\n")
    listing.add("{id}: -> POSIX ADVISORY WRITE 9 fe:00:1 {id} {id}\n")
  }

  for at, queued in queues {
    kind = if queued.is_whole_file { "FLOCK" } else { "POSIX" }
    listing.add("{at + 5}: {kind} ADVISORY WRITE 8 {queued.place.id} 0 EOF\n")
    listing.add("{at + 5}: -> {kind} ADVISORY WRITE {queued.waiter} {queued.place.id} 0 EOF\n")
  }

  listing
}

// The clock is so fast that each visit needs a new reading of the list.
test "a process is said to be waiting just if the last sweep listed it on a file it didn't survey" (
  readings: [Queues; 4],
  is_second_skipped: Bool,
) with Clock = FakeClock { step: 200 } {
  first = Visit { locks: List.filled_by(4, at => writer(at + 1, at + 1, at + 1)) }
  second = Visit { inode: 2, locks: [] }
  visits = [first, second, first, Visit { ..second, is_refused: is_second_skipped }]
  stages =
    List.filled_by(4, at => Stage { visit: visits[at], list: list_with_victims(readings[at]) })
  report = report_on(stages, "a,0,1\nb,0,1\n", "--who")

  var expected = List<Text>()
  for id in 1..5 {
    early = readings[2].filter(each => each.waiter == id).map(each => each.place)
    late = readings[3].filter(each => each.waiter == id).map(each => each.place)
    if early.has(:first) or (late.has(:second) and not is_second_skipped) { continue }

    var line = "Look first at {id}: 1 waited on it in sweep 2."
    if (early + late).any(
      place => place is not :first and (place is not :second or is_second_skipped)
    ) {
      line.add(" It was itself waiting, on a file that wasn't surveyed.")
    }

    expected.push(line)
  }

  expect lines_under("Waiting", report).filter(line => line.starts_with("Look first")) == expected
}
