// A plain model of each file's section, in the full report and with --short. It's compared with
// what the whole command prints, and mustn't share any code with that.
import ./fake_kernel { Visit, writer }
import ./kernel { Lock }
import ./model_numbering { runs_where }
import ./staging { Stage, lines_under, report_on }

// Each file has four slots of 7 bytes, and each slot has one lock, which some of three sweeps see.
// In each sweep, one of two actual files has the name.
type Length = Int where 1 <= it <= 7
type Small = Int where 0 <= it <= 9
data Slot { length: Length, is_held: [Bool; 3] }
type Inode = u64 where 101 <= it <= 102

data ModelFile {
  header: Small,
  record: Length,
  slots: [Slot; 4],
  is_refused: [Bool; 3],
  inodes: [Inode; 3],
}

table LineKind    | words: Str {
  shared_flock    | "FLOCK  ADVISORY  READ"
  exclusive_flock | "FLOCK  ADVISORY  WRITE"
  flock_waiter    | "-> FLOCK  ADVISORY  WRITE"
  record_lock     | "POSIX  ADVISORY  WRITE"
  read_lease      | "LEASE  ACTIVE    READ"
}

// What /proc/locks has during one sweep.
data Line { kind: LineKind, inode: Inode }
type Listing = List<Line> where it.size <= 3

fn list_text(listing: Listing) -> Text {
  listing.map(line => "1: {line.kind.words} 9 fe:00:{line.inode} 0 EOF\n").join("")
}

fn ModelFile.lock(self, slot: Size) -> Lock {
  writer(7 * slot, 7 * slot + @slots[slot].length - 1, slot + 1)
}

fn ModelFile.visit(self, sweep: Size) -> Visit {
  var locks = List<Lock>()
  for slot in [2, 0, 3, 1] {
    if @slots[slot].is_held[sweep] { locks.push(@lock(slot)) }
  }

  Visit { inode: @inodes[sweep], locks, is_refused: @is_refused[sweep] }
}

// # is a sweep that saw the lock, . one that didn't, and ? one that was skipped or of another file.
fn ModelFile.timeline(self, slot: Size, inode: Inode) -> Text {
  var marks = ""
  for sweep in 0..3 {
    is_skipped = @is_refused[sweep] or @inodes[sweep] != inode
    marks.push(if is_skipped { '?' } else if @slots[slot].is_held[sweep] { '#' } else { '.' })
  }

  marks
}

// The number of the record that each of the lock's bytes is in, or 0 for the header.
fn ModelFile.labels(self, slot: Size) -> List<Int> {
  var labels = List.filled(@header, 0)
  for number in 1..=28 { labels.grow_by(@record, number) }
  copy labels[7 * slot..7 * slot + @slots[slot].length]
}

fn sweeps_marked(timeline: Str, mark: u8) -> Text {
  runs_where(number => timeline.get(number - 1) == mark).join(",")
}

// As in "sweep 2" or "sweeps 1,3". The list counts from 0.
fn phrase_for(sweeps: [Size]) -> Text {
  numbers = runs_where(number => sweeps.any(sweep => sweep + 1 == number)).join(",")
  if sweeps.size == 1 { "sweep {numbers}" } else { "sweeps {numbers}" }
}

fn status_of(timeline: Str) -> Text {
  if timeline == "###" { return "persistent" }
  if timeline.replace("?", "").contains("#.") { return "passing" }
  if timeline.has('.') { "new" } else { "unclear" }
}

fn ModelFile.row(self, slot: Size, inode: Inode) -> Text {
  (labels, timeline, bytes) = (@labels(slot), @timeline(slot, inode), @lock(slot).bytes)
  var held = runs_where(number => labels.has(number))
  if labels.has(0) { held.insert(0, "header") }
  sweeps = sweeps_marked(timeline, '#')
  "{held.join(", ")}|writing|{slot + 1}|{status_of(timeline)}|{sweeps}|{bytes.first}-{bytes.last}"
}

fn ModelFile.lines(self, listings: [Listing]) -> List<Text> {
  var lines = List<Text>()
  all: List<Size> = [0, 1, 2]
  (skipped, surveyed) = (all.filter(at => @is_refused[at]), all.filter(at => not @is_refused[at]))
  if not skipped.is_empty() {
    lines.push("NOT SURVEYED in {phrase_for(skipped)}: Permission denied")
  }

  replaced = surveyed.filter(sweep => {
    surveyed.last_where(earlier => earlier < sweep) is some(last)
      and @inodes[last] != @inodes[sweep]
  })

  if not replaced.is_empty() {
    lines.push(
      "Replaced before {phrase_for(replaced)}: locks on the file that it replaced can't be seen."
    )
  }

  flocked = surveyed.filter(sweep => listings[sweep].any(line => {
    line.kind is :shared_flock | :exclusive_flock and line.inode == @inodes[sweep]
  }))

  if not flocked.is_empty() {
    lines.push("Whole-file lock listed in {phrase_for(flocked)}: it isn't mapped to records.")
  }

  var seen = List<(Size, Inode)>()
  for slot in 0..4 {
    for sweep in surveyed {
      if @slots[slot].is_held[sweep] { _ = seen.push_unique((slot, @inodes[sweep])) }
    }
  }

  if not seen.is_empty() { lines.push("RECORDS|MODE|PROCESS|STATUS|SWEEPS|BYTES") }
  locks = if flocked.is_empty() { "locks" } else { "record locks" }
  if seen.is_empty() and skipped.is_empty() { lines.push("No {locks} seen.") }
  if seen.is_empty() and skipped.size is 1 | 2 { lines.push("The other sweeps saw no {locks}.") }
  for status in ["persistent", "unclear", "new", "passing"] {
    for (slot, inode) in seen {
      if status_of(@timeline(slot, inode)) == status { lines.push(@row(slot, inode)) }
    }
  }

  steady = runs_where(number => all.all(sweep => {
    seen.any(((slot, inode)) => @timeline(slot, inode)[sweep] == '#' and @labels(slot).has(number))
  }))

  if not steady.is_empty() {
    lines.push("Records that every sweep found locked: {steady.join(", ")}")
  }

  lines
}

fn real_report(a: ModelFile, b: ModelFile, listings: [Listing; 3], options: Str = "") -> Text {
  var stages = List<Stage>()
  for sweep, listing in listings {
    for file in [b, a] {
      stages.push(Stage { visit: file.visit(sweep), list: list_text(listing) })
    }
  }

  report_on(stages, "b,{b.header},{b.record}\na,{a.header},{a.record}\n", options)
}

test "the printed report agrees with a plain model" (
  a: ModelFile,
  b: ModelFile,
  listings: [Listing; 3],
) {
  report = real_report(a, b, listings)
  expect lines_under("a", report) == a.lines(listings)
  expect lines_under("b", report) == b.lines(listings)
}

// The row is of a passing lock, and its sweeps don't include the third.
fn is_left_out(line: Str) -> Bool {
  line.split('|').list() is [_, _, _, "passing", sweeps, _] and not sweeps.has('3')
}

// What --short leaves of the lines under a file's name.
fn shortened(full: [Text]) -> List<Text> {
  kept = full.filter(line => not is_left_out(line))
  if kept.any(line => line.contains("|writing|")) { return kept }
  warnings = ["Whole-file", "NOT SURVEYED", "Replaced"]
  if not kept.any(line => warnings.any(warning => line.starts_with(warning))) { return [] }

  kept.filter(line => not line.starts_with("RECORDS|"))
}

// Few generated files are clear. This one is never skipped, and its locks go before the last sweep.
fn ModelFile.calmed(self) -> ModelFile {
  var calm = ModelFile { ..self, is_refused: [false; 3] }
  for edit slot in calm.slots { slot.is_held[2] = false }
  calm
}

test "the short report agrees with a plain model" (
  a: ModelFile,
  busy: ModelFile,
  listings: [Listing; 3],
) {
  b = each(busy, busy.calmed(), ModelFile { ..busy.calmed(), inodes: [101; 3] })
  report = real_report(a, b, listings, "--short")

  full = [a.lines(listings), b.lines(listings)]
  short = full.map(lines => shortened(lines))
  expect lines_under("a", report) == short[0]
  expect lines_under("b", report) == short[1]

  clear = short.count(lines => lines.is_empty())
  left_out = full.sum(lines => lines.count(line => is_left_out(line)))
  expect report.lines().has("Clear: {clear} of 2 files. Passing locks not shown: {left_out}.")
  for status in ["persistent", "unclear", "new", "passing"] {
    expect report.lines().any(line => line.starts_with("{status}: "))
      == short.any(lines => lines.any(line => line.contains("|{status}|")))
  }
}
