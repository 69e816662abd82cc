// The command's own tests. The plain models that it's compared with are in model_*.tests.
import sockets { FakeSignals, Signals }
import system { FakeEnv, FakeLog, FakeStdout }
import ./fake_kernel { FakeKernel, Visit, writer }
import ./fake_processes { stat_file, status_file }
import ./fake_shop { shop_disk }
import ./kernel { Kernel }
import ./staging { lines_under }

with Env = FakeEnv.new(),
  Fs, Disk, FileInfo, FileControl = shop_disk(["a"]),
  Signals = FakeSignals.new(),
  Log = FakeLog.new(),
  Stdout, Console = FakeStdout.new(),
  Kernel = FakeKernel { visits: List.filled(5, Visit { locks: [writer(120, 129)] }) }

pub fn run(arguments: Str) -> u8 {
  Env.arguments = arguments.words().map(word => copy word)
  main()
}

test "by default there are five sweeps, a second apart" {
  start = Clock.now()
  expect run("shop layouts.csv") == 0
  expect (Clock.now() - start).seconds() == 4
  expect Stdout.out.contains("  3        writing  7        persistent  1-5     120-129\n")
}

test "a skipped file gives exit code 1, and the others are still reported" {
  Fs.files["layouts.csv"] = concat(["file,header,record\ngone,0,1\na,100,10\n"])
  expect run("--sweeps 2 --pause 0s shop layouts.csv") == 1
  expect Stdout.out.contains("gone\n  NOT SURVEYED in sweeps 1-2: there's no such file\n")
  expect Stdout.out.contains("persistent  1-2 ")
}

test "a mistake in the command line opens no data file" {
  arguments =
    each("shop", "shop none.csv", "--sweeps 1 shop layouts.csv", "--pause=-1s shop layouts.csv")
  expect run(arguments) == 2
  expect Stdout.out.is_empty() and Kernel.opened.is_empty()
}

test "a mistake in the table is reported with its line" {
  Fs.files["layouts.csv"] = concat(["file,header,record\na,100,0\n"])
  expect run("shop layouts.csv") == 2
  expect Log.lines == ["lockmap: layouts.csv: record: must be at least 1, on line 2"]
}

test "there's no survey without a check for leases" {
  _ = Fs.files.swap_remove("/proc/locks")
  expect run("shop layouts.csv") == 2
  expect Log.lines == ["lockmap: /proc/locks: no such file or folder"]
}

test "a lease that can't be understood stops the survey before any file is opened" {
  Fs.files["/proc/locks"] = concat(["1: LEASE ACTIVE WRITE 7 12 0 EOF\n"])
  expect run("shop layouts.csv") == 2
  expect Log.lines == ["lockmap: can't understand a lease in /proc/locks"]
  expect Stdout.out.is_empty() and Kernel.opened.is_empty()
}

test "a file that the table leaves out is named, and isn't opened" {
  for path in ["shop/b", "shop/c", "shop/old/d"] { Fs.files[path] = [] }
  expect run("--sweeps 2 shop layouts.csv") == 0
  expect Stdout.out.contains("\nNot in the table of layouts, so not surveyed: b, c\n")
  expect Kernel.opened == ["a", "a"]
}

test "--who adds its lines between the last file and the closing ones, and reads the list no more" {
  Fs.files["shop/b"] = []
  Fs.files["/proc/locks"] = concat([
    "1: POSIX ADVISORY WRITE 7 fe:00:1 120 129\n1: -> POSIX ADVISORY READ 8 fe:00:1 0 EOF\n",
  ])

  Fs.files["/proc/7/stat"] = stat_file(7, concat(["a\n\u{200e}", [0xc3]]), terminal: 0x8803)
  Fs.files["/proc/7/status"] = status_file(1001)
  Fs.files["/etc/passwd"] = concat(["bench1:x:1001:100:::\n"])

  expect run("--sweeps 2 shop layouts.csv") == 0
  (plain, reads) = (printed_lines(), Disk.read_at_yielding.calls.size)
  Stdout.out.clear()

  added: List<Text> = [
    "",
    "Waiting",
    "  FILE  RECORDS  HOLDER  WAITER  SWEEPS",
    "  a     3        7       8       1-2",
    "  Look first at 7: 1 waited on it in sweep 2.",
    "  A program that keeps retrying isn't listed as waiting.",
    "",
    "Processes",
    "  PROCESS  PROGRAM  USER    TERMINAL  SWEEPS",
    "  7        a\u{fffd}\u{fffd}\u{fffd}     bench1  pts/3     1-2",
    "  8        ?        ?       ?         1-2",
  ]

  expect run("--who --sweeps 2 shop layouts.csv") == 0
  expect printed_lines() == plain[..7] + added + plain[7..]
  expect Disk.read_at_yielding.calls.size == 2 * reads
}

test "a process to look at first is said to be waiting itself, on a file that isn't in the table" {
  Fs.files["/proc/locks"] = concat([
    "1: POSIX ADVISORY WRITE 7 fe:00:1 120 129\n1: -> POSIX ADVISORY WRITE 8 fe:00:1 120 129\n",
    "2: POSIX ADVISORY WRITE 6 fe:00:2 0 9\n2: -> POSIX ADVISORY WRITE 7 fe:00:2 0 9\n",
  ])

  expect run("--who --sweeps 2 shop layouts.csv") == 0
  expect lines_under("Waiting", Stdout.out.utf8_lossy())[1..3] == [
    "a|3|7|8|1-2",
    "Look first at 7: 1 waited on it in sweep 2. It was itself waiting, on a file that wasn't surveyed.",
  ]
}

test "with --short, a skipped file keeps its section and its exit code, and isn't clear" {
  Fs.files["layouts.csv"] = concat(["file,header,record\ngone,0,1\na,100,10\n"])
  Fs.files["shop/b"] = []
  Kernel.visits = [Visit { locks: [writer(120, 129)] }, Visit { locks: [] }]
  expect run("--short --sweeps 2 shop layouts.csv") == 1
  expect printed_lines()[2..] == [
    "",
    "gone",
    "  NOT SURVEYED in sweeps 1-2: there's no such file",
    "",
    "Clear: 1 of 2 files. Passing locks not shown: 1.",
    "",
    "Not in the table of layouts, so not surveyed: b",
  ]
}

test "without --who, no process is looked up" {
  expect run("shop layouts.csv") == 0
  expect Fs.read.calls.size == 1  // the table
}

test "a missing folder is refused" {
  expect run("shed layouts.csv") == 2
  expect Log.lines == ["lockmap: shed: no such file or folder"]
}

test "a pause isn't cut short, even by a part of a millisecond" {
  start = Clock.monotonic()
  (text, pause) = each(("900us", 900us), ("1900us", 1900us))
  expect run("--pause {text} shop layouts.csv") == 0
  expect Clock.monotonic() - start >= pause * 4
}

// All of the report but its starting time.
fn printed_lines() -> List<Text> {
  Stdout.out.utf8_lossy().lines().map(line => copy line.cut_text(", from ").0)
}

type Pauses = Int where 0 <= it <= 5

test "a stopped survey is reported as if its finished sweeps had been asked for" (
  is_held: [Bool; 5],
  is_refused: [Bool; 5],
  pauses: Pauses,
  is_term: Bool,
) {
  Kernel.visits = List.filled_by(5, sweep => Visit {
    locks: if is_held[sweep] { [writer(120, 129)] } else { [] },
    is_refused: is_refused[sweep],
  })

  // The signal comes after this many whole pauses, early in the next one.
  finished = min(pauses + 1, 5)
  var code = u8(2), expected = List<Text>()
  if finished >= 2 {
    code = run("--sweeps {finished} --pause 1h shop layouts.csv")
    expected = printed_lines()
    Stdout.out.clear()
    Kernel.opened.clear()
  }

  if finished is 2..=4 {
    code = 1
    expected.insert(1, "Stopped early, after {finished} of 5 sweeps.")
  }

  start = Clock.monotonic()
  Signals.after(pauses * 1h + 1s, if is_term { :term } else { :int })
  expect run("--pause 1h shop layouts.csv") == code
  expect printed_lines() == expected and Kernel.opened.size == finished
  expect Log.lines.size == if finished < 2 { 1 } else { 0 }
  expect Clock.monotonic() - start < pauses * 1h + 2s
}

test "no sweep starts if a signal came before the first" {
  Signals.scheduled.push(each(:int, :term))
  expect run("shop layouts.csv") == 2
  expect Stdout.out.is_empty() and Kernel.opened.is_empty()
  expect Log.lines
    == ["lockmap: stopped when fewer than two sweeps had finished, so there's no report"]
}
