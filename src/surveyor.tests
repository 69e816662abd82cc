import clock { FakeClock }
import glue
import sockets { FakeSignals, Signals }
import ./fake_kernel { FakeKernel, Visit, reader, writer }
import ./fake_shop { shop_disk }
import ./kernel { Kernel }
import ./lock_list { LockList }
import ./records { Layout }
import ./samples { found, wait_for }
import ./survey { Obstacle, Wait }

with Kernel = FakeKernel { visits: [] },
  Signals = FakeSignals.new(),
  Fs, Disk, FileInfo, FileControl = shop_disk(["a", "b", "old/a"])

// Returns each file's outcomes from two sweeps.
fn outcomes_of(names: [Str], who: Bool = false) -> List<List<Outcome>> {
  entries = names.map(name => Entry { name, layout: Layout { header_size: 0, record_size: 10 } })
  plan = Plan { sweeps: 2, pause: 1m, who }
  survey = run(Folder("shop"), entries, plan, Stops.listen())
  survey.files.map(file => file.outcomes)
}

test "each sweep visits every file afresh, with one pause between sweeps" {
  Kernel.visits = [
    Visit { locks: [writer(0, 9)] },
    Visit { locks: [] },
    Visit { locks: [], size: 20, inode: 2 },
    Visit { locks: [reader(5, 6)] },
  ]

  start = Clock.now()
  expect outcomes_of(["a", "b"])
    == [[found([writer(0, 9)]), found([], 20, inode: 2)], [found([]), found([reader(5, 6)])]]
  expect Kernel.opened == ["a", "b", "a", "b"]
  expect (Clock.now() - start).seconds() == 60
}

test "a missing file, a folder and a leased file aren't opened, and the rest are still swept" {
  stat = io.stat("shop/a") else panic("it's on the disk")
  Fs.files["/proc/locks"] = concat(["1: LEASE ACTIVE WRITE 7 fe:00:{stat.inode} 0 EOF\n"])
  Kernel.visits = [Visit { locks: [] }, Visit { locks: [] }]

  expect outcomes_of(["gone", "old", "a", "b"]).map(outcomes => outcomes[1])
    == [:skipped(:missing), :skipped(:not_a_file), :skipped(:leased), found([])]
  expect Kernel.opened == ["b", "b"]
}

test "a sweep that fails partway counts as skipped, and the next one tries again" {
  Kernel.visits = [Visit { locks: [] }, Visit { locks: [writer(0, 9)] }]
  Kernel.find_lock.answer_next(writer(0, 9))
  Kernel.find_lock.answer_next(glue.LibraryError { message: "No locks available" })
  expect outcomes_of(["a"])
    == [[:skipped(:system_error("No locks available")), found([writer(0, 9)])]]
}

test "a failed open, a failed stat and a stray answer each skip only their own visit" {
  Kernel.visits = List.filled(4, Visit { locks: [writer(0, 9)] })
  error = glue.LibraryError { message: "Input/output error" }
  var obstacle = Obstacle.system_error(error.message)
  match each("open", "stat", "stray") {
    "open" => Kernel.open.answer_next(error)
    "stat" => Kernel.stat.answer_next(error)
    else => {
      for _ in 0..2 { Kernel.find_lock.answer_next(writer(0, 9)) }
      obstacle = :stray_answer
    }
  }

  swept = found([writer(0, 9)])
  expect outcomes_of(["a", "b"]) == [[:skipped(obstacle), swept], [swept, swept]]
}

const queued = """
  1: POSIX  ADVISORY  READ 7 fe:00:1 0 9
  1: -> POSIX  ADVISORY  WRITE 21 fe:00:1 5 30
  2: POSIX  ADVISORY  READ 8 fe:00:1 0 9
  2: -> POSIX  ADVISORY  WRITE 22 fe:00:1 0 9
  3: POSIX  ADVISORY  READ 7 fe:00:2 0 9
  3: -> POSIX  ADVISORY  WRITE 23 fe:00:2 0 9
  """

fn waits_in(outcome: Outcome) -> List<Wait> {
  :swept(findings) = outcome else panic("no file is skipped")
  findings.waits
}

test "a wait has its lock only if that visit's queries found the very same one" {
  Fs.files["/proc/locks"] = concat([queued])
  other = each(reader(0, 10), reader(1, 9), writer(0, 9), reader(0, 9, none))
  Kernel.visits = [Visit { locks: [reader(0, 9)] }, Visit { locks: [other] }]

  expect outcomes_of(["a"], who: true)[0].map(waits_in)
    == [[wait_for(reader(0, 9), 21), wait_for(none, 22)], [wait_for(none, 21), wait_for(none, 22)]]
}

test "a wait's lock is on the very file that its visit opened" {
  Fs.files["/proc/locks"] = concat([queued])
  Kernel.visits = [Visit { locks: [reader(0, 9)], inode: 2 }, Visit { locks: [reader(0, 9)] }]
  expect outcomes_of(["a"], who: true)[0].map(outcome => waits_in(outcome)[0])
    == [wait_for(reader(0, 9), 23, inode: 2), wait_for(reader(0, 9), 21)]
}

test "waits are only kept if they're asked for" {
  Fs.files["/proc/locks"] = concat([queued])
  Kernel.visits = List.filled(2, Visit { locks: [reader(0, 9)] })
  expect outcomes_of(["a"]) == [List.filled(2, found([reader(0, 9)]))]
}

test "nothing is opened if the leases can't be listed" {
  _ = Fs.files.swap_remove("/proc/locks")
  expect outcomes_of(["a"]) fails io.Error { .. }
  expect Kernel.opened.is_empty()
}

test "a slow sweep notices a lease that's granted partway through"
    with Clock = FakeClock { step: 200 } {
  // Every pass of the sweep's first reading finds the list empty.
  _ = LockList.read(false)
  reads = Disk.read_at_yielding.calls.size
  for _ in 0..reads { Disk.read_at_yielding.answer_next(:ok(0)) }

  stat = io.stat("shop/b") else panic("it's on the disk")
  Fs.files["/proc/locks"] = concat(["1: LEASE ACTIVE WRITE 7 fe:00:{stat.inode} 0 EOF\n"])
  Kernel.visits = List.filled(4, Visit { locks: [] })

  expect outcomes_of(["a", "b"])[1] == [:skipped(:leased), :skipped(:leased)]
}

// The first read is the one from far ahead, which isn't part of a pass.
fn end_first_pass_at(size: Size) {
  for count in [0, size, 0] { Disk.read_at_yielding.answer_next(:ok(count)) }
}

test "a lease that's missing from one reading of a long list is found by the next" {
  stat = io.stat("shop/a") else panic("it's on the disk")
  Fs.files["/proc/locks"] = concat(["1: LEASE ACTIVE WRITE 7 fe:00:{stat.inode} 0 EOF\n"])

  // The first reading is a full chunk with no lease in it.
  end_first_pass_at(1300)

  expect outcomes_of(["a"]) == [[:skipped(:leased), :skipped(:leased)]]
}

test "a lease is found even if the list seems to end before it" {
  stat = io.stat("shop/a") else panic("it's on the disk")
  Fs.files["/proc/locks"] = concat(["1: LEASE ACTIVE WRITE 7 fe:00:{stat.inode} 0 EOF\n"])
  Kernel.visits = [Visit { locks: [] }]

  // The kernel does this if the next lock has a page of waiters, and earlier ones are released.
  end_first_pass_at(549)

  expect outcomes_of(["a"]) == [[:skipped(:leased), :skipped(:leased)]]
}
