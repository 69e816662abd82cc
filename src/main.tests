import system { FakeDisk, FakeEnv, FakeLog, FakeStdout }
import ./fake_kernel { FakeKernel, Visit, writer }
import ./kernel { Kernel }

fn shop_disk() -> FakeDisk {
  var disk = FakeDisk.new()
  for path in ["/proc/locks", "shop/a"] { disk.files[path] = [] }
  disk.files["layouts.csv"] = concat(["file,header,record\na,100,10\n"])
  disk
}

with Env = FakeEnv.new(),
  Fs, Disk, FileInfo, FileControl = shop_disk(),
  Log = FakeLog.new(),
  Stdout, Console = FakeStdout.new(),
  Kernel = FakeKernel { visits: List.filled(5, Visit { locks: [writer(120, 129)] }) }

fn run(arguments: Str) -> u8 {
  Env.arguments = arguments.words().map(word => copy word)
  main()
}

test "by default there are five sweeps, a second apart" {
  start = Clock.now()
  expect run("shop layouts.csv") == 0
  expect (Clock.now() - start).seconds() == 4
  expect Stdout.out.contains("  3        writing  7        persistent  1-5     120-129\n")
}

test "a skipped file gives exit code 1, and the others are still reported" {
  Fs.files["layouts.csv"] = concat(["file,header,record\ngone,0,1\na,100,10\n"])
  expect run("--sweeps 2 --pause 0s shop layouts.csv") == 1
  expect Stdout.out.contains("gone\n  NOT SURVEYED in sweeps 1-2: there's no such file\n")
  expect Stdout.out.contains("persistent  1-2 ")
}

test "a mistake in the command line opens no data file" {
  arguments =
    each("shop", "shop none.csv", "--sweeps 1 shop layouts.csv", "--pause=-1s shop layouts.csv")
  expect run(arguments) == 2
  expect Stdout.out.is_empty() and Kernel.opened.is_empty()
}

test "a mistake in the table is reported with its line" {
  Fs.files["layouts.csv"] = concat(["file,header,record\na,100,0\n"])
  expect run("shop layouts.csv") == 2
  expect Log.lines == ["lockmap: layouts.csv: record: must be at least 1, on line 2"]
}

test "there's no survey without a check for leases" {
  _ = Fs.files.swap_remove("/proc/locks")
  expect run("shop layouts.csv") == 2
  expect Log.lines == ["lockmap: /proc/locks: no such file or folder"]
}

test "a file that the table leaves out is named, and isn't opened" {
  for path in ["shop/b", "shop/c", "shop/old/d"] { Fs.files[path] = [] }
  expect run("--sweeps 2 shop layouts.csv") == 0
  expect Stdout.out.contains("\nNot in the table of layouts, so not surveyed: b, c\n")
  expect Kernel.opened == ["a", "a"]
}

test "a missing folder is refused" {
  expect run("shed layouts.csv") == 2
  expect Log.lines == ["lockmap: shed: no such file or folder"]
}
