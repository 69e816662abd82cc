import system { FakeDisk }
import unix { FileControl, FileInfo }
import ./fake_processes { stat_file, status_file }

const passwd = """
  root:x:0:0:root:/root:/bin/sh
  #retired:x:1001:100::/home/retired:/bin/sh
  +::::::
  bench1:x:1001:100::/home/bench1:/bin/sh
  alias:x:1001:100::/home/bench1:/bin/sh
  """

fn machine() -> FakeDisk {
  var disk = FakeDisk.new()
  disk.files["/etc/passwd"] = concat([passwd])
  disk.files["/proc/7/stat"] = stat_file(7, "ordentry", terminal: 0x8803)
  disk.files["/proc/7/status"] = status_file(1001)
  disk
}

with Fs, Disk, FileInfo, FileControl = machine()

fn found() -> Details? { look_up(Set.of([7]))[0].details }

test "a process has its short name, its real user's first login name and its terminal" {
  expect found() == Details { started: 500, program: "ordentry", user: "bench1", terminal: "pts/3" }
}

test "no name can be taken for the fields that follow it" (drawn: List<u8>) {
  name = each(drawn, concat(["a) b (c"]), concat([") S 1 2 3 4\n"]), concat([]))
  Fs.files["/proc/7/stat"] = stat_file(7, name)
  program = system.decode_file_name(name)
  expect found() == Details { started: 500, program, user: "bench1", terminal: "none" }
}

test "a user with no name is shown by number" {
  Fs.files["/proc/7/status"] = status_file(4_000_000_000)
  expect found()?.user == "4000000000"
}

test "so is every user, if the names can't be read" {
  _ = Fs.files.swap_remove("/etc/passwd")
  expect found()?.user == "1001"
}

test "terminals are named as ps names them" {
  io.make_folders("/sys/dev/char")
  file_details.make_symlink("../../devices/pnp0/00:00/tty/ttyS1", "/sys/dev/char/4:65")
  (terminal, name) =
    each((0x10_882c, "pts/300"), (-0x7fff_7800, "pts/524288"), (0x441, "ttyS1"), (0x442, "?"))
  Fs.files["/proc/7/stat"] = stat_file(7, "a", terminal)
  expect found()?.terminal == name
}

test "a process that can't be looked up has no details, and the next one still has" {
  Fs.files["/proc/6/stat"] = stat_file(6, "a")
  Fs.files["/proc/6/status"] = status_file(0)
  path = each("/proc/6/stat", "/proc/6/status")
  match each("missing", "denied", "cut short") {
    "missing" => _ = Fs.files.swap_remove(path)
    "denied" => Fs.denied.push(path)
    else => Fs.files[path] = concat(["6 (a) S 1"])
  }

  expect look_up(Set.of([6, 7])).map(each => each.details is none) == [true, false]
}
