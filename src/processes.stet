// Looks processes up in /proc. The limits in package.stet allow only the two files that are read
// here, so nothing can reach a command line, which may hold a password.
import file_details
import io
import system
import ./devices { Device }
import ./kernel { ProcessId }

// `started` isn't shown. It tells apart two processes that had the same number.
pub data Details { started: u64, program: Text, user: Text, terminal: Text }

// `details` is none if the process couldn't be looked up.
pub data Description { id: ProcessId, details: Details? }

pub fn look_up(ids: Set<ProcessId>) -> List<Description> {
  claim result.map(each => each.id) == ids.keys()
  claim every each in result {
    if each.details is some(details) {
      any details_of(id, _) returned found { id == each.id and found == details }
    }
  }

  if ids.is_empty() { return [] }

  // If the names can't be read, users are shown by number.
  logins = logins_in(io.read("/etc/passwd")) catch io.Error(_) { Map() }
  ids.map(id => Description { id, details: details_of(id, logins) catch io.Error(_) { none } })
}

fn details_of(id: ProcessId, logins: Map<u64, Text>) -> Details? {
  claim before read_stat(asked) { asked == id }
  claim if succeeds and result is some(details) {
    read_stat.calls.size == 2
      and every read_stat returned found { found?.started == details.started }
  }

  stat = try read_stat(id)
  user = try real_user_in(io.read("/proc/{id}/status"))

  // If the number has just passed to another process, the user may be that one's.
  if read_stat(id)?.started != stat.started { return none }

  Details {
    started: stat.started,
    program: stat.program,
    user: logins.get(user) else "{user}",
    terminal: terminal_name(stat.terminal),
  }
}

data Stat { program: Text, terminal: Device, started: u64 }

// The file begins "4117 (ordentry) S 4100 4117 4100 34819". The name may have any bytes, even ")".
fn read_stat(id: ProcessId) -> Stat? {
  contents = io.read("/proc/{id}/stat")
  (program, rest) = (try contents.cut('(').1).cut_last(')')
  fields = (try rest).words().list()
  Stat {
    program: system.decode_file_name(program),
    terminal: Device.of(u32.wrap(try (try fields.get(4)).to_int())),
    started: try (try fields.get(19)).to_u64(),
  }
}

// The kernel escapes a newline in the name there, so a name can't pose as this line.
fn real_user_in(status: [u8]) -> u64? {
  for line in status.split('\n') {
    if line.strip_prefix("Uid:") is some(ids) { return (try ids.words().first()).to_u64() }
  }

  none
}

// A line looks like "bench1:x:1001:100::/home/bench1:/bin/sh". A number's first name is the one
// used.
fn logins_in(passwd: [u8]) -> Map<u64, Text> {
  var logins = Map<u64, Text>()
  for line in passwd.split('\n') {
    [name, _, number, ..] = line.trim_start().split(':').list() else continue
    user = number.to_u64() else continue
    if name.is_empty() or name.starts_with("#") or logins.has(user) { continue }
    logins[user] = system.decode_file_name(name)
  }

  logins
}

const pseudo_terminal_major = 136

// Every terminal but a pseudo-terminal has a link in /sys, whose target ends with its name.
fn terminal_name(device: Device) -> Text {
  if device.major == 0 { return "none" }
  if device.major == pseudo_terminal_major { return "pts/{device.minor}" }

  target = file_details.link_target(
    "/sys/dev/char/{device.major}:{device.minor}"
  ) catch io.Error(_) {
    return "?"
  }

  system.decode_file_name(target.cut_last('/').1 else target)
}
