// Finds who is waiting for which lock, in the kernel's list. A lock's line is followed by one for
// each request in its queue. That's indented further if it also waits behind another request:
//
//   4: POSIX  ADVISORY  WRITE 4117 fe:00:9977947 256 319
//   4: -> POSIX  ADVISORY  WRITE 4230 fe:00:9977947 256 319
//   4:  -> OFDLCK ADVISORY  READ -1 fe:00:9977947 192 EOF
import ./devices { Device }
import ./kernel { FileId, Lock, Mode, ProcessId }
import ./spans { Position, Span }

// A request in the queue of a lock on this device and inode. `lock` is none if that isn't a record
// lock. `waiter` is none if the kernel doesn't name it. The list covers the whole machine, and only
// a request on a surveyed file becomes a `survey.Wait`.
pub data Request { device: Device, inode: u64, lock: Lock?, waiter: ProcessId? }

// Line `head` is the nearest one above line `at` that isn't a request.
spec fn is_in_queue(lines: [Str], at: Int, head: Int) -> Bool {
  0 <= head < at < lines.size
    and not is_request(lines[head])
    and every between in head + 1..=at { is_request(lines[between]) }
}

// The kernel writes a lock and its queue in one step, so no other lock's lines come between them.
pub fn requests_in(lines: [Str]) -> List<Request> {
  claim every request in result {
    any at in 0..lines.size {
      any head in 0..at {
        is_in_queue(lines, at, head) and request_for(lines[head], lines[at]) == request
      }
    }
  }

  claim every at in 0..lines.size {
    every head in 0..at {
      if is_in_queue(lines, at, head) and request_for(lines[head], lines[at]) is some(request) {
        result.has(request)
      }
    }
  }

  var requests = List<Request>(), head: Size? = none
  for at, line in lines {
    invariant if head is some(index) {
      index < at
        and not is_request(lines[index])
        and every later in index + 1..at { is_request(lines[later]) }
    } else {
      every earlier in 0..at { is_request(lines[earlier]) }
    }

    if not is_request(line) {
      head = at
    } else if head is some(index) and request_for(lines[index], line) is some(request) {
      requests.push(request)
    }
  }

  requests
}

fn is_request(line: Str) -> Bool { line.contains("->") }

// Only the waiter comes from the request's line, since the range there is the one that it wants.
fn request_for(lock_line: Str, request_line: Str) -> Request? {
  [number, kind, _, mode, holder, file, first, last] = lock_line.words().list() else return none
  [queue, "->", _, _, _, waiter, ..] = request_line.words().list() else return none
  [major, minor, inode] = file.split(':').list() else return none
  if queue != number { return none }

  Request {
    device: Device { major: try major.parse_digits(16), minor: try minor.parse_digits(16) },
    inode: try inode.to_u64(),
    lock: if kind is "POSIX" | "OFDLCK" { record_lock(mode, holder, first, last) } else { none },
    waiter: process_id(waiter),
  }
}

fn record_lock(mode: Str, holder: Str, first: Str, last: Str) -> Lock? {
  low = try Position.of(try first.to_int())
  high = if last == "EOF" { spans.everything.last } else { try last.to_int() }
  if high < low { return none }
  Lock {
    bytes: Span { first: low, last: high },
    mode: try mode_of(mode),
    process: process_id(holder),
  }
}

table mode_of(word: Str) -> Mode? {
  "READ"  => :reading
  "WRITE" => :writing
  else    => none
}

// The kernel gives 0 or less for the same processes that a query doesn't name.
fn process_id(word: Str) -> ProcessId? { ProcessId.of(try word.to_int()) }

// On btrfs and overlays, the device that's listed differs from the one that stat gives. Both then
// have the major number 0, so such devices can't be told apart.
pub fn Request.is_on(self, file: FileId) -> Bool {
  device = Device.of(file.device)
  @inode == file.inode
    and @device.major == device.major
    and (device.major == 0 or @device == device)
}
