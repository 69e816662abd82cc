import ./fake_kernel { FakeKernel, Visit }
import ./fake_shop { shop_disk }
import ./kernel { Kernel }
import ./records { Layout }

with Kernel = FakeKernel { visits: [] }, Fs, Disk, FileInfo, FileControl = shop_disk(["a"])

// Time passes only while the list of leases is read, and while a file is visited.
type WorkClock { per_read: Duration, per_visit: Duration }

fn WorkClock.time_reading(self) -> Duration { @per_read * Disk.read_at_yielding.calls.size }
fn WorkClock.time_visiting(self) -> Duration { @per_visit * Kernel.opened.size }

WorkClock is Clock {
  forward now, monotonic_micros

  fn monotonic(self) -> MonotonicTime {
    MonotonicTime.distant_past() + @time_reading() + @time_visiting()
  }
}

fn sweep_idle_files(count: Size, clock: WorkClock) {
  Kernel.visits = List.filled(count, Visit { locks: [] })
  entry = Entry { name: "a", layout: Layout { header_size: 0, record_size: 10 } }
  with Clock = clock {
    _ = sweep_folder(Folder("shop"), List.filled(count, entry), false)
  }
}

test "a second of queries doesn't cost many readings of a list that takes seconds" {
  clock = WorkClock { per_read: 100ms, per_visit: 50ms }
  sweep_idle_files(20, clock)
  expect clock.time_reading() < 3s
}

type Small = Int where 1 <= it <= 40

test "the leases are read again as often as they can be, without outweighing the visits" (
  files: Small,
  read_ms: Small,
  visit_ms: Small,
) {
  clock = WorkClock { per_read: read_ms * 1ms, per_visit: visit_ms * 1ms }
  sweep_idle_files(files, clock)

  readings = Disk.open.calls.size
  one_reading = clock.time_reading() / readings
  expect clock.time_reading() - one_reading <= clock.time_visiting()
  expect clock.time_visiting() / readings <= max(100ms, one_reading) + clock.per_visit
}
