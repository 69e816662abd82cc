// Ctrl-C and SIGTERM, as requests to stop. They interrupt nothing, and wait until they're asked
// for.
import sockets { Signals }
import tasks

// `queue` is std's handle for the queue that the signals wait in.
pub type Stops { queue: Int }

// Unlike `sockets.receive_signals`, this goes on catching them until the program has ended. So a
// second Ctrl-C can't lose the report, and a late one can't change the exit code.
pub fn Stops.listen() -> Stops {
  Stops { queue: Signals.open_queue([:int, :term]) else panic("main's task can catch these") }
}

// Returns at once if one has come already.
pub fn Stops.comes_within(self, time: Duration) -> Bool {
  // The queue only waits for whole milliseconds, so the rest is slept first.
  rest = time - Duration.from_ms(time.ms())
  if rest > 0s { _ = tasks.sleep(rest) }
  Signals.received(@queue, time.ms()) is :ok(_)
}
