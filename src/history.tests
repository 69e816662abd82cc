import ./fake_kernel { file_id, reader, writer }
import ./samples { found }

fn verdict_on(lock: Lock, outcomes: [Outcome]) -> Verdict? {
  histories(outcomes)
    .first_where(history => history.target == FileLock { file: file_id(1), lock })?.verdict
}

// In `timeline`, # is a sweep that saw the lock, . one that found nothing, and ? a skipped one.
// A sweep of another file is an o if it found nothing, and an x if it found the same range locked.
fn verdict_after(timeline: Str) -> Verdict? {
  outcomes = timeline.bytes.map(mark => match mark {
    '#' => found([writer(0, 9)])
    '.' => found([])
    'o' => found([], inode: 2)
    'x' => found([writer(0, 9)], inode: 2)
    else => Outcome.skipped(:missing)
  })

  verdict_on(writer(0, 9), outcomes)
}

expect verdict_after("###") == :persistent
expect verdict_after("..?") is none

test "passing" {
  expect verdict_after(each("#..", ".#.", "#.#", "##.", "#?.")) == :passing
}

test "new" {
  expect verdict_after(each(".##", "..#", ".#?", "?.#")) == :new
}

test "unclear" { expect verdict_after(each("#?#", "?##", "##?")) == :unclear }

test "a sweep of another file counts as skipped" {
  marks = ["#", ".", "?"]
  (a, b, c) = (each(marks), each(marks), each(marks))
  timeline = each("_{a}{b}{c}", "{a}_{b}{c}", "{a}{b}_{c}", "{a}{b}{c}_")
  expect verdict_after(timeline.replace("_", each("o", "x")))
    == verdict_after(timeline.replace("_", "?"))
}

// The verdict on a lock if the middle sweep of three saw other locks in its place.
fn verdict_around(lock: Lock, others: [Lock]) -> Verdict? {
  verdict_on(lock, [found([lock]), found(others), found([lock])])
}

test "a read lock isn't passing if other readers covered all of it" {
  expect verdict_around(reader(10, 19, 1), [reader(0, 14, 2), reader(15, 30, 3)]) == :unclear
  expect verdict_around(reader(10, 19, 1), [reader(0, 14, 2), reader(16, 30, 3)]) == :passing
  expect verdict_around(reader(10, 19, 1), [writer(0, 30, 2)]) == :passing
}

test "a write lock isn't passing if its holder's wider lock took it in" {
  expect verdict_around(writer(10, 19, 1), [writer(10, 29, 1)]) == :unclear
  expect verdict_around(writer(10, 19, 1), [writer(10, 19, 2)]) == :passing
}

test "a history has the lock's sweeps, and the file's size in the last of them" {
  lock = writer(10, 19)
  outcomes = [found([lock], 10), found([], 15), found([lock], 20), found([], 0)]
  expect histories(outcomes) == [
    History {
      target: FileLock { file: file_id(1), lock },
      sightings: [0, 2],
      file_size: 20,
      verdict: :passing,
    },
  ]
}

test "a record is locked in every sweep even if no one lock is" {
  layout = Layout { header_size: 0, record_size: 10 }
  var outcomes: List<Outcome> = [
    found([writer(30, 49), writer(70, 79)]),
    found([writer(40, 59), writer(70, 79)]),
    found([reader(45, 45)]),
  ]

  expect locked_in_every_sweep(layout, outcomes).runs == [Span { first: 4, last: 4 }]
  outcomes.push(:skipped(:leased))
  expect locked_in_every_sweep(layout, outcomes).runs.is_empty()
}

// This is a day, at one sweep a second. Comparing each sweep's lock with each other sweep would go
// over a test's limit.
const long_survey = 86_400

type Shift = passing | hidden | growing | half_skipped | many_holders | many_files

fn Shift.outcome(self, sweep: Size) -> Outcome {
  match self {
    :passing => found([writer(sweep, sweep)])
    :hidden => found([reader(sweep, sweep, 1), reader(0, long_survey, 2)])
    :growing => found([writer(0, sweep)])
    :half_skipped if sweep < long_survey / 2 => :skipped(:leased)
    :half_skipped => found([writer(sweep, sweep)])
    :many_holders => found([writer(0, 9, sweep + 1)])
    :many_files => found([writer(0, 9)], inode: u64(sweep))
  }
}

test "a long survey is judged quickly, whatever its locks do" {
  (shift, verdict, count) = each(
    (Shift.hidden, Verdict.unclear, long_survey),
    (Shift.passing, Verdict.passing, long_survey - 1),
    (Shift.growing, Verdict.new, long_survey - 1),
    (Shift.half_skipped, Verdict.passing, long_survey / 2 - 1),
    (Shift.many_holders, Verdict.passing, long_survey - 1),
    (Shift.many_files, Verdict.unclear, long_survey),
  )

  outcomes = List.filled_by(long_survey, sweep => shift.outcome(sweep))
  expect histories(outcomes).count(seen => seen.verdict == verdict) == count
}
