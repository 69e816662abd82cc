import ./fake_kernel { writer }
import ./samples { wait_for }

// Each pair is a holder and a waiter, where 0 is unknown. A holder of -1 has a lock that isn't
// mapped.
fn blockers_in(pairs: [(Int, Int)]) -> List<(Int, Int)> {
  seen = pairs.map(((holder, waiter)) => {
    held = if holder < 0 { none } else { writer(0, 9, ProcessId.of(holder)) }
    wait_for(held, ProcessId.of(waiter))
  })

  find(seen).map(each => (Int(each.process), Int(each.held_up)))
}

test "the largest count comes first, and then the lowest number" {
  expect blockers_in([(10, 1), (9, 2), (20, 3), (3, 4)]) == [(20, 2), (9, 1), (10, 1)]
}

test "a process is counted once, however many ways it waits" {
  expect blockers_in([(1, 2), (1, 2), (1, 3), (2, 4), (3, 4), (4, 2)]) == [(1, 3)]
}

test "unknown waiters count as one, and no chain goes through them" {
  expect blockers_in([(1, 0), (1, 2), (2, 0), (0, 3), (-1, 4)]) == [(1, 2)]
}

test "a process that waits gets no line, even in a circle or for a lock that isn't mapped" {
  expect blockers_in([(1, 2), each((2, 1), (1, 1), (0, 1), (-1, 1))]).is_empty()
}

test "a long chain is followed quickly" {
  expect blockers_in(List.filled_by(100_000, at => (at + 1, at + 2))) == [(1, 100_000)]
}

type Party = Int where -1 <= it <= 6

test "the blockers agree with a plain model" (drawn: List<(Party, Party)>) {
  pairs = drawn.map(((holder, waiter)) => (Int(holder), max(waiter, 0)))
  var expected = List<(Int, Int)>()
  for count in reverse 1..8 {
    for root in 1..7 {
      var reached = Set<Int>()
      for _ in 0..7 {
        for (holder, waiter) in pairs {
          if holder == root or (holder > 0 and reached.has(holder)) { reached.add(waiter) }
        }
      }

      if reached.size == count and pairs.all(pair => pair.1 != root) {
        expected.push((root, count))
      }
    }
  }

  expect blockers_in(pairs) == expected
}
