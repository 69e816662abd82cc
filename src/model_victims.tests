// A plain model of when "Look first" says "It was itself waiting". It's compared with what the
// whole command prints, and mustn't share any code with that.
import clock { FakeClock }
import ./fake_kernel { Visit, writer }
import ./staging { Stage, lines_under, report_on }

// A process's number, or 0 if it's unknown.
type Party = Int where 0 <= it <= 4

// A queue is on one of the two listed files, on another inode, or on another disk.
table Place  | id: Str {
  first      | "fe:00:1"
  second     | "fe:00:2"
  unlisted   | "fe:00:3"
  other_disk | "08:01:2"
}

// Processes 1 to 4 each hold up process 9, on the first file. They may also be in these queues.
data Queued { waiter: Party, place: Place, is_whole_file: Bool }
type Queues = List<Queued> where it.size <= 3

fn list_with_victims(queues: Queues) -> Text {
  var listing = ""
  for id in 1..5 {
    listing.add("{id}: POSIX ADVISORY WRITE {id} fe:00:1 {id} {id}\n")
    listing.add("{id}: -> POSIX ADVISORY WRITE 9 fe:00:1 {id} {id}\n")
  }

  for at, queued in queues {
    kind = if queued.is_whole_file { "FLOCK" } else { "POSIX" }
    listing.add("{at + 5}: {kind} ADVISORY WRITE 8 {queued.place.id} 0 EOF\n")
    listing.add("{at + 5}: -> {kind} ADVISORY WRITE {queued.waiter} {queued.place.id} 0 EOF\n")
  }

  listing
}

// The clock is so fast that each visit needs a new reading of the list.
test "a process is said to be waiting just if the last sweep listed it on a file it didn't survey" (
  readings: [Queues; 4],
  is_second_skipped: Bool,
) with Clock = FakeClock { step: 200 } {
  first = Visit { locks: List.filled_by(4, at => writer(at + 1, at + 1, at + 1)) }
  second = Visit { inode: 2, locks: [] }
  visits = [first, second, first, Visit { ..second, is_refused: is_second_skipped }]
  stages =
    List.filled_by(4, at => Stage { visit: visits[at], list: list_with_victims(readings[at]) })
  report = report_on(stages, "a,0,1\nb,0,1\n", "--who")

  var expected = List<Text>()
  for id in 1..5 {
    early = readings[2].filter(each => each.waiter == id).map(each => each.place)
    late = readings[3].filter(each => each.waiter == id).map(each => each.place)
    if early.has(:first) or (late.has(:second) and not is_second_skipped) { continue }

    var line = "Look first at {id}: 1 waited on it in sweep 2."
    if (early + late).any(
      place => place is not :first and (place is not :second or is_second_skipped)
    ) {
      line.add(" It was itself waiting, on a file that wasn't surveyed.")
    }

    expected.push(line)
  }

  expect lines_under("Waiting", report).filter(line => line.starts_with("Look first")) == expected
}
