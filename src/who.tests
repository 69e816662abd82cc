import ./fake_kernel { reader, writer }
import ./samples { found, survey_of, wait_for }
import ./sightings
import ./survey { Outcome }

const retrying = "A program that keeps retrying isn't listed as waiting."

fn rows_for(outcomes: [Outcome]) -> List<Text> {
  wait_rows(survey_of(outcomes).files[0]).map(row => row.join("|"))
}

test "rows are ordered by offset and then by waiter, with what isn't known last" {
  (low, high) = (writer(90, 119, 50), reader(190, Int.max_value(), none))
  outcome = found(waits: [
    wait_for(none, none),
    wait_for(none, 3),
    wait_for(high, 4),
    wait_for(low, none),
    wait_for(low, 10),
    wait_for(low, 9),
  ])

  expect rows_for([outcome, :skipped(:leased), outcome]) == [
    "a|header, 1-2|50|9|1,3",
    "a|header, 1-2|50|10|1,3",
    "a|header, 1-2|50|unknown|1,3",
    "a|10 onward|unknown|4|1,3",
    "a|not mapped|unknown|3|1,3",
    "a|not mapped|unknown|unknown|1,3",
  ]
}

test "a lock on another actual file gets its own row, but waits that aren't mapped share one" {
  inodes: [u64; 3] = [2, 1, 2]
  outcomes = inodes.map(inode => found(inode: inode, waits: [
    wait_for(writer(100, 109, 7), 8, inode),
    wait_for(none, 9, inode),
  ]))
  expect rows_for(outcomes) == ["a|1|7|8|1,3", "a|1|7|8|2", "a|not mapped|unknown|9|1-3"]
}

test "with no waits, a sentence replaces the table" {
  expect waiting_lines(survey_of([found([]), :skipped(:missing)]))
    == ["Nobody was listed as waiting on a file that was surveyed.", retrying]
}

test "a file's name can't break the table" {
  outcome = found(waits: [wait_for(none, 9)])
  expect waiting_lines(survey_of([outcome, outcome], name: "a\nb")) == [
    "FILE  RECORDS     HOLDER   WAITER  SWEEPS",
    "a\u{fffd}b   not mapped  unknown  9       1-2",
    retrying,
  ]
}

test "a long list of sweeps is printed whole in both tables, and pads no other row" {
  (steady, busy) = (wait_for(none, 8), wait_for(none, 9))
  outcomes =
    List.filled_by(32, at => found(waits: if at % 2 == 0 { [steady, busy] } else { [steady] }))
  var whole = survey_of(outcomes, who: true)
  whole.described = sightings.of(
    outcomes,
    outcome => outcome.waits()
      .filter_map(wait => wait.waiter)
      .map(id => Description { id, details: none }),
  )

  odd = "1,3,5,7,9,11,13,15,17,19,21,23,25,27,29,31"
  expect lines(whole).filter(line => line.contains("  1")) == [
    "  a     not mapped  unknown  8       1-32",
    "  a     not mapped  unknown  9       {odd}",
    "  8        ?        ?     ?         1-32",
    "  9        ?        ?     ?         {odd}",
  ]
}

test "only the last sweep says where to look first" {
  (old_wait, new_wait) = (wait_for(writer(0, 9, 5), 6), wait_for(writer(0, 9, 6), 7))
  expect look_first_lines(survey_of([
    found(waits: [old_wait]),
    found(waits: [old_wait]),
    found(waits: [new_wait]),
  ])) == ["Look first at 6: 1 waited on it in sweep 3."]
  expect look_first_lines(survey_of([
    found(waits: [old_wait]),
    each(found([]), :skipped(:missing)),
  ])).is_empty()
}

test "two threads that wait for locks that aren't mapped count as one waiter" {
  outcome = found(waits: List.filled(2, wait_for(none, 9)))
  expect rows_for([outcome, outcome]) == ["a|not mapped|unknown|9|1-2"]
}
