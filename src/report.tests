import ./fake_kernel { reader, writer }
import ./samples { found, survey_of }

test "a report lists persistent locks first, and explains the words that it uses" {
  steady = [writer(120, 129, 41), reader(135, 144, none)]
  outcomes = [
    found(steady + [reader(0, 109)]),
    found(steady),
    found(steady + [reader(0, 109), writer(990, Int.max_value())]),
  ]

  expect text(survey_of(outcomes)) == """
    3 sweeps, with pauses of 1s, from 1970-01-01T00:00:00.000Z.
    A lock that was seen again may have been released in between.

    a
      RECORDS    MODE     PROCESS  STATUS      SWEEPS  BYTES       NOTES
      3          writing  41       persistent  1-3     120-129
      4-5        reading  unknown  persistent  1-3     135-144     straddles records, starts mid-record, ends mid-record
      90 onward  writing  7        new         3       990 onward  straddles records, past the end
      header, 1  reading  7        passing     1,3     0-109
      Records that every sweep found locked: 3-5

    persistent: seen in every sweep
    new: appeared during the survey, and no later sweep found it gone
    passing: seen, and then a later sweep found it gone

    """
}

fn lines_for(outcomes: [Outcome]) -> List<Text> {
  text(survey_of(outcomes)).lines()[4..].map(line => copy line.trim())
}

// One process holds record 3 throughout, and another holds the header in the odd sweeps.
fn table_with_busy_header(sweeps: Size) -> List<Text> {
  (steady, busy) = (writer(256, 319, 4117), writer(0, 127, 4230))
  outcomes =
    List.filled_by(sweeps, at => found(if at % 2 == 0 { [steady, busy] } else { [steady] }))
  report = text(survey_of(outcomes, Layout { header_size: 128, record_size: 64 }))
  report.lines()[4..7].map(line => copy line.trim())
}

test "a list of sweeps with over 40 characters doesn't widen its column" {
  expect table_with_busy_header(32) == [
    "RECORDS  MODE     PROCESS  STATUS      SWEEPS  BYTES    NOTES",
    "3        writing  4117     persistent  1-32    256-319",
    "header   writing  4230     passing     1,3,5,7,9,11,13,15,17,19,21,23,25,27,29,31  0-127",
  ]

  expect table_with_busy_header(30) == [
    "RECORDS  MODE     PROCESS  STATUS      SWEEPS                                   BYTES    NOTES",
    "3        writing  4117     persistent  1-30                                     256-319",
    "header   writing  4230     passing     1,3,5,7,9,11,13,15,17,19,21,23,25,27,29  0-127",
  ]
}

test "only a file that every sweep reached is given the all-clear" {
  expect lines_for([found([]), found([])]) == ["No locks seen."]
  expect lines_for([:skipped(:missing), :skipped(:missing)])
    == ["NOT SURVEYED in sweeps 1-2: there's no such file"]
  expect lines_for([:skipped(:missing), found([]), :skipped(:leased)]) == [
    "NOT SURVEYED in sweep 1: there's no such file",
    "NOT SURVEYED in sweep 3: opening it would break another program's lease",
    "The other sweeps saw no locks.",
  ]
}

test "the record at the largest offset has a number" {
  outcome = found([writer(Int.max_value(), Int.max_value())])
  whole = survey_of([outcome, outcome], Layout { header_size: 0, record_size: 1 })
  expect text(whole).contains("  9223372036854775808 onward  writing")
}

test "a lock inside the last possible record isn't shown as going onward" {
  outcome = found([writer(Int.max_value() - 3, Int.max_value() - 1)])
  report = text(survey_of([outcome, outcome], Layout { header_size: 128, record_size: 64 }))
  expect report.contains("  144115188075855870  writing")
  expect report.contains("Records that every sweep found locked: 144115188075855870\n")
}

test "a lock that stops one byte short of the largest offset has a last record" {
  outcome = found([writer(128, Int.max_value() - 1)])
  report = text(survey_of([outcome, outcome], Layout { header_size: 128, record_size: 64 }))
  expect report.contains("  1-144115188075855870  writing")
  expect report.contains("Records that every sweep found locked: 1-144115188075855870\n")
}

test "the steady records go onward only if every sweep found a lock with no end" {
  endless = found([writer(100, 109), writer(120, Int.max_value())])
  bounded = found([writer(100, 109), writer(120, Int.max_value() - 1)])
  expect lines_for([endless, endless]).has("Records that every sweep found locked: 1, 3 onward")
  expect lines_for([endless, bounded])
    .has("Records that every sweep found locked: 1, 3-922337203685477571")
}

test "a file's name can't control the terminal" {
  whole = survey_of([found([]), found([])], name: "a\x1b[2J\nb")
  expect text(whole).lines()[3] == "a\u{fffd}[2J\u{fffd}b"
}

// The lines under the file's name, without their indent.
fn short_section(outcomes: [Outcome]) -> List<Text> {
  report = text(survey_of(outcomes), is_short: true)
  (_, some(rest)) = report.cut_text("\n\na\n") else return []
  rest.cut_text("\n\n").0.lines().map(line => copy line.trim())
}

test "a short report keeps a passing lock only if the last sweep saw it, and fits its columns" {
  (back, gone) = (writer(120, 129, 41), reader(0, 109, 123_456_789))
  outcomes = [found([back, gone]), found([]), found([back, gone]), found([back, writer(140, 149)])]

  expect short_section(outcomes) == [
    "RECORDS  MODE     PROCESS  STATUS   SWEEPS  BYTES    NOTES",
    "5        writing  7        new      4       140-149",
    "3        writing  41       passing  1,3-4   120-129",
  ]
}

test "a short report's key has only the statuses that still have a row" {
  steady = writer(120, 129)
  whole = survey_of([found([steady, writer(140, 149)]), found([steady])])
  expect text(whole, is_short: true).ends_with("\n\npersistent: seen in every sweep\n")
}

test "the same range on a file's replacement doesn't bring a passing lock's row back" {
  lock = writer(120, 129)
  outcomes = [found([lock]), found([]), found([lock], inode: 2)]
  expect short_section(outcomes)[2..] == ["3        writing  7        unclear  3       120-129"]
}

test "a file whose rows were all left out isn't said to have had no locks" {
  outcomes = [found([writer(120, 129)]), found([]), :skipped(:missing)]
  expect short_section(outcomes) == ["NOT SURVEYED in sweep 3: there's no such file"]
}

test "a clear file has no section, and its locks are counted" {
  busy = found([writer(120, 129), writer(140, 149)])
  whole = survey_of([busy, found([]), found([])])
  expect text(whole, is_short: true).lines()[2..]
    == ["", "Clear: 1 of 1 files. Passing locks not shown: 2."]
}

test "a file that was replaced isn't clear, and its locks are still counted" {
  busy = found([writer(120, 129), writer(140, 149)])
  whole = survey_of([busy, found([]), found([], inode: 2)])
  expect text(whole, is_short: true).lines()[3..] == [
    "a",
    "  Replaced before sweep 3: locks on the file that it replaced can't be seen.",
    "",
    "Clear: 0 of 1 files. Passing locks not shown: 2.",
  ]
}

test "a file that even one sweep skipped isn't clear" {
  var outcomes = List.filled(3, found([]))
  skipped = each(0..3)
  outcomes[skipped] = :skipped(:missing)
  expect text(survey_of(outcomes), is_short: true).lines()[3..] == [
    "a",
    "  NOT SURVEYED in sweep {skipped + 1}: there's no such file",
    "  The other sweeps saw no locks.",
    "",
    "Clear: 0 of 1 files. Passing locks not shown: 0.",
  ]
}

test "a file that had only a whole-file lock keeps all of its section" {
  var flocked = found([])
  if edit flocked is :swept(findings) { findings.is_flocked = true }
  expect short_section([flocked, found([])])
    == ["Whole-file lock listed in sweep 1: it isn't mapped to records.", "No record locks seen."]
}
