// Words a survey for a supervisor.
import printf
import ./history { History, Verdict }
import ./numbering
import ./records { Layout, Placement }
import ./span_sets { SpanSet }
import ./spans { Span }
import ./survey { FileLock, FileSurvey, Obstacle, Outcome, Survey }
import ./tables { Column }
import ./who

const caution = "A lock that was seen again may have been released in between."

const lock_columns: List<Column> = [
  Column { heading: "RECORDS" },
  Column { heading: "MODE" },
  Column { heading: "PROCESS" },
  Column { heading: "STATUS" },
  tables.sweeps_column,
  Column { heading: "BYTES" },
  Column { heading: "NOTES" },
]

pub fn text(whole: Survey, is_short: Bool = false) -> Text {
  // The files' sections are in order, and the only other lines are those named here.
  claim any parts: List<Section> {
    lines = opening(whole)
      + parts.flat_map(part => part.lines())
      + summary(parts, is_short)
      + who.lines(whole)
      + closing(whole.unlisted, parts)
    result == lines.join("\n") + "\n"
      and parts.size == whole.files.size
      and every place, file in whole.files { parts[place] == section(file, is_short) }
  }

  sections = whole.files.map(file => section(file, is_short))
  lines = opening(whole)
    + sections.flat_map(each => each.lines())
    + summary(sections, is_short)
    + who.lines(whole)
    + closing(whole.unlisted, sections)
  lines.join("\n") + "\n"
}

fn opening(whole: Survey) -> List<Text> {
  claim result.has("A lock that was seen again may have been released in between.")
  claim result.size == if whole.finished < whole.plan.sweeps { 3 } else { 2 }
  claim if whole.finished < whole.plan.sweeps {
    result[1] == "Stopped early, after {whole.finished} of {whole.plan.sweeps} sweeps."
  }

  var lines: List<Text> = [
    "{whole.finished} sweeps, with pauses of {whole.plan.pause}, from {whole.started}.",
  ]
  if whole.was_stopped_early() {
    lines.push("Stopped early, after {whole.finished} of {whole.plan.sweeps} sweeps.")
  }

  lines + [caution]
}

fn summary(sections: [Section], is_short: Bool) -> List<Text> {
  claim result.size == if is_short { 2 } else { 0 }
  claim if is_short {
    result[0] == ""
      and result[1]
        == "Clear: ".bytes
          + signed_decimal(sections.count(part => part.body is :clear))
          + " of "
          + signed_decimal(sections.size)
          + " files. Passing locks not shown: "
          + signed_decimal(sections.sum(part => part.left_out))
          + "."
  }

  if not is_short { return [] }
  clear = sections.count(each => each.body is :clear)
  left_out = sections.sum(each => each.left_out)
  ["", "Clear: {clear} of {sections.size} files. Passing locks not shown: {left_out}."]
}

fn closing(unlisted: [Text], sections: [Section]) -> List<Text> {
  var lines = List<Text>()
  if not unlisted.is_empty() {
    names = printf.replace_control_chars(unlisted.join(", "))
    lines.append(["", "Not in the table of layouts, so not surveyed: {names}"])
  }

  used = Verdict.all.filter(verdict => sections.any(each => each.uses(verdict)))
  if not used.is_empty() { lines.push("") }
  for verdict in used { lines.push("{verdict.name}: {verdict.meaning}") }
  lines
}

// One file's part of the report. `left_out` counts its locks that have no row.
data Section { body: Body, left_out: Size }

// A clear file is only counted. Any other has its lines, and the verdicts in them, which the
// closing lines explain.
type Body = clear | shown(lines: List<Text>, verdicts: List<Verdict>)

fn Section.lines(self) -> [Text] {
  if @body is :shown(lines, _) { lines } else { [] }
}

fn Section.uses(self, verdict: Verdict) -> Bool {
  @body is :shown(_, verdicts) and verdicts.has(verdict)
}

fn section(file: FileSurvey, is_short: Bool) -> Section {
  claim result.left_out == select_locks(file, is_short).left_out
  claim result.lines().is_empty() == (result.body is :clear)
  claim (result.body is :clear)
    == (is_short
      and select_locks(file, is_short).shown.is_empty()
      and history.replacements(file.outcomes).is_empty()
      and not (was_flocked(file) or file.was_skipped()))

  claim if result.body is not :clear {
    result.lines()
      == ["", printf.replace_control_chars(file.entry.name)]
        + file_lines(file, select_locks(file, is_short)).map(line => "  " + line)
  }

  // A file is never called clear if a sweep skipped it, or if the last one found it locked.
  claim if result.body is :clear {
    (every outcome in file.outcomes { outcome is :swept(findings) and not findings.is_flocked })
      and every target: FileLock { not was_seen_last(target, file) }
  }

  // Nor can a lock be out of sight on another file that had its name in some sweep.
  claim if result.body is :clear { history.are_of_one_file(file.outcomes) }

  selection = select_locks(file, is_short)
  left_out = selection.left_out
  if is_short and is_clear(file, selection) { return Section { body: :clear, left_out } }

  var lines: List<Text> = ["", printf.replace_control_chars(file.entry.name)]
  lines.append(file_lines(file, selection).map(line => "  {line}"))
  Section { body: :shown(lines, selection.shown.map(each => each.verdict)), left_out }
}

// Each warning is of locks that the sweeps couldn't see, so a file that has one is never clear.
fn is_clear(file: FileSurvey, selection: Selection) -> Bool {
  selection.shown.is_empty() and warnings(file).is_empty()
}

// The locks of one file that get a row, and how many others the sweeps saw.
data Selection { shown: List<History>, left_out: Size }

spec fn was_seen_last(target: FileLock, file: FileSurvey) -> Bool {
  file.outcomes.size > 0 and file.outcomes[file.outcomes.size - 1].saw(target)
}

fn select_locks(file: FileSurvey, is_short: Bool) -> Selection {
  claim if not is_short { result.shown == history.histories(file.outcomes) }
  claim if is_short {
    result.shown == history.histories(file.outcomes)
      .filter(each => each.verdict is not :passing or was_seen_last(each.target, file))
  }

  // No lock goes uncounted, and none that the last sweep saw goes without a row.
  claim result.shown.size + result.left_out == history.histories(file.outcomes).size
  claim every target: FileLock {
    if was_seen_last(target, file) {
      any each in result.shown { each.target == target }
    }
  }

  var shown = history.histories(file.outcomes)
  seen = shown.size
  if is_short { shown.retain(each => keeps_row(each, file.outcomes)) }
  left_out = seen - shown.size
  Selection { shown, left_out }
}

// A passing lock may have come back, and then it could be stalling someone now.
fn keeps_row(seen: History, outcomes: [Outcome]) -> Bool {
  seen.verdict is not :passing or (outcomes.last() is some(latest) and latest.saw(seen.target))
}

fn file_lines(file: FileSurvey, selection: Selection) -> List<Text> {
  // A skipped file is called so before anything else, and only an idle one gets the all-clear.
  claim if file.was_skipped() {
    result.first() is some(line) and line.starts_with("NOT SURVEYED")
  }

  claim if was_flocked(file) {
    any line in result { line.starts_with("Whole-file lock listed") }
  }

  claim if not history.replacements(file.outcomes).is_empty() {
    any line in result { line.starts_with("Replaced before") }
  }

  claim if selection.shown.is_empty() {
    result.has("No locks seen.")
      == not (file.was_skipped() or was_flocked(file) or selection.left_out > 0)
  }

  claim if selection.shown.is_empty() and selection.left_out > 0 {
    result == warnings(file) + steady_lines(file)
  }

  claim if not selection.shown.is_empty() {
    result == warnings(file) + lock_table(file.entry.layout, selection.shown) + steady_lines(file)
  }

  var lines = warnings(file)
  locks = if flocked_sweeps(file).is_empty() { "locks" } else { "record locks" }
  saw_none = selection.shown.is_empty() and selection.left_out == 0
  if not selection.shown.is_empty() {
    lines.append(lock_table(file.entry.layout, selection.shown))
  } else if saw_none and file.is_complete() {
    lines.push("No {locks} seen.")
  } else if saw_none and file.outcomes.any(outcome => outcome is :swept(_)) {
    lines.push("The other sweeps saw no {locks}.")
  }

  lines + steady_lines(file)
}

fn steady_lines(file: FileSurvey) -> List<Text> {
  claim result.size == min(steady_records(file).size, 1)
  claim every line in result {
    line == "Records that every sweep found locked: " + steady_records(file).join(", ")
  }

  steady = steady_records(file)
  if steady.is_empty() { return [] }
  ["Records that every sweep found locked: {steady.join(", ")}"]
}

// Every sweep found a lock with no end, and this run is the one that has the largest offset.
spec fn goes_onward(run: Span, file: FileSurvey) -> Bool {
  file.entry.layout.records_of(spans.everything)?.last == run.last
    and every outcome in file.outcomes {
      outcome is :swept(findings)
        and any lock in findings.locks { lock.bytes.last == Int.max_value() }
    }
}

fn steady_records(file: FileSurvey) -> List<Text> {
  claim any listed: SpanSet {
    result.size == listed.runs.size
      and (every at, run in listed.runs {
        result[at] == numbering.spelled(run, goes_onward(run, file))
      })
      and every record: Int {
        listed.has(record) == every outcome in file.outcomes {
          history.found_locked(outcome, file.entry.layout, record)
        }
      }
  }

  runs = history.locked_in_every_sweep(file.entry.layout, file.outcomes).runs
  is_endless = file.outcomes.all(outcome => {
    outcome is :swept(findings) and findings.locks.any(lock => lock.bytes.is_endless())
  })

  last_record = file.entry.layout.records_of(spans.everything)?.last
  runs.map(run => numbering.range(run, is_endless and run.last == last_record))
}

// What the file's table can't show.
fn warnings(file: FileSurvey) -> List<Text> {
  obstacle_lines(file) + replaced_lines(file) + flocked_lines(file)
}

fn obstacle_lines(file: FileSurvey) -> List<Text> {
  claim result.is_empty() == not file.was_skipped()
  claim every line in result { line.starts_with("NOT SURVEYED") }

  var skipped = Map<Obstacle, List<Size>>()
  for index, outcome in file.outcomes {
    invariant skipped.is_empty() == every earlier in file.outcomes[..index] { earlier is :swept(_) }

    if outcome is :skipped(obstacle) { skipped.get_or_insert(obstacle, []).push(index) }
  }

  skipped.map((obstacle, sweeps) => "NOT SURVEYED in {sweeps_phrase(sweeps)}: {explain(obstacle)}")
}

fn replaced_lines(file: FileSurvey) -> List<Text> {
  claim result.is_empty() == history.replacements(file.outcomes).is_empty()
  claim every line in result { line.starts_with("Replaced before") }

  sweeps = history.replacements(file.outcomes)
  if sweeps.is_empty() { return [] }
  ["Replaced before {sweeps_phrase(sweeps)}: locks on the file that it replaced can't be seen."]
}

spec fn was_flocked(file: FileSurvey) -> Bool {
  any outcome in file.outcomes { outcome is :swept(findings) and findings.is_flocked }
}

fn flocked_sweeps(file: FileSurvey) -> List<Size> {
  claim every index: Size {
    result.has(index)
      == (file.outcomes.get(index) is some(:swept(findings)) and findings.is_flocked)
  }

  var indexes = List<Size>()
  for index, outcome in file.outcomes {
    if outcome is :swept(findings) and findings.is_flocked { indexes.push(index) }
  }

  indexes
}

fn flocked_lines(file: FileSurvey) -> List<Text> {
  claim result.is_empty() == not was_flocked(file)
  claim every line in result { line.starts_with("Whole-file lock listed") }

  sweeps = flocked_sweeps(file)
  if sweeps.is_empty() { return [] }
  ["Whole-file lock listed in {sweeps_phrase(sweeps)}: it isn't mapped to records."]
}

fn sweeps_phrase(indexes: [Size]) -> Text {
  noun = if indexes.size == 1 { "sweep" } else { "sweeps" }
  "{noun} {numbering.sweep_numbers(indexes)}"
}

fn explain(obstacle: Obstacle) -> Text {
  match obstacle {
    :missing => "there's no such file"
    :not_a_file => "it isn't a regular file"
    :leased => "opening it would break another program's lease"
    :folder_replaced => "the folder was replaced"
    :link_leads_out => "it's a link that leads out of the folder"
    :stray_answer => "the file system reported a lock outside the range that was asked about"
    :system_error(message) => printf.replace_control_chars(message)
  }
}

fn lock_table(layout: Layout, histories: [History]) -> List<Text> {
  claim result == tables.lines(lock_columns, lock_rows(layout, histories))

  tables.lines(lock_columns, lock_rows(layout, histories))
}

// The locks that are likeliest to be stalling someone come first.
fn lock_rows(layout: Layout, histories: [History]) -> List<List<Text>> {
  claim result.size == histories.size

  // A lock's cells don't depend on which other locks have rows.
  claim every seen in histories { result.has(lock_row(layout, seen)) }
  claim every seen in histories {
    any row in result { describes(row, layout, seen) }
  }

  claim every row in result {
    any seen in histories { describes(row, layout, seen) }
  }

  histories
    .sorted_by(
      each => (Int(each.verdict), each.target.lock.bytes.first, each.target.lock.bytes.last)
    )
    .map(each => lock_row(layout, each))
}

spec fn describes(row: [Text], layout: Layout, seen: History) -> Bool {
  opaque
  lock = seen.target.lock
  row.size == 7
    and numbering.names_records(row[0], layout, lock.bytes)
    and row[1] == (if lock.mode is :reading { "reading" } else { "writing" })
    and (if lock.process is some(id) { row[2] == signed_decimal(id) } else { row[2] == "unknown" })
    and row[3] == seen.verdict.name
    and numbering.names_sweeps(row[4], seen.sightings)
    and numbering.names_bytes(row[5], lock.bytes)
    and row[6].starts_with("straddles records") == layout.straddles(lock.bytes)
    and row[6].ends_with("past the end") == (lock.bytes.last >= seen.file_size)
}

fn lock_row(layout: Layout, seen: History) -> List<Text> {
  claim describes(result, layout, seen)

  lock = seen.target.lock
  [
    numbering.held_records(layout, lock.bytes),
    lock.mode.name,
    numbering.process(lock.process),
    seen.verdict.name,
    numbering.sweep_numbers(seen.sightings),
    numbering.byte_offsets(lock.bytes),
    notes(layout.place(lock.bytes, seen.file_size)),
  ]
}

fn notes(placement: Placement) -> Text {
  claim result.starts_with("straddles records") == placement.straddles
  claim result.ends_with("past the end") == placement.passes_end

  var found = List<Text>()
  if placement.straddles { found.push("straddles records") }
  if placement.starts_mid_record { found.push("starts mid-record") }
  if placement.ends_mid_record { found.push("ends mid-record") }
  if placement.passes_end { found.push("past the end") }
  found.join(", ")
}
