// Words a survey for a supervisor.
import printf
import unicode
import ./history { History, Verdict }
import ./records { Layout, Placement }
import ./span_sets { SpanSet }
import ./spans { Span }
import ./survey { FileSurvey, Obstacle, Survey }

const caution = "A lock that was seen again may have been released in between."
const headings: List<Text> = ["RECORDS", "MODE", "PROCESS", "STATUS", "SWEEPS", "BYTES", "NOTES"]

pub fn text(whole: Survey) -> Text {
  var lines: List<Text> = [
    "{whole.plan.sweeps} sweeps, with pauses of {whole.plan.pause}, from {whole.started}.",
    caution,
  ]

  var verdicts = Set<Verdict>()
  for file in whole.files {
    histories = history.histories(file.outcomes)
    for each in histories { verdicts.add(each.verdict) }
    lines.append(["", printf.replace_control_chars(file.entry.name)])
    for line in file_lines(file, histories) { lines.push("  {line}") }
  }

  if not whole.unlisted.is_empty() {
    names = printf.replace_control_chars(whole.unlisted.join(", "))
    lines.append(["", "Not in the table of layouts, so not surveyed: {names}"])
  }

  if not verdicts.is_empty() { lines.push("") }
  for verdict in Verdict.all {
    if verdicts.has(verdict) { lines.push("{verdict.name}: {verdict.meaning}") }
  }

  lines.join("\n") + "\n"
}

fn file_lines(file: FileSurvey, histories: [History]) -> List<Text> {
  var lines = obstacle_lines(file)
  if not histories.is_empty() {
    lines.append(lock_table(file.entry.layout, histories))
  } else if file.is_complete() {
    lines.push("No locks seen.")
  } else if file.outcomes.any(outcome => outcome is :swept(_)) {
    lines.push("The other sweeps saw no locks.")
  }

  steady = steady_records(file)
  if not steady.is_empty() {
    lines.push("Records that every sweep found locked: {steady.join(", ")}")
  }

  lines
}

fn steady_records(file: FileSurvey) -> List<Text> {
  runs = history.locked_in_every_sweep(file.entry.layout, file.outcomes).runs
  is_endless = file.outcomes.all(outcome => {
    outcome is :swept(findings) and findings.locks.any(lock => lock.bytes.is_endless())
  })

  last_record = file.entry.layout.records_of(spans.everything)?.last
  runs.map(run => record_numbers(run, is_endless and run.last == last_record))
}

fn obstacle_lines(file: FileSurvey) -> List<Text> {
  var skipped = Map<Obstacle, List<Size>>()
  for index, outcome in file.outcomes {
    if outcome is :skipped(obstacle) { skipped.get_or_insert(obstacle, []).push(index) }
  }

  skipped.map((obstacle, sweeps) => {
    noun = if sweeps.size == 1 { "sweep" } else { "sweeps" }
    "NOT SURVEYED in {noun} {sweep_numbers(sweeps)}: {explain(obstacle)}"
  })
}

fn explain(obstacle: Obstacle) -> Text {
  match obstacle {
    :missing => "there's no such file"
    :not_a_file => "it isn't a regular file"
    :leased => "opening it would break another program's lease"
    :stray_answer => "the file system reported a lock outside the range that was asked about"
    :system_error(message) => printf.replace_control_chars(message)
  }
}

// The locks that are likeliest to be stalling someone come first.
fn lock_table(layout: Layout, histories: [History]) -> List<Text> {
  ordered =
    histories.sorted_by(each => (Int(each.verdict), each.lock.bytes.first, each.lock.bytes.last))
  var rows: List<List<Text>> = [headings]
  for each in ordered { rows.push(lock_row(layout, each)) }
  unicode.format_table(rows, []).lines().map(line => copy line.trim_end())
}

fn lock_row(layout: Layout, seen: History) -> List<Text> {
  lock = seen.lock
  placement = layout.place(lock.bytes, seen.file_size)

  var held = List<Text>()
  if placement.touches_header { held.push("header") }
  if placement.records is some(indexes) {
    held.push(record_numbers(indexes, lock.bytes.is_endless()))
  }

  [
    held.join(", "),
    lock.mode.name,
    if lock.process is some(id) { "{id}" } else { "unknown" },
    seen.verdict.name,
    sweep_numbers(seen.sightings),
    byte_offsets(lock.bytes),
    notes(placement),
  ]
}

fn notes(placement: Placement) -> Text {
  var found = List<Text>()
  if placement.straddles { found.push("straddles records") }
  if placement.starts_mid_record { found.push("starts mid-record") }
  if placement.ends_mid_record { found.push("ends mid-record") }
  if placement.passes_end { found.push("past the end") }
  found.join(", ")
}

fn byte_offsets(bytes: Span) -> Text {
  if bytes.is_endless() { "{bytes.first} onward" } else { "{bytes.first}-{bytes.last}" }
}

fn record_numbers(indexes: Span, is_endless: Bool) -> Text {
  if is_endless { "{number(indexes.first)} onward" } else { numbers(indexes) }
}

fn sweep_numbers(indexes: [Size]) -> Text {
  SpanSet.of(indexes.map(index => Span { first: index, last: index })).runs
    .map(run => numbers(run))
    .join(",")
}

fn numbers(indexes: Span) -> Text {
  if indexes.first == indexes.last { return "{number(indexes.first)}" }
  "{number(indexes.first)}-{number(indexes.last)}"
}

// People count from 1. The number of the largest index doesn't fit in an Int.
fn number(index: spans.Position) -> u64 { u64(index) + 1 }
