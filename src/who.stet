// Words the sections that --who adds to the report.
import printf
import ./catalog { Entry }
import ./numbering
import ./processes { Description }
import ./records { Layout }
import ./spans { Span }
import ./tables
import ./survey { FileSurvey, Survey }
import ./waits { Stall }

const wait_headings: List<Text> = ["FILE", "RECORDS", "HOLDER", "WAITER", "SWEEPS"]
const process_headings: List<Text> = ["PROCESS", "PROGRAM", "USER", "TERMINAL", "SWEEPS"]

pub fn lines(whole: Survey) -> List<Text> {
  if not whole.plan.who { return [] }
  waiting = section("Waiting", waiting_lines(whole))
  if whole.described.is_empty() { return waiting }
  waiting + section("Processes", tables.lines(process_headings, process_rows(whole.described)))
}

fn section(title: Text, body: [Text]) -> List<Text> {
  opening: List<Text> = ["", title]
  opening + body.map(line => "  {line}")
}

fn waiting_lines(whole: Survey) -> List<Text> {
  rows = whole.files.flat_map(file => wait_rows(file))
  listed: List<Text> = if rows.is_empty() {
    ["Nobody was listed as waiting on a file that was surveyed."]
  } else {
    tables.lines(wait_headings, rows)
  }

  listed + look_first_lines(whole) + ["A program that keeps retrying isn't listed as waiting."]
}

fn look_first_lines(whole: Survey) -> List<Text> {
  latest = whole.files.flat_map(file => waits.stalls_in(file.outcomes[whole.finished - 1]))
  waits.blockers(latest).map(
    each => "Look first at {each.process}: {each.held_up} waited on it in sweep {whole.finished}."
  )
}

// The sort is stable, so ties stay in the order of their first sweeps.
fn wait_rows(file: FileSurvey) -> List<List<Text>> {
  waits.stalls(file.outcomes)
    .entry_list()
    .sorted_by(each => (none_last(each.key.target?.lock.bytes.first), none_last(each.key.waiter)))
    .map(each => wait_row(file.entry, each.key, each.value))
}

fn none_last(number: Int?) -> (Bool, Int) { (number is none, number else 0) }

fn wait_row(entry: Entry, stall: Stall, sweeps: [Size]) -> List<Text> {
  [
    printf.replace_control_chars(entry.name),
    if stall.target is some(target) {
      held_records(entry.layout, target.lock.bytes)
    } else {
      "not mapped"
    },
    numbering.process(stall.holder()),
    numbering.process(stall.waiter),
    numbering.sweep_numbers(sweeps),
  ]
}

// The file's size only matters to a lock's notes, which aren't shown here.
fn held_records(layout: Layout, bytes: Span) -> Text {
  numbering.held_records(layout.place(bytes, file_size: 0), bytes.is_endless())
}

// Here too, ties stay in the order of their first sweeps.
fn process_rows(described: Map<Description, List<Size>>) -> List<List<Text>> {
  described.entry_list()
    .sorted_by(each => each.key.id)
    .map(each => process_row(each.key, each.value))
}

fn process_row(process: Description, sweeps: [Size]) -> List<Text> {
  [
    "{process.id}",
    shown(process.details?.program),
    shown(process.details?.user),
    shown(process.details?.terminal),
    numbering.sweep_numbers(sweeps),
  ]
}

fn shown(detail: Str?) -> Text { printf.replace_control_chars(detail else "?") }
