// Words the sections that --who adds to the report.
import printf
import ./blockers { Blocker }
import ./numbering
import ./processes { Description }
import ./survey { FileSurvey, Survey, Wait }
import ./tables { Column }
import ./waits

const wait_columns: List<Column> = [
  Column { heading: "FILE" },
  Column { heading: "RECORDS" },
  Column { heading: "HOLDER" },
  Column { heading: "WAITER" },
  tables.sweeps_column,
]

const process_columns: List<Column> = [
  Column { heading: "PROCESS" },
  Column { heading: "PROGRAM" },
  Column { heading: "USER" },
  Column { heading: "TERMINAL" },
  tables.sweeps_column,
]

pub fn lines(whole: Survey) -> List<Text> {
  claim result.is_empty() == not whole.plan.who

  if not whole.plan.who { return [] }
  waiting = section("Waiting", waiting_lines(whole))
  if whole.described.by_item.is_empty() { return waiting }
  waiting
    + section("Processes", tables.lines(process_columns, process_rows(whole.described.by_item)))
}

fn section(title: Text, body: [Text]) -> List<Text> {
  opening: List<Text> = ["", title]
  opening + body.map(line => "  {line}")
}

fn waiting_lines(whole: Survey) -> List<Text> {
  claim result.last() == "A program that keeps retrying isn't listed as waiting."

  rows = whole.files.flat_map(file => wait_rows(file))
  listed: List<Text> = if rows.is_empty() {
    ["Nobody was listed as waiting on a file that was surveyed."]
  } else {
    tables.lines(wait_columns, rows)
  }

  listed + look_first_lines(whole) + ["A program that keeps retrying isn't listed as waiting."]
}

fn look_first_lines(whole: Survey) -> List<Text> {
  blockers.find(latest_waits(whole)).map(each => look_first_line(each, whole))
}

fn look_first_line(blocker: Blocker, whole: Survey) -> Text {
  // A process that's known to be held up itself is never named as if it were the cause.
  claim result.ends_with(" It was itself waiting, on a file that wasn't surveyed.")
    == whole.waiting_elsewhere.has(blocker.process)

  line =
    "Look first at {blocker.process}: {blocker.held_up} waited on it in sweep {whole.finished}."
  if not whole.waiting_elsewhere.has(blocker.process) { return line }
  "{line} It was itself waiting, on a file that wasn't surveyed."
}

fn latest_waits(whole: Survey) -> List<Wait> {
  claim every wait: Wait {
    result.has(wait) == any file in whole.files {
      file.outcomes.get(whole.finished - 1) is some(outcome) and waits.was_seen(wait, outcome)
    }
  }

  var latest = List<Wait>()
  for file in whole.files { latest.extend(file.outcomes[whole.finished - 1].waits()) }

  latest
}

// The sort is stable, so ties stay in the order of their first sweeps.
fn wait_rows(file: FileSurvey) -> List<List<Text>> {
  claim every row in result {
    any wait: Wait { describes_wait(row, file, wait) }
  }

  claim every outcome in file.outcomes {
    every wait: Wait {
      if waits.was_seen(wait, outcome) {
        any row in result { describes_wait(row, file, wait) }
      }
    }
  }

  waits.sightings_of(file.outcomes)
    .entry_list()
    .sorted_by(each => (none_last(each.key.target?.lock.bytes.first), none_last(each.key.waiter)))
    .map(each => wait_row(file, each.key, each.value))
}

fn none_last(number: Int?) -> (Bool, Int) { (number is none, number else 0) }

spec fn describes_wait(row: [Text], file: FileSurvey, wait: Wait) -> Bool {
  opaque
  row.size == 5
    and row[0] == printf.replace_control_chars(file.entry.name)
    and (if wait.target is some(target) {
      numbering.names_records(row[1], file.entry.layout, target.lock.bytes)
        and numbering.names_process(row[2], target.lock.process)
    } else {
      row[1] == "not mapped" and row[2] == "unknown"
    })
    and numbering.names_process(row[3], wait.waiter)
    and any sweeps: List<Size> {
      numbering.names_sweeps(row[4], sweeps) and waits.are_sightings(sweeps, wait, file.outcomes)
    }
}

fn wait_row(file: FileSurvey, wait: Wait, sweeps: List<Size>) -> List<Text> {
  claim if waits.are_sightings(sweeps, wait, file.outcomes) { describes_wait(result, file, wait) }

  entry = file.entry
  [
    printf.replace_control_chars(entry.name),
    if wait.target is some(target) {
      numbering.held_records(entry.layout, target.lock.bytes)
    } else {
      "not mapped"
    },
    numbering.process(wait.holder()),
    numbering.process(wait.waiter),
    numbering.sweep_numbers(sweeps),
  ]
}

// Here too, ties stay in the order of their first sweeps.
fn process_rows(described: Map<Description, List<Size>>) -> List<List<Text>> {
  claim result.size == described.size
  claim every process, sweeps in described {
    any row in result { describes_process(row, process, sweeps) }
  }

  claim every row in result {
    any process, sweeps in described { describes_process(row, process, sweeps) }
  }

  described.entry_list()
    .sorted_by(each => each.key.id)
    .map(each => process_row(each.key, each.value))
}

spec fn describes_process(row: [Text], process: Description, sweeps: [Size]) -> Bool {
  opaque
  row.size == 5
    and row[0] == signed_decimal(process.id)
    and numbering.names_sweeps(row[4], sweeps)
    and if process.details is some(details) {
      row[1] == printf.replace_control_chars(details.program)
        and row[2] == printf.replace_control_chars(details.user)
        and row[3] == printf.replace_control_chars(details.terminal)
    } else {
      row[1] == "?" and row[2] == "?" and row[3] == "?"
    }
}

fn process_row(process: Description, sweeps: [Size]) -> List<Text> {
  claim describes_process(result, process, sweeps)

  [
    "{process.id}",
    shown(process.details?.program),
    shown(process.details?.user),
    shown(process.details?.terminal),
    numbering.sweep_numbers(sweeps),
  ]
}

fn shown(detail: Str?) -> Text {
  if detail is some(text) { printf.replace_control_chars(text) } else { "?" }
}
