import printf

// The lengths are on both sides of 40. Only a list of sweeps may stick out, so other cells are long
// too.
type Length = Int where 36 <= it <= 44
type Cell = empty | name(Text) | list(Length)
type Place = Int where 0 <= it <= 2

fn Cell.text(self) -> Text {
  match self {
    :empty => ""
    :name(name) => printf.replace_control_chars(name.first_bytes(20).replace("#", ""))
    :list(length) => "1".pad_end(length, ',')
  }
}

test "every other cell lies just where it would without the long lists of sweeps" (
  drawn: List<[Cell; 3]>,
  sweeps: Place,
) {
  // It's the column that has the limit, whatever the headings say.
  var columns = ["A", "SWEEPS", "C"].map(heading => Column { heading })
  columns[sweeps] = Column { ..sweeps_column, heading: each("SWEEPS", "SEEN") }
  rows = drawn.map(row => row.map(cell => cell.text()))

  // The library lines up the table with a # for each long list, and then the lists are put in.
  var marked = [columns.map(column => column.heading)] + rows
  for edit row in marked {
    if row[sweeps].starts_with("1,") and row[sweeps].size > 40 { row[sweeps] = "#" }
  }

  width = marked.map(row => unicode.display_width(row[sweeps])).max() else 0
  var expected = unicode.format_table(marked, []).lines().map(line => copy line.trim_end())
  for at, row in rows {
    (before, some(after)) = expected[at + 1].cut('#') else continue
    rest = if after.is_empty() { "" } else { after[width - 1..] }
    expected[at + 1] = "{before}{row[sweeps]}{rest}"
  }

  expect lines(columns, rows) == expected
}
