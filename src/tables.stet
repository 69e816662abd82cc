// Lines up the cells of the report's tables.
import unicode

// A cell that's wider than `max_width` doesn't widen its column.
pub data Column { heading: Text, max_width: Size? = none }

// A list of sweeps grows with the survey, and so does the number of rows. If each row were padded
// to the longest list, the report would grow with the square of the number of sweeps.
pub const sweeps_column = Column { heading: "SWEEPS", max_width: 40 }

// A cell that's wider than its column is printed whole, and pushes the rest of its row along.
pub fn lines(columns: [Column], rows: [List<Text>]) -> List<Text> {
  widths = List.filled_by(columns.size, at => column_width(columns[at], rows, at))
  [line(columns.map(column => column.heading), widths)] + rows.map(row => line(row, widths))
}

fn column_width(column: Column, rows: [List<Text>], at: Size) -> Int {
  var widest = unicode.display_width(column.heading)
  for row in rows {
    width = unicode.display_width(row[at])
    if column.max_width is some(limit) and width > limit { continue }
    widest = max(widest, width)
  }

  widest
}

fn line(cells: [Text], widths: [Int]) -> Text {
  padded = List.filled_by(cells.size, column => unicode.pad_end(cells[column], widths[column]))
  copy padded.join("  ").trim_end()
}
