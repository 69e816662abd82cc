// Lines up the cells of the report's tables.
import unicode

// A list of sweeps grows with the survey, and so does the number of rows. If each row were padded
// to the longest list, the report would grow with the square of the number of sweeps.
const max_sweeps_width = 40

// A cell that's wider than its column is printed whole, and pushes the rest of its row along.
pub fn lines(headings: List<Text>, rows: [List<Text>]) -> List<Text> {
  var widths = List<Int>()
  for column, heading in headings { widths.push(column_width(heading, rows, column)) }
  [line(headings, widths)] + rows.map(row => line(row, widths))
}

fn column_width(heading: Str, rows: [List<Text>], column: Size) -> Int {
  var widest = unicode.display_width(heading)
  for row in rows {
    width = unicode.display_width(row[column])
    if heading != "SWEEPS" or width <= max_sweeps_width { widest = max(widest, width) }
  }

  widest
}

fn line(cells: [Text], widths: [Int]) -> Text {
  padded = List.filled_by(cells.size, column => unicode.pad_end(cells[column], widths[column]))
  copy padded.join("  ").trim_end()
}
