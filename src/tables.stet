// Lines up the cells of the report's tables.
import unicode

pub fn lines(headings: List<Text>, rows: [List<Text>]) -> List<Text> {
  var cells: List<List<Text>> = [headings]
  cells.extend(rows)
  unicode.format_table(cells, []).lines().map(line => copy line.trim_end())
}
