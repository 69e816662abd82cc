// Reads the table that gives each data file's header and record sizes.
import csv
import ./records { HeaderSize, Layout, RecordSize }

pub type FileName = Text where is_file_name(it), "must be the name of a file, without a folder"

fn is_file_name(name: Str) -> Bool {
  name is not "" | "." | ".." and not name.has('/') and not name.has(0)
}

pub data Entry { name: FileName, layout: Layout }
pub data Invalid { message: Text }

data Row { file: FileName, header: HeaderSize, record: RecordSize }
Row is csv.Csv

pub fn parse(text: Str) -> List<Entry> {
  rows = csv.decode<Row>(text, ',') catch e { fail Invalid { message: "{e}" } }

  // A survey of nothing would look like an all-clear.
  if rows.is_empty() { fail Invalid { message: "it lists no files" } }

  var names = Set<Text>()
  for row in rows {
    if names.has(row.file) { fail Invalid { message: "{row.file} is listed twice" } }
    names.add(row.file)
  }

  rows.map(row => Entry {
    name: row.file,
    layout: Layout { header_size: row.header, record_size: row.record },
  })
}
