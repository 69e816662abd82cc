test "a table saved by a spreadsheet is read in order" {
  text = "\u{feff}record,file,header,note\r\n64,orders.dat,128,\r\n1,\"a, b\",0,spare\r\n"
  expect parse(text) == [
    Entry { name: "orders.dat", layout: Layout { header_size: 128, record_size: 64 } },
    Entry { name: "a, b", layout: Layout { header_size: 0, record_size: 1 } },
  ]
}

fn refusal(rows: Str) -> Text {
  _ = parse("file,header,record\n{rows}") catch e { return e.message }
  "accepted"
}

expect refusal("") == "it lists no files"
expect refusal("a,0,1\n\nb,0,1\n\n") == "accepted"
expect refusal("a,0,1\nb,0,1\na,0,2") == "a is listed twice"
expect refusal("a,0,0") == "record: must be at least 1, on line 2"
expect refusal("a,-1,8") == "header: must be at least 0, on line 2"
expect refusal("a,0,9223372036854775808") == "record: must be a whole number, on line 2"
expect refusal("a,0") == "a row has a different number of cells than the header, on line 2"
expect parse("a,0,1") fails Invalid { .. }

test "a name can't lead out of the folder" {
  name = each("", ".", "..", "../a", "/a", "a\0b")
  expect refusal("{name},0,1") == "file: must be the name of a file, without a folder, on line 2"
}
