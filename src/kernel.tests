// Only this module can make a handle for a fake.
pub fn fake_file(number: Size) -> DataFile { DataFile { number: u64(number) } }

// These tests call the real C code.

test "a file that nobody has locked has a size and no lock" {
  file = DataFile.open(grants.readable("testdata"), "parts.dat")
  expect file.stat().size == 11

  first = each(0, 1, Int.max_value() - 1)
  last = each(Int.max_value() - 1, Int.max_value())
  expect file.find_lock(Span { first, last }) is none
}

test "a file has the same id each time that it's opened" {
  first = DataFile.open(grants.readable("testdata"), "parts.dat")
  second = DataFile.open(grants.readable("testdata"), "parts.dat")
  expect first.stat().id == second.stat().id
}

test "a file that can't be opened is a failure" {
  name = each("missing.dat", "parts.dat\0.old")
  expect DataFile.open(grants.readable("testdata"), name) fails glue.LibraryError { .. }
}
