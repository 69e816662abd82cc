// The models' own way to word a set of numbers. It mustn't share any code with numbering.stet.

// The numbers from 1 to 28 that pass the test, as in ["1", "3-5"].
pub fn runs_where(is_in: fn(Int) -> Bool) -> List<Text> {
  var runs = List<Text>(), start = 1
  for number in 1..=29 {
    if number <= 28 and is_in(number) { continue }
    if start == number - 1 { runs.push("{start}") }
    if start < number - 1 { runs.push("{start}-{number - 1}") }
    start = number + 1
  }

  runs
}
