// Checks a number that's been typed, and words its refusal. Every number field holds text and has
// it checked here, since Stet would refuse a bad number by itself, and not give the range.
import ./rules/range { Range }

pub data BadNumber { message: Text }

pub fn read_number(label: Str, typed: Str, range: Range) -> Int {
  if typed.to_int() is some(number) and range.least <= number <= range.most { return number }
  fail BadNumber { message: allowed(label, [range]) }
}

// Tells what a field allows.
pub fn allowed(label: Str, ranges: [Range]) -> Text {
  "“{label}” takes a whole number: {ranges.map(in_words).join(", or ")}."
}

fn in_words(range: Range) -> Text {
  (least, most) = (range.least.with_commas(), range.most.with_commas())
  if range.least == range.most { least } else { "{least} to {most}" }
}

expect allowed("Week", [Range { least: 1, most: 1 }, Range { least: 3, most: 5 }])
  == "“Week” takes a whole number: 1, or 3 to 5."
