// Writes a legend's numbers, all in one style.

// Plain digits are easier to read, so an exponent is used only if they'd run longer than this.
const longest_plain = 8

// Each label reads back as exactly its number.
pub fn for_numbers(numbers: [F64]) -> List<Text> {
  claim result.size == numbers.size
  claim every i, number in numbers { result[i].to_float() == number }

  plain = numbers.map(number => number.without_exponent())
  short = numbers.map(with_exponent)
  labels = if longest(plain) <= max(longest_plain, longest(short)) { plain } else { short }

  // std doesn't say enough about decimal digits for a proof, so each label is read back.
  for i, number in numbers {
    if labels[i].to_float() != number { panic("a label says exactly its number") }
  }

  labels
}

fn longest(labels: [Text]) -> Size { labels.map(label => label.size).max() else 0 }

fn with_exponent(number: F64) -> Text {
  (digits, exponent) = number.decimal_digits() else panic("a legend's numbers are finite")
  if digits == 0 { return "0" }
  written = "{digits.abs()}"
  sign = if digits < 0 { "-" } else { "" }
  point = if written.size > 1 { "." } else { "" }
  "{sign}{written[..1]}{point}{written[1..]}e{exponent + written.size - 1}"
}
