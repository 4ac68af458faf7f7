// A scale is the range of values that a palette is spread over, and how it's spread.

import ./round_numbers { are_round_multiples, are_rungs }

// A two-sided scale is a straight one that has zero in its middle.
pub type Kind = straight | logarithmic | two_sided

pub type Scale {
  pub readonly kind: Kind,
  pub readonly low: F64,
  pub readonly high: F64,
  // The round numbers for a legend, rising from `low` to `high`.
  pub readonly numbers: List<F64>,
}
  where is_range(kind, low, high)
    and rise_between(numbers, low, high)
    and (kind != :two_sided or low == -high)
  claim 2 <= @numbers.size <= 11
  claim if @kind is :logarithmic { are_rungs(@numbers) } else { are_round_multiples(@numbers) }

pub data BadRange { kind: Kind, low: F64, high: F64 }

pub BadRange is Shown {
  fn text(self) -> Text {
    ends = if @kind is :logarithmic { "positive, finite" } else { "finite" }
    "a scale needs two {ends} ends in rising order, and got {@low} and {@high}"
  }
}

// Makes a scale that covers `low` to `high`, with its ends moved outward to round numbers.
pub fn Scale.covering(kind: Kind, low: F64, high: F64) -> Scale fails BadRange {
  claim succeeds == is_range(kind, low, high)
  claim if succeeds {
    result.kind == kind and result.low <= low and high <= result.high
  }

  if not is_range(kind, low, high) { fail BadRange { kind, low, high } }
  reach = max(-low, high)
  numbers = match kind {
    :straight => round_numbers.evenly_spaced(low, high)
    :logarithmic => round_numbers.log_spaced(low, high)
    :two_sided => round_numbers.evenly_spaced(-reach, reach)
  }

  // std doesn't say enough about decimal digits for a proof, so this and the order are checked.
  (first, last) = (numbers[0], numbers[numbers.size - 1])
  if not (first <= low and high <= last) { panic("rounding moves the ends outward") }
  Scale { kind, low: first, high: last, numbers }
}

fn rise_between(numbers: [F64], low: F64, high: F64) -> Bool {
  numbers.size >= 2
    and numbers[0] == low
    and numbers[numbers.size - 1] == high
    and every i in 1..numbers.size { numbers[i - 1] < numbers[i] }
}

fn is_range(kind: Kind, low: F64, high: F64) -> Bool {
  low.is_finite() and high.is_finite() and low < high and (kind != :logarithmic or low > 0.0)
}
