// Finds round numbers that span a range.
//
// The rounding is done in integers, on the decimal digits that a number prints as. Dividing floats
// would take 0.3 to be a little less than three tenths, and round it down to 0.2.

part proofs/round_numbers

// More labels than this crowd a legend.
const max_intervals = 10

// Whether these are the floats nearest to neighboring multiples of 1, 2 or 5 times a power of ten.
pub spec fn are_round_multiples(numbers: [F64]) -> Bool {
  opaque

  any unit: Int {
    any step: Int {
      any first: Int { are_multiples(numbers, first, step, unit) }
    }
  }
}

spec fn are_multiples(numbers: [F64], first: Int, step: Int, unit: Int) -> Bool {
  is_round(step) and every i, number in numbers { is_nearest(number, (first + i) * step, unit) }
}

// Whether each is the positive float nearest to 1, 2 or 5 times a power of ten.
pub spec fn are_rungs(numbers: [F64]) -> Bool {
  opaque

  every number in numbers { is_rung(number) }
}

spec fn is_rung(number: F64) -> Bool {
  any power: Int {
    any digit in [1, 2, 5] {
      identical(number, F64.from_decimal(digit, power).clamp(5e-324, F64.max_value()))
    }
  }
}

spec fn is_round(step: Int) -> Bool {
  any power in 0..=15 {
    any digit in [1, 2, 5] { step == digit * 10.power(power) }
  }
}

spec fn is_nearest(number: F64, digits: Int, power: Int) -> Bool {
  Int.min_value() <= digits <= Int.max_value()
    and identical(number, F64.from_decimal(digits, power).clamp(-F64.max_value(), F64.max_value()))
}

// Returns evenly spaced multiples of 1, 2 or 5 times a power of ten, from one that's at most `low`
// to one that's at least `high`. An end that would overflow stops at the largest float.
pub fn evenly_spaced(low: F64, high: F64) -> List<F64> {
  require low.is_finite(), high.is_finite(), low < high

  claim result.size <= max_intervals + 1
  claim are_round_multiples(result)

  // An F64 tells apart all numbers of 15 digits, down to steps of 1e-322.
  unit = max(magnitude(max(-low, high)) - 14, -322)
  steps = multiples(units_under(low, unit), -units_under(-high, unit))
  numbers =
    steps.map(units => F64.from_decimal(units, unit).clamp(-F64.max_value(), F64.max_value()))
  proof steps_make_round_numbers(steps, numbers, unit)
  numbers
}

// Like `evenly_spaced`, for a logarithmic scale. It counts 1, 2, 5, 10, 20 over a narrow range, and
// in powers of ten over a wide one. An end that would be 0 stops at the smallest float.
pub fn log_spaced(low: F64, high: F64) -> List<F64> {
  require 0.0 < low < high, high.is_finite()

  claim result.size <= max_intervals + 1
  claim are_rungs(result)

  first = rung_under(low)
  last = rung_under(high) + Int(rung_value(rung_under(high)) < high)
  rungs = if last - first <= max_intervals {
    List.filled_by(last - first + 1, i => first + i)
  } else {
    multiples(first.floor_div(3), last.ceil_div(3)).map(power => power * 3)
  }

  rungs.map(rung => positive_rung_value(rung))
}

fn positive_rung_value(rung: Int) -> F64 {
  claim is_rung(result)

  rung_value(rung).clamp(5e-324, F64.max_value())
}

// The rungs are 1, 2, 5, 10, 20 and so on, in both directions, and 1 is rung 0.
fn rung_value(rung: Int) -> F64 {
  F64.from_decimal([1, 2, 5][rung.floor_mod(3)], rung.floor_div(3))
}

// Returns the highest rung that's at most a positive number.
fn rung_under(number: F64) -> Int {
  power = magnitude(number)
  first_digit = units_under(number, power)
  power * 3 + Int(first_digit >= 2) + Int(first_digit >= 5)
}

// Returns the multiples of the smallest round step that spans the range in few enough intervals.
fn multiples(low: Int, high: Int) -> List<Int> {
  claim result.size <= max_intervals + 1
  claim if low < high {
    result.size >= 2 and result[0] <= low and high <= result[result.size - 1]
  }

  claim any step: Int {
    any first: Int { are_steps(result, first, step) }
  }

  for power in 0..=15 {
    for digit in [1, 2, 5] {
      step = digit * 10.pow(power)
      (first, last) = (low.floor_div(step), high.ceil_div(step))
      if last - first <= max_intervals {
        found = List.filled_by(last - first + 1, i => (first + i) * step)
        prove are_steps(found, first, step)
        return found
      }
    }
  }

  panic("the ends have at most 15 digits")
}

// Returns the power of ten of a positive number's first digit.
fn magnitude(number: F64) -> Int {
  (digits, exponent) = number.decimal_digits() else panic("the number is finite")
  exponent + "{digits}".size - 1
}

// Divides a number by 10^`unit`, and rounds down.
fn units_under(number: F64, unit: Int) -> Int {
  (digits, exponent) = number.decimal_digits() else panic("the number is finite")
  if digits == 0 { return 0 }
  if exponent >= unit { return digits * 10.pow(exponent - unit) }

  // There are at most 17 digits, so dividing by more than 10^17 would give the same answer.
  digits.floor_div(10.pow(min(unit - exponent, 17)))
}
