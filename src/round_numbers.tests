import random
import /test/helpers

fn even(low: F64, high: F64) -> Text { evenly_spaced(low, high).map(x => "{x}").join(" ") }
fn logs(low: F64, high: F64) -> Text { log_spaced(low, high).map(x => "{x}").join(" ") }

test even {
  0.0, 100.0              => "0 10 20 30 40 50 60 70 80 90 100"
  3.0, 101.0              => "0 20 40 60 80 100 120"
  0.3, 0.9                => "0.3 0.4 0.5 0.6 0.7 0.8 0.9"
  -7.5, 31.0              => "-10 -5 0 5 10 15 20 25 30 35"
  -13.2, -10.6            => "-13.5 -13 -12.5 -12 -11.5 -11 -10.5"
  -1e-300, 2.4            => "-0.5 0 0.5 1 1.5 2 2.5"
  1.0, 1.0000000000000002 => "1 1.00000000000001"
  0.0, 5e-324             => "0 1e-322"
  1.45e308, 1.79e308      => "1.45e+308 1.5e+308 1.55e+308 1.6e+308 1.65e+308 1.7e+308 1.75e+308 1.7976931348623157e+308"
}

test logs {
  0.9, 110.0      => "0.5 1 2 5 10 20 50 100 200"
  1.0, 1.1        => "1 2"
  0.001, 1000.0   => "0.001 0.01 0.1 1 10 100 1000"
  3.0, 2e9        => "1 10 100 1000 10000 100000 1000000 10000000 100000000 1000000000 10000000000"
  0.03, 2e9       => "0.01 1 100 10000 1000000 100000000 10000000000"
  5e-324, 1.7e308 => "5e-324 1e-300 1e-200 1e-100 1 1e+100 1e+200 1e+300 1.7976931348623157e+308"
}

fn expect_to_span(numbers: [F64], low: F64, high: F64) {
  expect 2 <= numbers.size <= 11 and numbers.all(number => number.is_finite())
  for i in 1..numbers.size { expect numbers[i - 1] < numbers[i] }

  // They span the range, with no interval to spare.
  expect numbers[0] <= low <= numbers[1]
  expect numbers[numbers.size - 2] <= high <= numbers[numbers.size - 1]
}

// The digits that a number prints as, without the zeros at their end.
fn digits_of(number: F64) -> Int { (number.decimal_digits() else panic("finite")).0.abs() }

test "evenly spaced numbers span any range" (seed: u32) {
  var rng = random.new(seed)
  for _ in 0..50 {
    (low, high) = helpers.any_range(edit rng)
    expect_to_span(evenly_spaced(low, high), low, high)
  }
}

test "their step is 1, 2 or 5 times a power of ten" (a: i16, b: i16, power: i8) {
  low = F64.from_decimal(min(a, b), power)
  high = F64.from_decimal(Int(max(a, b)) + 1, power)
  numbers = evenly_spaced(low, high)
  units = numbers.map(x => (x / F64.from_decimal(1, Int(power) - 1)).round())
  step = units[1] - units[0]
  expect digits_of(step) is 1 | 2 | 5 and units[0].floor_mod(step) == 0.0 and numbers.size >= 5
  for i, number in numbers {
    exact = (units[0] + step * F64(i)).to_int() else panic("small")
    expect number == F64.from_decimal(exact, Int(power) - 1)
  }
}

test "log spaced numbers span any positive range, and are round" (seed: u32) {
  var rng = random.new(seed)
  for _ in 0..50 {
    (low, high) = helpers.any_positive_range(edit rng)
    numbers = log_spaced(low, high)
    expect_to_span(numbers, low, high)
    for number in numbers {
      expect number > 0.0 and (digits_of(number) is 1 | 2 | 5 or number == F64.max_value())
    }
  }
}
