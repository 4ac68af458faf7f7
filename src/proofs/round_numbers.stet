// Why multiples of a round step make round numbers.

part of round_numbers

spec fn are_steps(units: [Int], first: Int, step: Int) -> Bool {
  is_round(step) and every i, unit in units { unit == (first + i) * step }
}

proof fn steps_make_round_numbers(steps: [Int], numbers: [F64], unit: Int) {
  require Int.min_value() <= unit <= Int.max_value()
  require numbers.size == steps.size,
    every i, number in numbers { is_nearest(number, steps[i], unit) }

  claim every step: Int {
    every first: Int {
      if are_steps(steps, first, step) { are_round_multiples(numbers) }
    }
  }
}
