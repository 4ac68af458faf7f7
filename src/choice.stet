// Chooses a scale that suits a grid.

import parallel
import ./blocks { block_size }
import ./ranks
import ./sample { Sample }
import ./scale { Kind, Scale }

// Chooses a straight, logarithmic or two-sided scale from a sample of the cells.
pub fn choose_scale<N: Number>(cells: [N]) -> Scale {
  claim if result.kind is :logarithmic {
    every cell in cells { not F64(cell) <= 0.0 }
  }

  found = candidates_for(sample.take_from(cells))
  if found.logarithmic is some(scale) and not has_zero_or_less_on_all_cores(cells) { return scale }
  found.even
}

// A sample can miss a lone zero, so only a look at every cell can allow the logarithmic scale. The
// even one is for a grid that doesn't get it.
pub data Candidates { logarithmic: Scale?, even: Scale }

pub fn candidates_for(taken: Sample) -> Candidates {
  claim if result.logarithmic is some(scale) { scale.kind is :logarithmic }
  claim result.even.kind != :logarithmic
  claim if fades(taken, bulk_of(taken).0) {
    result.logarithmic is none and result.even.kind is :straight and covers(result.even, taken)
  }

  (bulk, tails) = bulk_of(taken)
  if fades(taken, bulk) {
    return Candidates { logarithmic: none, even: up_to_peak(taken, bulk) }
  }

  Candidates { logarithmic: logarithmic_for(taken, bulk, tails), even: even_for(bulk, tails) }
}

// Whether no sampled value falls off either end.
spec fn covers(scale: Scale, taken: Sample) -> Bool {
  (every value in taken.values { scale.low <= value <= scale.high })
    and if taken.background is some(value) { scale.low <= value <= scale.high }
}

// Whether the values trail off toward zero, as a plume's do. A logarithmic scale would spend its
// colors on those tails, and the peak is so far above the bulk that it could pass for outliers.
fn fades(taken: Sample, bulk: Interval) -> Bool {
  bulk.low >= 0.0
    and has_faint_value(taken, bulk)
    and is_crowded_low(taken, bulk)
    and taken.values.all(value => value >= 0.0)
}

simd fn has_faint_value(taken: Sample, bulk: Interval) -> Bool {
  if bulk.low > 0.0 { return is_faint(bulk.low, bulk) }

  // This bulk reaches zero, so no positive value is under it.
  if taken.background is some(background) and is_faint(background, bulk) { return true }
  taken.values.count(value => is_faint(value, bulk)) > 0
}

// Whether a value is positive, and yet next to nothing beside the bulk's high end.
inline fn is_faint(value: F64, bulk: Interval) -> Bool { value > 0.0 and bulk.high > value * 1e15 }

fn up_to_peak(taken: Sample, bulk: Interval) -> Scale {
  peak = taken.values.max() else panic("a grid that fades has values")

  // The bulk has the background, which may be higher.
  cover(:straight, Interval { low: 0.0, high: max(peak, bulk.high) })
}

fn logarithmic_for(taken: Sample, bulk: Interval, tails: [F64]) -> Scale? {
  claim if result is some(scale) { scale.kind is :logarithmic }

  spans_two_powers = bulk.low > 0.0 and bulk.high >= bulk.low * 100.0
  if not spans_two_powers or not is_crowded_low(taken, bulk) or has_zero_or_less(tails) {
    return none
  }

  ratio = bulk.high / bulk.low
  cover(:logarithmic, bulk.stretched(tails, bulk.low / ratio, bulk.high * ratio))
}

fn even_for(bulk: Interval, tails: [F64]) -> Scale {
  claim result.kind != :logarithmic

  width = bulk.high - bulk.low
  interval = bulk.stretched(tails, bulk.low - width, bulk.high + width)
  if interval.low == interval.high { return cover(:straight, from_zero(interval.low)) }
  cover(if is_balanced(interval) { :two_sided } else { :straight }, interval)
}

data Interval { low: F64, high: F64 }

// Returns the interval of the background, and of all the other values but the lowest and highest
// few. It also returns those two tails.
fn bulk_of(taken: Sample) -> (Interval, List<F64>) {
  if taken.values.is_empty() {
    only = taken.background else 0.0
    return (Interval { low: only, high: only }, [])
  }

  tail = tail_size(taken.values.size)
  (lowest, highest) = (ranks.lowest(taken.values, tail + 1), ranks.highest(taken.values, tail + 1))
  var bulk = Interval { low: lowest[tail], high: highest[tail] }
  if taken.background is some(background) { bulk = bulk.including(background) }
  (bulk, lowest[..tail] + highest[..tail])
}

// How many values the bulk leaves out at each end. Under 20 are too few to call any an outlier.
fn tail_size(values: Size) -> Size {
  if values < 20 { 0 } else { max(values / 100, 1) }
}

// Takes in the sampled values between two fences. Those beyond are outliers, which would squeeze
// the rest of the picture into a few shades, so they're left to fall off the ends.
fn Interval.stretched(self, tails: [F64], low_fence: F64, high_fence: F64) -> Interval {
  var interval = self
  for value in tails {
    if low_fence <= value <= high_fence { interval = interval.including(value) }
  }

  interval
}

fn Interval.including(self, value: F64) -> Interval {
  Interval { low: min(@low, value), high: max(@high, value) }
}

// Whether a straight scale over the bulk would crowd half of the values into its lowest tenth.
simd fn is_crowded_low(taken: Sample, bulk: Interval) -> Bool {
  tenth = (bulk.high - bulk.low) / 10.0
  not taken.values.is_empty()
    and taken.values.count(value => value - bulk.low < tenth) * 2 >= taken.values.size
}

// Whether the interval reaches to both sides of zero, and at least a quarter as far on the shorter
// one.
fn is_balanced(interval: Interval) -> Bool {
  min(-interval.low, interval.high) * 4.0 >= max(-interval.low, interval.high)
}

// A grid with only one value has no range of its own.
fn from_zero(value: F64) -> Interval {
  if value == 0.0 {
    Interval { low: 0.0, high: 1.0 }
  } else {
    Interval { low: 0.0, high: 0.0 }.including(value)
  }
}

fn cover(kind: Kind, interval: Interval) -> Scale {
  Scale.covering(kind, interval.low, interval.high) catch _ {
    panic("a sample's interval is a valid range")
  }
}

fn has_zero_or_less_on_all_cores<N: Number>(cells: [N]) -> Bool {
  claim result == any cell in cells { F64(cell) <= 0.0 }

  parts = List.filled_by(cells.size.ceil_div(block_size), i => cells.chunk_up_to(i, block_size))
  proof each_zero_is_in_a_part(cells, parts)
  parallel.find_where(parts, part => has_zero_or_less(part)) is not none
}

proof fn each_zero_is_in_a_part<N: Number>(cells: [N], parts: [[N]]) {
  require parts.size == cells.size.ceil_div(block_size)
  require every i, part in parts { identical(part, cells.chunk_up_to(i, block_size)) }

  claim every i in 0..cells.size {
    if F64(cells[i]) <= 0.0 { has_zero_or_less(parts[i / block_size]) }
  }
}

pub simd fn has_zero_or_less<N: Number>(cells: [N]) -> Bool {
  claim result == any cell in cells { F64(cell) <= 0.0 }

  for cell in cells {
    if F64(cell) <= 0.0 { return true }
  }

  false
}
