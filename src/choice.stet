// Chooses a scale that suits a grid.

import parallel
import ./blocks { block_size }
import ./ranks
import ./sample { Sample }
import ./scale { Kind, Scale }

// README.md states each of these, under "How the scale is chosen".

// The bulk leaves out one in this many values at each end.
const values_per_tail_value = 100

// Fewer values than this are too few to call any an outlier.
const min_values_for_outliers = 20

// Values are crowded low if half of them are in the lowest of this many equal slices of the bulk.
const crowding_slices = 10.0

// A grid fades only if its bulk's high end is more than this many times a positive value in it.
const fading_ratio = 1e15

// A logarithmic scale needs a bulk whose high end is at least this many times its low end.
const min_logarithmic_ratio = 100.0

// A two-sided scale's longer side reaches at most this many times as far as its shorter one.
const max_imbalance = 4.0

// Chooses a straight, logarithmic or two-sided scale from a sample of the cells.
pub fn choose_scale<N: Number>(cells: [N]) -> Scale {
  claim if result.kind is :logarithmic {
    every cell in cells { not F64(cell) <= 0.0 }
  }

  found = candidates_for(sample.take_from(cells))
  if found.logarithmic is some(scale) and not has_zero_or_less_on_all_cores(cells) { return scale }
  found.even
}

// A sample can miss a lone zero, so only a look at every cell can allow the logarithmic scale. The
// even one is for a grid that doesn't get it.
pub data Candidates { logarithmic: Scale?, even: Scale }

pub fn candidates_for(taken: Sample) -> Candidates {
  claim if result.logarithmic is some(scale) { scale.kind is :logarithmic }
  claim result.even.kind != :logarithmic
  claim if fades(taken, bulk_of(taken)) {
    result.logarithmic is none and result.even.kind is :straight and covers(result.even, taken)
  }

  bulk = bulk_of(taken)
  if fades(taken, bulk) {
    return Candidates { logarithmic: none, even: up_to_peak(taken, bulk) }
  }

  Candidates { logarithmic: logarithmic_for(taken, bulk), even: even_for(bulk) }
}

// Whether no sampled value falls off either end.
spec fn covers(scale: Scale, taken: Sample) -> Bool {
  (every value in taken.values { scale.low <= value <= scale.high })
    and if taken.background is some(value) { scale.low <= value <= scale.high }
}

// Whether the values trail off toward zero, as a plume's do. A logarithmic scale would spend its
// colors on those tails, and the peak is so far above the bulk that it could pass for outliers.
fn fades(taken: Sample, bulk: Bulk) -> Bool {
  // This rules out a negative background, and most grids with negative values, at no cost.
  if bulk.low < 0.0 { return false }

  // A few negative values may still be under the bulk. Looking for those is slow, so it comes last.
  has_faint_value(taken, bulk)
    and is_crowded_low(taken, bulk)
    and taken.values.all(value => value >= 0.0)
}

simd fn has_faint_value(taken: Sample, bulk: Bulk) -> Bool {
  if bulk.low > 0.0 { return is_faint(bulk.low, bulk) }

  // This bulk reaches zero, so no positive value is under it.
  if taken.background is some(background) and is_faint(background, bulk) { return true }
  taken.values.count(value => is_faint(value, bulk)) > 0
}

// Whether a value is positive, and yet next to nothing beside the bulk's high end.
inline fn is_faint(value: F64, bulk: Bulk) -> Bool {
  value > 0.0 and bulk.high > value * fading_ratio
}

fn up_to_peak(taken: Sample, bulk: Bulk) -> Scale {
  peak = taken.values.max() else panic("a grid that fades has values")

  // The bulk has the background, which may be higher.
  cover(:straight, Interval { low: 0.0, high: max(peak, bulk.high) })
}

fn logarithmic_for(taken: Sample, bulk: Bulk) -> Scale? {
  claim if result is some(scale) { scale.kind is :logarithmic }

  is_wide = bulk.low > 0.0 and bulk.high >= bulk.low * min_logarithmic_ratio
  if not is_wide or not is_crowded_low(taken, bulk) or has_zero_or_less(bulk.tails) { return none }

  ratio = bulk.high / bulk.low
  cover(:logarithmic, bulk.stretched(bulk.low / ratio, bulk.high * ratio))
}

fn even_for(bulk: Bulk) -> Scale {
  claim result.kind != :logarithmic

  width = bulk.high - bulk.low
  interval = bulk.stretched(bulk.low - width, bulk.high + width)
  if interval.low == interval.high { return cover(:straight, from_zero(interval.low)) }
  cover(if is_balanced(interval) { :two_sided } else { :straight }, interval)
}

data Interval { low: F64, high: F64 }

fn Interval.including(self, value: F64) -> Interval {
  Interval { low: min(@low, value), high: max(@high, value) }
}

// From `low` to `high` are the background, and all the other values but the lowest and highest few.
// Those few are the `tails`.
data Bulk { low: F64, high: F64, tails: List<F64> }

fn bulk_of(taken: Sample) -> Bulk {
  if taken.values.is_empty() {
    only = taken.background else 0.0
    return Bulk { low: only, high: only, tails: [] }
  }

  tail = tail_size(taken.values.size)
  (lowest, highest) = (ranks.lowest(taken.values, tail + 1), ranks.highest(taken.values, tail + 1))
  var middle = Interval { low: lowest[tail], high: highest[tail] }
  if taken.background is some(background) { middle = middle.including(background) }
  Bulk { low: middle.low, high: middle.high, tails: lowest[..tail] + highest[..tail] }
}

// How many values the bulk leaves out at each end.
fn tail_size(values: Size) -> Size {
  if values < min_values_for_outliers { 0 } else { max(values / values_per_tail_value, 1) }
}

// Takes in the tails' values between two fences. Those beyond are outliers, which would squeeze the
// rest of the picture into a few shades, so they're left to fall off the ends.
fn Bulk.stretched(self, low_fence: F64, high_fence: F64) -> Interval {
  var interval = Interval { low: @low, high: @high }
  for value in @tails {
    if low_fence <= value <= high_fence { interval = interval.including(value) }
  }

  interval
}

// Whether a straight scale over the bulk would crowd half of the values into its lowest slice.
simd fn is_crowded_low(taken: Sample, bulk: Bulk) -> Bool {
  slice = (bulk.high - bulk.low) / crowding_slices
  not taken.values.is_empty()
    and taken.values.count(value => value - bulk.low < slice) * 2 >= taken.values.size
}

// Whether the interval reaches far enough to both sides of zero for a two-sided scale.
fn is_balanced(interval: Interval) -> Bool {
  min(-interval.low, interval.high) * max_imbalance >= max(-interval.low, interval.high)
}

// A grid with only one value has no range of its own.
fn from_zero(value: F64) -> Interval {
  if value == 0.0 {
    Interval { low: 0.0, high: 1.0 }
  } else {
    Interval { low: 0.0, high: 0.0 }.including(value)
  }
}

fn cover(kind: Kind, interval: Interval) -> Scale {
  Scale.covering(kind, interval.low, interval.high) catch _ {
    panic("a sample's interval is a valid range")
  }
}

fn has_zero_or_less_on_all_cores<N: Number>(cells: [N]) -> Bool {
  claim result == any cell in cells { F64(cell) <= 0.0 }

  parts = List.filled_by(cells.size.ceil_div(block_size), i => cells.chunk_up_to(i, block_size))
  proof each_zero_is_in_a_part(cells, parts)
  parallel.find_where(parts, part => has_zero_or_less(part)) is not none
}

proof fn each_zero_is_in_a_part<N: Number>(cells: [N], parts: [[N]]) {
  require parts.size == cells.size.ceil_div(block_size)
  require every i, part in parts { identical(part, cells.chunk_up_to(i, block_size)) }

  claim every i in 0..cells.size {
    if F64(cells[i]) <= 0.0 { has_zero_or_less(parts[i / block_size]) }
  }
}

pub simd fn has_zero_or_less<N: Number>(cells: [N]) -> Bool {
  claim result == any cell in cells { F64(cell) <= 0.0 }

  for cell in cells {
    if F64(cell) <= 0.0 { return true }
  }

  false
}
