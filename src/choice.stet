// Chooses a scale that suits a grid.

import parallel
import ./paint { block_size }
import ./sample { Sample }
import ./scale { Kind, Scale }

// Chooses a straight, logarithmic or two-sided scale from a sample of the cells.
pub fn choose_scale<N: Number>(cells: [N]) -> Scale {
  claim if result.kind is :logarithmic {
    every cell in cells { not F64(cell) <= 0.0 }
  }

  taken = sample.take_from(cells)
  if logarithmic_for(taken) is some(scale) and not has_zero_or_less_on_all_cores(cells) {
    return scale
  }

  even_for(taken)
}

// Returns a logarithmic scale, if one suits the sample. A sample can miss a lone zero, so only a
// look at every cell can allow it.
pub fn logarithmic_for(taken: Sample) -> Scale? {
  claim if result is some(scale) { scale.kind is :logarithmic }

  bulk = bulk_of(taken)
  if not is_crowded_low(taken, bulk) or taken.values[0] <= 0.0 { return none }
  ratio = bulk.high / bulk.low
  cover(:logarithmic, bulk.stretched(taken, bulk.low / ratio, bulk.high * ratio))
}

// Returns the scale for a grid that doesn't get a logarithmic one.
pub fn even_for(taken: Sample) -> Scale {
  claim result.kind != :logarithmic

  bulk = bulk_of(taken)
  width = bulk.high - bulk.low
  span = bulk.stretched(taken, bulk.low - width, bulk.high + width)
  if span.low == span.high { return cover(:straight, from_zero(span.low)) }
  cover(if is_balanced(span) { :two_sided } else { :straight }, span)
}

data Span { low: F64, high: F64 }

// The span of the background, and of all the other values but the lowest and highest hundredth.
fn bulk_of(taken: Sample) -> Span {
  if taken.values.is_empty() {
    only = taken.background else 0.0
    return Span { low: only, high: only }
  }

  tail = taken.values.size / 100
  bulk = Span { low: taken.values[tail], high: taken.values[taken.values.size - 1 - tail] }
  if taken.background is some(background) { bulk.including(background) } else { bulk }
}

// Takes in the sampled values between two fences. Those beyond are outliers, which would squeeze
// the rest of the picture into a few shades, so they're left to fall off the ends.
fn Span.stretched(self, taken: Sample, low_fence: F64, high_fence: F64) -> Span {
  var span = self
  for value in taken.values {
    if low_fence <= value <= high_fence { span = span.including(value) }
  }

  span
}

fn Span.including(self, value: F64) -> Span {
  Span { low: min(@low, value), high: max(@high, value) }
}

// Whether the values span two powers of ten, and a straight scale would crowd half of them into its
// lowest tenth.
fn is_crowded_low(taken: Sample, bulk: Span) -> Bool {
  median = taken.values.get((taken.values.size - 1) / 2) else return false
  bulk.low > 0.0
    and bulk.high >= bulk.low * 100.0
    and median - bulk.low < (bulk.high - bulk.low) / 10.0
}

// Whether the span reaches to both sides of zero, and at least a quarter as far on the shorter one.
fn is_balanced(span: Span) -> Bool { min(-span.low, span.high) * 4.0 >= max(-span.low, span.high) }

// A grid with only one value has no range of its own.
fn from_zero(value: F64) -> Span {
  if value == 0.0 {
    Span { low: 0.0, high: 1.0 }
  } else {
    Span { low: 0.0, high: 0.0 }.including(value)
  }
}

fn cover(kind: Kind, span: Span) -> Scale {
  Scale.covering(kind, span.low, span.high) catch _ { panic("a sample's span is a valid range") }
}

fn has_zero_or_less_on_all_cores<N: Number>(cells: [N]) -> Bool {
  claim result == any cell in cells { F64(cell) <= 0.0 }

  parallel
    .filled_by(
      cells.size.ceil_div(block_size),
      i => has_zero_or_less(cells.chunk_up_to(i, block_size)),
    )
    .has(true)
}

pub simd fn has_zero_or_less<N: Number>(cells: [N]) -> Bool {
  claim result == any cell in cells { F64(cell) <= 0.0 }

  for cell in cells {
    if F64(cell) <= 0.0 { return true }
  }

  false
}
