// The scale that choice.stet has to choose, from a sorted sample and by code that it doesn't share.

import ./plain_sample
import ./scale { Kind, Scale }

data Sample { background: F64?, values: List<F64> }

pub fn choose_scale<N: Number>(cells: [N]) -> Scale {
  (background, values) = plain_sample.take_from(cells)
  taken = Sample { background, values }
  bulk = bulk_of(taken)

  all = if background is some(common) { (values + [common]).sorted() } else { values }
  if all.all(value => value >= 0.0)
      and is_crowded_low(taken, bulk)
      and all.first_where(value => value > 0.0 and bulk.low <= value <= bulk.high) is some(least)
      and bulk.high > 1e15 * least {
    return cover(:straight, Interval { low: 0.0, high: all[all.size - 1] })
  }

  if is_crowded_low(taken, bulk)
      and bulk.high >= bulk.low * 100.0
      and not cells.any(cell => F64(cell) <= 0.0) {
    ratio = bulk.high / bulk.low
    return cover(:logarithmic, bulk.stretched(taken, bulk.low / ratio, bulk.high * ratio))
  }

  width = bulk.high - bulk.low
  interval = bulk.stretched(taken, bulk.low - width, bulk.high + width)
  if interval.low == interval.high { return cover(:straight, from_zero(interval.low)) }
  cover(if is_balanced(interval) { :two_sided } else { :straight }, interval)
}

data Interval { low: F64, high: F64 }

fn bulk_of(taken: Sample) -> Interval {
  if taken.values.is_empty() {
    only = taken.background else 0.0
    return Interval { low: only, high: only }
  }

  tail = if 20 <= taken.values.size <= 99 { 1 } else { taken.values.size / 100 }
  bulk = Interval { low: taken.values[tail], high: taken.values[taken.values.size - 1 - tail] }
  if taken.background is some(background) { bulk.including(background) } else { bulk }
}

fn Interval.stretched(self, taken: Sample, low_fence: F64, high_fence: F64) -> Interval {
  var interval = self
  for value in taken.values {
    if low_fence <= value <= high_fence { interval = interval.including(value) }
  }

  interval
}

fn Interval.including(self, value: F64) -> Interval {
  Interval { low: min(@low, value), high: max(@high, value) }
}

fn is_crowded_low(taken: Sample, bulk: Interval) -> Bool {
  median = taken.values.get((taken.values.size - 1) / 2) else return false
  median - bulk.low < (bulk.high - bulk.low) / 10.0
}

fn is_balanced(interval: Interval) -> Bool {
  min(-interval.low, interval.high) * 4.0 >= max(-interval.low, interval.high)
}

fn from_zero(value: F64) -> Interval {
  if value == 0.0 {
    Interval { low: 0.0, high: 1.0 }
  } else {
    Interval { low: 0.0, high: 0.0 }.including(value)
  }
}

fn cover(kind: Kind, interval: Interval) -> Scale {
  Scale.covering(kind, interval.low, interval.high) catch _ {
    panic("a sample's interval is a valid range")
  }
}
