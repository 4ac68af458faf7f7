// Counts of the cells that aren't on a scale, and how the counts of a grid's parts add up.

// How many cells fell off the low end, fell off the high end, and held NaN.
pub data Counts { below: Int = 0, above: Int = 0, missing: Int = 0 }

// Whether the counts are exactly those of these cells.
pub spec fn is_counted<N: Number>(counts: Counts, cells: [N], low: F64, high: F64) -> Bool {
  counts.below == cells.count(cell => F64(cell) < low)
    and counts.above == cells.count(cell => F64(cell) > high)
    and counts.missing == cells.count(cell => F64(cell).is_nan())
}

pub fn Counts.plus(self, other: Counts) -> Counts {
  Counts {
    below: @below + other.below,
    above: @above + other.above,
    missing: @missing + other.missing,
  }
}

internal fn Counts.times(self, factor: Size) -> Counts {
  Counts { below: @below * factor, above: @above * factor, missing: @missing * factor }
}

pub fn total(parts: [Counts]) -> Counts {
  claim is_total(result, parts)

  var counts = Counts {}
  for part in parts { counts = counts.plus(part) }
  counts
}

pub spec fn is_sum(total: Counts, a: Counts, b: Counts) -> Bool {
  total.below == a.below + b.below
    and total.above == a.above + b.above
    and total.missing == a.missing + b.missing
}

pub spec fn is_total(counts: Counts, parts: [Counts]) -> Bool {
  counts.below == parts.sum(part => part.below)
    and counts.above == parts.sum(part => part.above)
    and counts.missing == parts.sum(part => part.missing)
}
