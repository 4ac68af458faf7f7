// Sums up a rectangle of cells as one value.

import ./axis { Span }
import ./cells { Grid }

pub type Summary = highest | lowest | mean

// What every summary needs to know about some cells. Missing ones are left out.
pub data Tally {
  lowest: F64 = F64.infinity(),
  highest: F64 = -F64.infinity(),
  sum: F64 = 0.0,
  count: F64 = 0.0,
}

pub inline fn Tally.with_cell(self, value: F64) -> Tally {
  Tally {
    lowest: if value < @lowest { value } else { @lowest },
    highest: if value > @highest { value } else { @highest },
    sum: @sum + if value.is_nan() { 0.0 } else { value },
    count: @count + if value.is_nan() { 0.0 } else { 1.0 },
  }
}

pub inline fn Tally.plus(self, other: Tally) -> Tally {
  Tally {
    lowest: if other.lowest < @lowest { other.lowest } else { @lowest },
    highest: if other.highest > @highest { other.highest } else { @highest },
    sum: @sum + other.sum,
    count: @count + other.count,
  }
}

// Returns the summary of the tallied cells, or NaN if they're all missing. It only reads them again
// if their sum overflowed.
pub inline fn Tally.value<N: Number>(
  self,
  summary: Summary,
  grid: Grid<N>,
  columns: Span,
  rows: Span,
) -> F64 {
  if @lowest > @highest { return F64.nan() }
  match summary {
    :highest => @highest
    :lowest => @lowest
    :mean if @highest == F64.infinity() => @highest
    :mean if @lowest == -F64.infinity() => @lowest
    :mean => {
      mean = if @sum.is_finite() { @sum / @count } else { huge_mean(grid, columns, rows, @count) }

      // Rounding may take it just past the cells, and so past the end of a scale that has them all.
      mean.clamp(@lowest, @highest)
    }
  }
}

// No grid has this many cells, so no sum overflows if each is first divided by it. It's 2^64.
const headroom = 18_446_744_073_709_551_616.0

// Returns the mean of finite and missing cells whose plain sum overflows.
fn huge_mean<N: Number>(grid: Grid<N>, columns: Span, rows: Span, count: F64) -> F64 {
  var sum = 0.0
  for row in rows.start..rows.end {
    for column in columns.start..columns.end {
      value = grid.at(column, row)
      if not value.is_nan() { sum += value / headroom }
    }
  }

  sum / count * headroom
}
